# Insulating an Old Wall

A farmhouse adviser that asks what a wall is made of and how it gets wet, then compares insulation
choices by where moisture would collect. SPEC.md has the brief.
