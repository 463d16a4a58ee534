# Insulating an Old Wall

A farmhouse adviser. It asks what a wall is made of and how it gets wet, and then compares eight
ways to insulate it by where moisture would collect.

Describe the wall's layers, the room, the weather, any damp and the space you can spare, or press
**See an example**. You get a recommended thickness, a cross section that you can follow through the
year, and a sheet of questions to print for a building surveyor. Answers stay in your browser.

It's a web page with no server, written in Stet. **Stet's pages are experimental,** and this one has
only been tried in Chromium.

    stet run --watch                    # serves it at http://127.0.0.1:8080
    stet prove --thorough               # proves the claims
    stet test --thorough --scripts      # runs the tests, some of them in Chromium
    stet release                        # writes the site to site/dist

## Open questions

The brief leaves these open, and the page takes the cautious answer to each.

- **May a family with a leak still see the comparison?** No. The estimate assumes a sound wall, so
  its figures would mislead.
- **Does "Not sure" count as no leak?** No. Nor does a skipped question, or a stain whose cause isn't
  settled. The page says what to check instead.
- **Is drying out enough?** No. A wall also mustn't hold more than 1,000 g/m² at its wettest, or 500
  behind insulation that can't soak water up.

## The rules that it keeps

These are proved of the advice, for every set of answers, whenever the estimate finishes.

- **Repairs come first.** The advice is to repair, with no insulation, exactly when there's a tide
  line, a fault outside, or a stain that follows rain, has a wet pipe near it or wets foil from
  behind. Insulation is only compared once the tide line and the fault outside have each had a "No".
- **What doesn't dry out is never recommended.** In the estimate for the recommended choice, and for
  each material's best thickness, the wall is dry in the same month of both years, is never wet for
  twelve months running, and stays within its limit for water.
- **Thicknesses add up and fit.** They're whole millimeters. The insulated wall is exactly the old
  wall plus the new layers, coats and boards included, and a recommended choice adds no more than
  can be spared on that side. The layers' positions have no gap or overlap.
- **It doesn't just refuse.** A solid wall with no signs of damp always gets a comparison, and a
  comparison recommends nothing only if no thickness of any suitable material passes.

These are only tested.

- **The estimate itself.** The proofs take its figures as given. Tests check them against hand
  calculations, the example's figures from a separately written solver, and the balance of water at
  every plane of generated walls.
- Which follow-up is asked, and when a stain is settled as condensation or an old mark.
- Which materials suit a wall. Earth is never sealed, the outside is covered only if the family
  allows it, and no lining goes over an air gap or a sealed finish.
- Which of the passing choices wins. Each material gets its thinnest size that reaches 0.45 W/m²K,
  or else its thickest. The warmest wins, and among those that reach 0.45, a breathable one and then
  the driest.
- All that the page says and draws, saving, and Undo, whose offer ends at the next change.

## The estimate, and its limits

It's Glaser's method, as in ISO 13788, run for two years from a dry October, with a small share of
the driving rain added at the masonry's inner face. A room that already has condensation is taken to
be a quarter damper than usual. The materials, the four climates and the share of rain are samples,
and **nothing here has been checked against a real wall.** The method leaves out sunshine, drafts,
salts, frost, timbers and the wicking and storing of water. It's a way to prepare for a survey.

A wall has up to eight layers of 1 to 1,500 mm, and needs 100 mm of masonry. The page follows up one
stain at a time, so it asks for the one that's most like a leak.

## The code

| In site/src | |
|-|-|
| rules/ | The wall, the damp questions, the estimate and the advice, with their claims. Start at advice.stet |
| words/ | The sentences for findings, choices and the surveyor |
| drawing/ | The cross sections, in SVG |
| steps/, parts/ | The seven steps, and the views that they're made of |
| answers.stet, navigation.stet | The state |

It uses Stet's look, tabs, toasts, icons, data_table, sortable and zoomable. It leaves out dialog,
since Undo does the job of "Are you sure?", and extra/undo, since only the last change is offered
back. Combobox isn't needed for lists this short, range_slider is for two thumbs, and hints are
written out in place of tooltips, so that they show on a phone.
