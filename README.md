# Insulating an Old Wall

A farmhouse adviser. It asks what a wall is made of and how it gets wet, and then compares eight
ways to insulate it by where moisture would collect.

Describe the wall's layers, the room, the weather, any damp, the space you can spare and the old
finishes that will come off, or press **See an example**. You get a recommended thickness, a cross
section that you can follow through the year, and a sheet of questions to print for a building
surveyor. You can go with any other choice that passes, and the sheet follows it. Answers stay in
your browser. The example is kept apart from them, in its own tab, and is marked as one however it's
changed.

It's a web page with no server, written in Stet. **Stet's pages are experimental,** and this one has
only been tried in Chromium.

    stet run --watch                    # serves it at http://127.0.0.1:8080
    stet prove --thorough               # proves the claims
    stet test --thorough --scripts      # runs the tests, some of them in Chromium
    stet release                        # writes the site to site/dist

## Settled rules

The brief doesn't give these. The owner has settled them.

- **A family with a leak doesn't see the comparison.** The estimate assumes a sound wall, so its
  figures would mislead.
- **"Not sure" doesn't count as no leak.** Nor does a skipped question, or a stain whose cause isn't
  settled. The page says what to check instead.
- **Drying out isn't enough.** A wall also mustn't hold more than 1,000 g/m² at its wettest, or 500
  behind insulation that can't soak water up: cork, mineral wool, foam and polystyrene.
- **Dry foil doesn't settle a stain, if the family isn't sure when it's worst.** A leak can stop for
  longer than the foil is up, so the page asks them to watch the stain.
- **No lining goes over timber paneling.** The boards would be shut in where the water collects.
- **A wall with a cavity, or a gap behind cladding, isn't insulated outside,** where outdoor air could
  pass behind the jacket. It may be lined, with the gap taken as still air, and the surveyor is asked
  whether that's so.
- **Mold doesn't count against a choice, but it's warned of.** Insulation only warms the room's face.
  That face's humidity is the room's vapor pressure over the saturation pressure at the face's
  temperature, to the nearest whole percent. If it's 80% or more in any month for the recommended
  wall, the recommendation, the sheet and its copied text name those months and the highest figure,
  and say to air and heat the room more.
- **The family has to give its space.** Both spaces start as not given, and 0 is an answer. Nothing is
  compared until the space inside is given, and the space outside too if they would cover it. Until
  then Advice asks for it, and the sheet says "not answered". Repairs, doubts about damp and too
  little masonry are told first. The example has 100 mm inside and 120 outside, and answers that were
  saved when every wall started with those figures keep the ones that they have.
- **A typed space or thickness may have a decimal point, and "mm" after it.** A space is rounded down,
  and a thickness goes to the nearest millimeter, halves up. The range applies after rounding, and
  the field shows what was taken. Anything else is refused, with a sentence that says what to type.
  A refused or emptied space counts as not given. A refused thickness leaves the layer as it was, and
  the sentence gives that figure.
- **"What would change that" tries each side with 200 mm,** whatever is saved. The outside is called
  "Cover the outside" if the family hasn't allowed it, and "Spare more space outside" if they have.
- **The month-by-month cross section names its layers,** in order and with their thicknesses.
- **No lining goes over gypsum plaster or plasterboard,** just as none goes over paint.
- **Each reason for leaving materials out is given once,** with those materials. If all are left out,
  there's no table.
- **An outside that may not be covered "won't be covered",** on the sheet and among those reasons. It's
  never said to stay as it is, since its render may come off.
- **Of two choices that are otherwise as good,** the page favors the one that takes less space from
  today's face.

### Stripping old finishes

- **The family ticks what comes off each face,** on the Space step. Only the layers between a face and
  its nearest masonry are offered, and the outside may be stripped even if it may not be covered.
  There are no ticks at first, in the example, or in answers that were saved earlier.
- **Ticking a layer ticks all that cover it,** and unticking one unticks all beneath it. An air gap
  goes, or stays, with the layer that covers it, so unticking a gap unticks that layer too. A gap that
  nothing covers can be ticked by itself.
- **Changing a thickness keeps the ticks.** Any other change to the layers clears them, and the page
  says so. Undo restores them. The Wall step always describes today's wall.
- **The advice is for the wall that's left,** and its cross sections are of the finished wall. If
  stripping would leave cob as the outer face, no lining suits. Cob that's bare today may be lined.
- **Space is measured from today's faces.** A choice takes its new layers, less what comes off its own
  side. Below 0, the page says how much it gives back.
- **Heat saved is measured against today's wall.** A choice that fits and stays dry enough, but loses
  as much heat or more, before rounding, is "No warmer" and doesn't pass.
- **"What would change that" gives the fewest layers off each face** that would be enough, with every
  other answer as it is. That may be fewer than are ticked, or none. A button, "Change what comes off
  the inside" or "the outside", sets those ticks. The other changes keep the ticks.
- **If anything is ticked, the sheet says what comes off each face,** and asks about lead paint and
  asbestos, whatever the advice. Its questions about old finishes and gaps are about those that stay.

### The family's own choice

- **"Go with this one" makes the material and thickness on show the family's choice,** in place of any
  earlier one. It becomes the recommendation, with its own figures, warnings, cross section and sum,
  and the sheet's advice and questions are about it. Its row in the table has that thickness, and the
  only "Recommended" stamp.
- **The page says "You chose this"** in place of its reason, and the sheet says that the family chose.
  Both name the page's favorite if that's another material or thickness.
- **The choice is saved with the answers,** and its figures follow them. **Let the page choose** forgets
  it. So does **Start over**, and Undo then restores it. There's none at first, in the example, or in
  answers that were saved earlier, and one that's made in the example stays there.

The owner hasn't been asked about a choice that doesn't pass. The rules under "Proved" come first:

- **Only a thickness that passes can be gone with.** For any other, the button is off and says why.
- **A choice is set aside while other answers make it fail,** or leave its material out. The advice is
  then what it would be with no choice, and the page and the sheet say what was set aside and why. It
  stays saved, and is recommended again as soon as it passes. So "What would change that" names it, if
  it would pass after that change.
- **While nothing is compared,** as when repairs come first, the choice is kept and isn't named.

## The rules that it keeps

### Proved

These hold for every set of answers, whenever the estimate finishes. The claims name the answers,
materials and limits themselves, and don't take them from the code that they check.

- **Repairs come first,** whether or not the space is given. The advice is to repair, with no
  insulation, exactly when there's a tide line, a fault outside, or a stain that follows rain, has a
  wet pipe near it or wets foil from behind. Each of those that the family reports gets its own repair.
- **Insulation is compared exactly when** the tide line and the fault outside have each had a "No",
  there's no stain or it's settled, the wall has 100 mm of stone, brick or earth, and the space is
  given: inside, and outside too if it may be covered. If only the space is lacking, the advice asks
  for the sides that are missing. A fresh start has neither space.
- **A stain is settled in just two ways.** It's condensation if foil gets wet on the room side only,
  or if it's mold or beads on cold spots in cold weather. It's an old mark if foil stays dry over a
  patch or mold that's dry and never changes. Either way, it has no sign of a leak, the family has
  answered when it's worst, and the pipes have had a "No" if they were asked about. Foil that wasn't
  tried shows nothing.
- **The follow-ups don't stop short.** If all are answered and the stain is still unsettled, the
  pipes are in doubt, or the foil was dry or untried. An answer whose question is hidden doesn't count.
- **Masonry never comes off, nor does a layer from under one that stays,** and stripping never leaves
  an air gap uncovered. A new thickness keeps the ticks. Adding, removing or moving a layer clears
  them, and so does changing its material.
- **Just the materials that suit the wall that's left are compared.** A wall with any earth in it is
  never sealed, and the outside is covered only if the family allows it and there's no air gap outside
  the innermost masonry. No lining goes over an air gap, plastic paint, vinyl, tiles, timber boards,
  gypsum plaster or plasterboard on the room side of all the masonry, or on a wall whose cob would be
  stripped bare outside. Each material that's left out has a true reason.
- **What's recommended loses less heat than today's wall,** before rounding. That an exact tie is "No
  warmer", and that any real saving passes, are only tested.
- **What doesn't dry out is never recommended.** In the estimate for the recommended choice, and for
  each material's best thickness, the wall is dry in the same month of both years, is never wet for
  twelve months running, and stays within its limit for water. Followed for any number of years in
  the same weather, such a wall repeats its second year, gram for gram.
- **Each choice's figures are its own.** Its water, its wettest place, its heat loss and its face's
  humidity are the estimate's for that choice on the wall that's left, in this room and weather, and
  its verdict is true of them.
- **A choice has a risk of mold exactly when** its face's humidity is 80% or more in some month. The
  risk has just those months, and the highest figure. Working out that humidity, and showing the
  warning, are only tested.
- **Each material gets** its thinnest passing size that reaches 0.45 W/m²K, or else its thickest
  passing one. The page's favorite is one of those, and there's none only if no size of any suitable
  material passes.
- **The family's choice is recommended whenever it passes:** insulation is compared, and the choice
  suits the wall, comes in that size, fits, stays dry enough and saves heat. Otherwise, or with no
  choice, the favorite is. Every rule here about what's recommended holds for theirs too. Choosing
  never gets round a repair or an open question, or changes whether anything is recommended.
- **"What would change that" can be relied on.** Each change alters just what it names, and the
  choice that's named is then the recommendation, so it suits the wall, dries out and fits. A face is
  listed exactly when some number of layers off it would be enough, and with the fewest. Each of the
  other four changes keeps the ticks, and is listed if it would be enough by itself. Each side is
  tried with 200 mm, and is listed if any amount of space there would do.
- **Thicknesses add up and fit.** They're whole millimeters. The finished wall is exactly today's
  wall, less what's ticked, plus the new layers, coats and boards included. With the recommended
  choice, neither face moves out by more than can be spared on its side. The layers' positions have no
  gap or overlap. Adding, changing, moving or removing a layer leaves the others as they were.

The proofs stop at the estimate's numbers, which they take as given, and at the page: no claim says
what's drawn, or that a click saves the right answer.

### Only tested

- **The estimate itself,** including that 0 g means no water at any plane. Tests check it against
  hand calculations, the balance of water at every plane, and a separate solver in rules/model.tests,
  on generated walls with and without stains.
- **The sample figures.** That solver has its own copy of every material, climate and room, and
  rules/model_advice.tests of every size and coat. So a slip in a later edit is caught, but not a
  sample that was wrong from the start. To change a figure on purpose, change both copies.
- **Which material is the favorite.** The warmest is, and among those that reach 0.45, a breathable
  one and then the driest, whatever the family has chosen. The whole advice is compared with a plain
  version that judges four years.
- **Making, saving and forgetting a choice,** its row in the table, and the reason for setting it aside.
- **That the advice and the sheet give the same choice.** Both take it from the one recommendation.
- That the first year is no wetter than the second, and that sparing just the space that's named
  under "What would change that" is enough.
- **The face's humidity,** against the solver's, for every size of every suitable material.
- **Reading a typed measurement:** its rounding, its refusal, and what the field then shows.
- That answers which were saved before the spaces could be left out keep their figures, and that
  those from before stripping or choosing have no ticks or choice.
- **Which boxes a click ticks,** against plain rules, for any two clicks on any five layers of brick,
  boards and air. Also that a common wall clears the ticks, and that the page says when they're cleared.
- The printed sheet, in Chromium with its print styles. It isn't split into sheets of paper there.
- The order of the follow-ups, and that no needless one is asked.
- All that the page says and draws, and saving. The recommendation and the table are read back and
  compared with the plain version's.
- That the example is kept apart, and Undo. Its offer lasts until the family's next change or a
  reload, and after several common walls or **Start over** it goes back to before them all.

### Checked as it runs

A typed thickness or space has to be in range. Saved answers that are out of range or damaged, or that
tick a layer that can't come off, give a fresh start. An estimate that isn't a number stops with an
error, and is never taken for a dry wall.

## The estimate, and its limits

It's Glaser's method, as in ISO 13788, run for two years from a dry October, with a small share of
the driving rain added at the masonry's inner face. A room that already has condensation is taken to
be a quarter damper than usual. The materials, the four climates and the share of rain are samples,
and **nothing here has been checked against a real wall.** The method leaves out sunshine, drafts,
salts, frost, timbers and the wicking and storing of water. Mold is judged only by the humidity at
the open face, and not in corners or behind furniture. It's a way to prepare for a survey.

A wall has up to eight layers of 1 to 1,500 mm, and needs 100 mm of masonry. The page follows up one
stain at a time, so it asks for the one that's most like a leak.

## The code

| In site/src | |
|-|-|
| rules/ | The wall, the damp questions, the estimate and the advice, with their claims. Start at advice.stet, whose claims use promises.stet |
| words/ | The sentences for findings, finishes, choices and the surveyor |
| drawing/ | The cross sections, in SVG |
| steps/, parts/ | The seven steps, and the views that they're made of |
| answers.stet, navigation.stet | The state |

It uses Stet's look, tabs, toasts, icons, data_table, sortable and zoomable. It leaves out dialog,
since Undo does the job of "Are you sure?", and extra/undo, since only the last change is offered
back. Combobox isn't needed for lists this short, range_slider is for two thumbs, and hints are
written out in place of tooltips, so that they show on a phone.
