# Insulating an Old Wall

A farmhouse adviser. It asks what a wall is made of and how it gets wet, and then compares eight
ways to insulate it by where moisture would collect.

Describe the wall's layers, the room, the weather, any damp, the space you can spare and the old
finishes that will come off, or press **See an example**. You get a recommended thickness, a cross
section that you can follow through the year, and a sheet of questions to print for a building
surveyor. You can go with any other choice that passes, and the sheet follows it. Answers stay in
your browser. The example is kept apart from them, in its own tab, and is marked as one however it's
changed.

It's a web page with no server, written in Stet. **Stet's pages are experimental,** and this one has
only been tried in Chromium.

    stet run --watch                    # serves it at http://127.0.0.1:8080
    stet prove --thorough               # proves the claims
    stet test --thorough --scripts      # runs the tests, some of them in Chromium
    stet release                        # writes the site to site/dist

## Settled rules

The brief doesn't give these. The owner has settled them.

- **A family with a leak doesn't see the comparison.** The estimate assumes a sound wall, so its
  figures would mislead.
- **"Not sure" doesn't count as no leak.** Nor does a skipped question, or a stain whose cause isn't
  settled. The page says what to check instead.
- **Drying out isn't enough.** A wall also mustn't hold more than 1,000 g/m² at its wettest, or 500
  behind insulation that can't soak water up: cork, mineral wool, foam and polystyrene.
- **Dry foil doesn't settle a stain, if the family isn't sure when it's worst.** A leak can stop for
  longer than the foil is up, so the page asks them to watch the stain.
- **No lining goes over timber paneling.** The boards would be shut in where the water collects.
- **A wall with a cavity, or a gap behind cladding, isn't insulated outside,** where outdoor air could
  pass behind the jacket. It may be lined, with the gap taken as still air, and the surveyor is asked
  whether that's so.
- **Mold doesn't count against a choice, but it's warned of.** Insulation only warms the room's face.
  That face's humidity is the room's vapor pressure over the saturation pressure at the face's
  temperature, to the nearest whole percent. If it's 80% or more in any month for the recommended
  wall, the recommendation, the sheet and its copied text name those months and the highest figure,
  and say to air and heat the room more.
- **The family has to give its space.** Both spaces start as not given, and 0 is an answer. Nothing is
  compared until the space inside is given, and the space outside too if they would cover it. Until
  then Advice asks for it, and the sheet says "not answered". Repairs, doubts about damp and too
  little masonry are told first. The example has 100 mm inside and 120 outside, and answers that were
  saved when every wall started with those figures keep the ones that they have.
- **A typed space or thickness may have a decimal point, and "mm" after it.** A space is rounded down,
  and a thickness goes to the nearest millimeter, halves up. The range applies after rounding, and
  the field shows what was taken. Anything else is refused, with a sentence that says what to type.
  A refused or emptied space counts as not given. A refused thickness leaves the layer as it was, and
  the sentence gives that figure.
- **What's in a field counts, however the family leaves it.** That includes the browser's Back and
  Forward, a reload, and hiding or closing the tab. Nothing counts until then, so no part of a refused
  figure is kept. After a reload, a refusal's sentence isn't shown.
- **A touch that scrolls the page never changes a space,** or gives one, even if it starts on a slider.
  A tap, a drag along the slider and its keys do set it.
- **"What would change that" tries each side with 200 mm,** whatever is saved. The outside is called
  "Cover the outside" if the family hasn't allowed it, and "Spare more space outside" if they have.
- **The month-by-month cross section names its layers,** in order and with their thicknesses.
- **No lining goes over gypsum plaster or plasterboard,** just as none goes over paint.
- **Masonry in front of a finish doesn't lift that bar.** No lining goes over plastic paint, vinyl,
  tiles, timber boards, gypsum plaster or plasterboard anywhere on the room side of the outermost
  masonry. The reason names the outermost such layer, though it may be one that can't be ticked.
- **Each reason for leaving materials out is given once,** with those materials. If all are left out,
  there's no table.
- **An outside that may not be covered "won't be covered",** on the sheet and among those reasons. It's
  never said to stay as it is, since its render may come off.
- **Of two choices that are otherwise as good,** the page favors the one that takes less space from
  today's face.

### Stripping old finishes

- **The family ticks what comes off each face,** on the Space step. Only the layers between a face and
  its nearest masonry are offered, and the outside may be stripped even if it may not be covered.
  There are no ticks at first, in the example, or in answers that were saved earlier.
- **Ticking a layer ticks all that cover it,** and unticking one unticks all beneath it. An air gap
  goes, or stays, with the layer that covers it, so unticking a gap unticks that layer too. A gap that
  nothing covers can be ticked by itself.
- **Changing a thickness keeps the ticks.** Any other change to the layers clears them, and the page
  says so. Undo, where it's offered, restores them. The Wall step always describes today's wall.
- **The advice is for the wall that's left,** and its cross sections are of the finished wall. If
  stripping would leave cob as the outer face, no lining suits. Cob that's bare today may be lined.
- **Space is measured from today's faces.** A choice takes its new layers, less what comes off its own
  side. Below 0, the page says how much it gives back.
- **Heat saved is measured against today's wall.** A choice that fits and stays dry enough, but loses
  as much heat or more, before rounding, is "No warmer" and doesn't pass.
- **"What would change that" gives the fewest layers off each face** that would be enough, with every
  other answer as it is. That may be fewer than are ticked, or none. A button, "Change what comes off
  the inside" or "the outside", sets those ticks. The other changes keep the ticks.
- **If anything is ticked, the sheet says what comes off each face,** and asks about lead paint and
  asbestos, whatever the advice. Its questions about old finishes and gaps are about those that stay.
- **If stripping would leave cob as the outer face, the sheet warns** that it can't stand bare in the
  rain, and needs a lime render. That's whatever the advice, unless insulation outside is recommended.
- **The sheet warns if its advice depends on a finish that it asks about.** That's so if ticking a layer
  of that finish, with all that covers it, would make the recommended choice fail, whether that's the
  family's or the page's. The warning follows the question, and says why. A finish between two layers
  of masonry can't be ticked, so its question has none.
- **A finish that's on both faces has one question,** so the sheet also warns if the choice would only
  fail once the finish is off both.

### The family's own choice

- **"Go with this one" makes the material and thickness on show the family's choice,** in place of any
  earlier one. It becomes the recommendation, with its own figures, warnings, cross section and sum,
  and the sheet's advice and questions are about it. Its row in the table has that thickness, and the
  only "Recommended" stamp.
- **The page says "You chose this"** in place of its reason, and the sheet says that the family chose.
  Both name the page's favorite if that's another material or thickness.
- **The choice is saved with the answers,** and its figures follow them. **Let the page choose** forgets
  it. So does **Start over**, and Undo then restores it. There's none at first, in the example, or in
  answers that were saved earlier, and one that's made in the example stays there.
- **Only a thickness that passes can be gone with.** For any other, the button is off and says why.
- **A choice is set aside while other answers make it fail,** or leave its material out. The advice is
  then what it would be with no choice, and the page and the sheet say what was set aside and why. It
  stays saved, and is recommended again as soon as it passes. So "What would change that" names it, if
  it would pass after that change.
- **While nothing is compared,** as when repairs come first, the choice is kept and isn't named.

## The rules that it keeps

### Proved

These hold for every set of saved answers, whenever the estimate finishes. The proofs stop in two
places, and what lies beyond is only tested:

- **They take the estimate as given,** with its sample materials, rooms and weather, and each
  insulation's sizes and coats. So "dry" and "warmer" mean in the estimate, and not in a real wall.
- **They don't cover the page:** what it says, draws or prints, or that it saves what's typed or clicked.

A choice is one insulation at one thickness. It **passes** if it suits the wall, fits the space, dries
out, stays within its limit for water and loses less heat than today's wall.

Damp:

- **Repairs come first,** whether or not the space is given. The advice is to repair, with no
  insulation, exactly when the family reports a tide line, a fault outside, or a stain that follows
  rain, has a wet pipe near it or wets foil from behind. Each of those gets its own repair.
- **Insulation is compared exactly when** the tide line and the fault outside have each had a "No", any
  stain is settled, the wall has at least 100 mm of stone, brick or earth in all, and the space is given.
  That's the space inside, and the space outside too if it may be covered. A fresh start has neither.
  If only the space is lacking, the advice asks for the sides that are missing.
- **A stain is settled in just two ways,** and only if it has no sign of a leak and the family has
  answered when it's worst. It's condensation if foil gets wet on the room side only, or if it's mold
  or beads on cold spots in cold weather. It's an old mark if foil stays dry over a patch or mold that's
  dry and never changes.
- **The pipes need a "No" only for some stains:** one that's always damp, one whose worst time the family
  isn't sure of, or one for which they've already answered about the pipes.
- **The follow-ups don't stop short.** If all are answered and the stain is still unsettled, the
  pipes are in doubt, or the foil was dry or untried. Untried foil counts for nothing, and so does an
  answer whose question is no longer asked.

The wall:

- **Masonry never comes off, nor does a layer from under one that stays,** and stripping never leaves
  an air gap uncovered. A new thickness keeps the ticks. Adding, removing or moving a layer clears
  them, and so does changing its material.
- **An insulation is compared exactly when it suits the wall that's left,** and each that's left out
  has a true reason. It suits unless one of these rules it out:
  - No mineral wool, foam or polystyrene goes on a wall with earth in it, as they would seal it. Cement
    render or paint that's already on the outside doesn't stop such a wall from being lined.
  - The outside is covered only if the family allows it, and there's no air gap outside the innermost
    masonry. Old finishes on the outside, even timber boards, may be covered.
  - No lining goes over plastic paint, vinyl, tiles, timber boards, gypsum plaster or plasterboard on
    the room side of the outermost masonry, or over an air gap on the room side of all the masonry.
  - No lining goes on a wall whose cob would be stripped bare outside. Cob that's bare today may be lined.
- **Thicknesses add up and fit.** They're whole millimeters, and the layers have no gap or overlap. The
  finished wall is exactly today's wall, less what's ticked, plus the insulation and its coats and
  boards. With the recommended choice, neither face moves out by more than can be spared on its side.
  Adding, changing, moving or removing a layer leaves the others as they were.

The advice:

- **What doesn't dry out is never recommended,** or picked as a material's best thickness. To dry out,
  a wall has to hold no water at the end of the same month in both years. One such month is enough, so
  it may be wet for the other eleven, but never for twelve running. In the same weather, every later
  year then repeats the second. It also has to stay within its limit for water.
- **What's recommended loses less heat than today's wall,** before rounding. That an exact tie is "No
  warmer", and that any real saving passes, are only tested.
- **Each choice's figures are its own.** Its water, its wettest place, its heat loss and the humidity at
  its face are estimated for that choice on the wall that's left, and its verdict agrees with them.
- **A choice has a risk of mold exactly when** the humidity at its face is 80% or more in some month.
  The risk has just those months, and the highest figure.
- **A material's best thickness** is its thinnest that passes and loses at most 0.45 W/m²K, to two decimal
  places. If there's none, it's the thickest that passes. The page's favorite is one material's best
  thickness, though which material is only tested. There's a favorite whenever any choice passes.
- **The family's choice is recommended whenever it passes,** if insulation is compared at all. Otherwise,
  or with no choice, the favorite is. Every rule here about what's recommended holds for theirs too.
  Choosing never gets round a repair or an open question, or changes whether anything is recommended.
- **No finish that a choice depends on is overlooked.** If the check behind the sheet's warning finds
  nothing, the choice still passes once any one layer of that finish is ticked. That the sheet shows
  the warning, gives a true reason and has no needless one is only tested.
- **"What would change that" can be relied on.** Each change alters just what it names, and the
  choice that's named is then the recommendation.
  - A fan, more heat, more space inside and covering the outside are each listed exactly when that
    change alone would be enough. They keep the ticks.
  - Each space is tried with 200 mm, so it's listed if any amount would do. That the smaller figure on
    the page is enough is only tested.
  - A face is listed exactly when some number of layers off it would be enough, and with the fewest.

### Only tested

- **The estimate itself,** including that 0 g means no water at any plane. Tests check it against
  hand calculations, the balance of water at every plane, and a separate solver in rules/model.tests,
  on generated walls with and without stains.
- **The sample figures.** That solver has its own copy of every material, climate and room, and
  rules/model_advice.tests of every size and coat. So a slip in a later edit is caught, but not a
  sample that was wrong from the start. To change a figure on purpose, change both copies.
- **Which material is the favorite.** The warmest is, and among those that reach 0.45, a breathable
  one and then the driest, whatever the family has chosen. The whole advice is compared with a plain
  version that judges four years.
- **Making, saving and forgetting a choice,** its row in the table, and the reason for setting it aside.
- **That the advice and the sheet give the same choice.** Both take it from the one recommendation.
- That the first year is no wetter than the second, and that sparing just the space that's named
  under "What would change that" is enough.
- **The face's humidity,** against the solver's, for every size of every suitable material.
- **Reading a typed measurement:** its rounding, its refusal, and what the field then shows, for each
  way of leaving the field.
- **Scrolling past a slider,** with Chromium's emulated touch screen. No real phone has been tried.
- That answers which were saved before the spaces could be left out keep their figures, and that
  those from before stripping or choosing have no ticks or choice.
- **Which boxes a click ticks,** against plain rules, for any two clicks on any five layers of brick,
  boards and air. Also that a common wall clears the ticks, and that the page says when they're cleared.
- **The sheet's warnings,** of a finish that the advice depends on and of bare cob, on generated walls.
- The printed sheet, in Chromium with its print styles. It isn't split into sheets of paper there.
- The order of the follow-ups, and that no needless one is asked.
- All that the page says and draws, and saving. The recommendation and the table are read back and
  compared with the plain version's.
- That the example is kept apart, and Undo. Its offer lasts until the family's next change or a
  reload, and after several common walls or **Start over** it goes back to before them all.

### Checked as it runs

A typed thickness or space has to be in range. Saved answers that are out of range or damaged, or that
tick a layer that can't come off, give a fresh start. An estimate that isn't a number stops with an
error, and is never taken for a dry wall.

## The estimate, and its limits

It's Glaser's method, as in ISO 13788, run for two years from a dry October, with a small share of
the driving rain added at the masonry's inner face. A room that already has condensation is taken to
be a quarter damper than usual. The materials, the four climates and the share of rain are samples,
and **nothing here has been checked against a real wall.** The method leaves out sunshine, drafts,
salts, frost, timbers and the wicking and storing of water. Mold is judged only by the humidity at
the open face, and not in corners or behind furniture. It's a way to prepare for a survey.

A wall has up to eight layers of 1 to 1,500 mm, and needs 100 mm of masonry. The page follows up one
stain at a time, so it asks for the one that's most like a leak.

## Other limits

The owner has left these as they are. REVIEWS.md has a case of each.

- **Some doubtful walls are insulated.** Cob is lined under cement render or plastic paint, and so is
  cob that's bare today, however exposed. A jacket may bury timber boards, and nothing raises them.
- **Some margins are thin.** One dry month in the year is enough, and mold in cold corners that's worst
  in cold weather is taken for condensation, with no question about pipes and no foil test.
- **Some answers go with no way back.** Changing a layer's material clears the ticks with no Undo. It
  can replace the layer's thickness too, which is lost once the step is left. Saved answers that are
  damaged give a fresh start, with no notice.
- **A thickness in meters is read as millimeters.** So 0.6 or 1.200 is taken as 1 mm, with no notice.
- **The browser's Back doesn't leave the example.** What's entered after it is still the example's, and
  **Go to your own wall** throws that away, with no Undo.
- **A wall that's left alone gets no warning of mold,** though its face is colder than an insulated one.
- **The sheet leaves out some doubts that the family gave:** "Not sure" about a wet pipe or about high
  ground outside a tide line, and foil that got wet on the room side.
- **"What would change that" can ask for far more space than is needed.** It names what would be
  recommended with 200 mm, though a thinner choice might pass.
- **With nothing recommended, the sheet asks about taking cement render off cob,** and warns of bare cob
  only once that render is ticked.
- **Switching tabs or apps takes a half-typed figure,** since that counts as leaving its field.

## The code

| In site/src | |
|-|-|
| rules/ | The wall, the damp questions, the estimate and the advice, with their claims. Start at advice.stet, whose claims use promises.stet |
| words/ | The sentences for findings, finishes, choices and the surveyor |
| drawing/ | The cross sections, in SVG |
| steps/, parts/ | The seven steps, and the views that they're made of |
| answers.stet, navigation.stet | The state |

It uses Stet's look, tabs, toasts, icons, data_table, sortable and zoomable. It leaves out dialog,
since Undo does the job of "Are you sure?", and extra/undo, since only the last change is offered
back. Combobox isn't needed for lists this short, range_slider is for two thumbs, and hints are
written out in place of tooltips, so that they show on a phone.
