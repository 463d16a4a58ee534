# Insulating an Old Wall

This page is for a family who fear that insulating their farmhouse will trap damp in its walls. It asks
what a wall is made of and how it gets wet. Then it compares eight ways to insulate it, by estimating
where water would collect in each month. The family gets a recommended thickness, cross sections of the
wall, and a sheet of questions to take to a building surveyor.

It's a way to prepare for a survey, and **nothing here has been checked against a real wall.**

## Running it

It's a web page with no server, written in Stet, so your answers stay in your browser.

    stet run --watch                    # serves it at http://127.0.0.1:8080
    stet prove --thorough               # proves the claims
    stet test --thorough --scripts      # runs the tests, some of them in Chromium
    stet release                        # writes the site to site/dist

## Getting advice for a wall

Answer the first five steps, and the last two give you the advice and the sheet. For a quick look, press
**See an example** instead. Here is a granite wall on the coast, from a fresh start. The **Next** button
leads from each step to the one after it.

1. On **Wall**, press **Cemented granite**. That's 20 mm of cement render, 550 mm of granite and 15 mm
   of gypsum plaster. For your own wall, you would now correct the layers.
2. On **Room**, keep the living room, which is heated well and aired by windows.
3. On **Weather**, choose "Mild, wet coast".
4. On **Damp**, answer "No" about a fault outside, "No" about a tide line, and "Nothing" about stains.
5. On **Space**, type 100 as the space inside.
6. **Advice** says "Leave this wall as it is, for now", because the gypsum plaster would have to go
   first. Under "What would change that", press **Change what comes off the inside**.
7. The advice is now "80 mm of cork board, inside". Water peaks at 222 g/m² in March, and is gone by the
   end of August. The wall loses 81% less heat, and the cork takes 85 mm of your space. Further down,
   you can follow any choice through the year, and go with another that passes.
8. **Surveyor** shows the sheet, which you can print or copy. It has your answers, the advice and eight
   questions. This is the seventh:

   > Should the cement render come off, to let the wall dry? Warning: the advice depends on the cement
   > render staying. Without it, this choice would fail, as the wall would never dry out.

A test in site/src/app.tests follows these steps.

## What is proved, and what is only tested

It's proved that repairs come before any insulation, that a choice which doesn't dry out is never
recommended, and that the layers add up and fit the space. The rules below say which others are proved.
Those hold for every set of saved answers, whenever the estimate finishes. The proofs stop in two places.

- **The estimate is only tested,** and the proofs take it as given. So "dry" and "warmer" mean in the
  estimate, and not in a real wall. Tests check it against hand calculations, the balance of water at
  every plane, and a separate solver, on generated walls. That solver has its own copy of every sample
  figure, size and coat, so it catches a later slip, but not a sample that was wrong from the start.
- **The page is only tested.** That's all that it says, draws and prints, and that it saves what's typed
  or clicked. Tests read the recommendation, the table and the sheet back, and compare them with a plain
  version of the advice that judges four years.

Two things are checked as the page runs. Typed figures and saved answers have to be valid, and an
estimate that isn't a number stops with an error, so it's never taken for a dry wall.

## The rules

### Damp

These are proved.

- **Repairs come first.** The advice is to repair, with no comparison, exactly when the family reports a
  tide line, a fault outside, or a stain that follows rain, has a wet pipe near it or wets foil from
  behind. Each of those gets its own repair. The estimate assumes a sound wall, so it would mislead.
- **Damp is ruled out only when** the tide line and the fault outside have each had a "No", and any
  stain is settled. "Not sure" and a skipped question don't count, and the advice is then what to check.
- **A stain is settled in just two ways,** and only if it has no sign of a leak and the family has
  answered when it's worst. It's condensation if foil gets wet on the room side only, or if it's mold or
  beads on cold spots in cold weather. It's an old mark if foil stays dry over a patch or mold that's dry
  and never changes. Dry foil settles nothing else, since a leak can stop for longer than the foil is up.
- **The pipes need a "No" only for some stains:** one that's always damp, one whose worst time the family
  isn't sure of, or one for which they've already answered about the pipes.
- **The follow-ups don't stop short.** If all are answered and the stain is still unsettled, the pipes
  are in doubt, or the foil was dry or untried. Untried foil counts for nothing, and so does an answer
  whose question is no longer asked.

It's only tested that the follow-ups come in order, with no needless one, and that the page asks the
family to watch a stain that isn't settled.

### The wall and the space

These are proved.

- **Insulation is compared exactly when** damp is ruled out, the wall has at least 100 mm of masonry in
  all, and the space is given. Masonry is stone, brick or cob. The advice tells of the first of those
  three that's lacking.
- **The family has to give the space inside,** and the space outside too if it may be covered. A fresh
  start has neither, 0 is an answer, and the advice asks for the sides that are missing.
- **Thicknesses add up.** They're whole millimeters, and the layers have no gap or overlap. The finished
  wall is exactly today's wall, less what's stripped, plus the insulation and its coats and boards.
  Adding, changing, moving or removing a layer leaves the others as they were.
- **Space is measured from today's faces.** A choice takes its new layers, less what comes off its own
  side. With the recommended choice, neither face moves out by more than can be spared on its side.

These are only tested.

- **A typed space or thickness may have a decimal point, and "mm" after it.** A space is rounded down,
  and a thickness goes to the nearest millimeter, halves up. The range applies after rounding, and the
  field shows what was taken.
- **Anything else is refused,** with a sentence that says what to type. A refused or emptied space counts
  as not given. A refused thickness leaves the layer as it was, and the sentence gives that figure.
- **What's in a field counts, however the family leaves it.** That includes the browser's Back and
  Forward, a reload, and hiding or closing the tab. Nothing counts until then, so no part of a refused
  figure is kept. After a reload, a refusal's sentence isn't shown.
- **A touch that scrolls the page never changes a space,** or gives one, even if it starts on a slider.
  A tap, a drag along the slider and its keys do set it.

### Stripping old finishes

On the Space step, the family ticks what will come off each face. These are proved.

- **Masonry never comes off, nor does a layer from under one that stays,** and stripping never leaves an
  air gap uncovered.
- **A new thickness keeps the ticks.** Adding, removing or moving a layer clears them, and so does
  changing its material.

These are only tested.

- **The layers between a face and its nearest masonry are offered.** The outside may be stripped even if
  it may not be covered.
- **Ticking a layer ticks all that cover it,** and unticking one unticks all beneath it. An air gap goes,
  or stays, with the layer that covers it, so unticking a gap unticks that layer too. A gap that nothing
  covers can be ticked by itself.
- **A common wall clears the ticks too,** and the page says so whenever a change to the layers clears them.
- **The Wall step always describes today's wall,** and the advice's cross sections are of the finished one.

### Which insulation suits a wall

A lining goes inside, and a jacket goes outside. It's proved that an insulation is compared exactly when
it suits the wall that's left after stripping, and that each that's left out has a true reason. It suits
unless one of these rules it out.

- **No mineral wool, foam or polystyrene goes on a wall with cob in it,** as they would seal it.
- **A jacket has to be allowed by the family.** None goes over an air gap outside the innermost masonry,
  since outdoor air could pass behind it. A wall with such a cavity or cladding may still be lined.
- **No lining goes over plastic paint, vinyl, tiles, timber boards, gypsum plaster or plasterboard,**
  which would be shut in where the water collects. That holds anywhere on the room side of the outermost
  masonry, even with more masonry in front. Nor does one go over a gap on the room side of all the masonry.
- **No lining goes on a wall whose cob would be stripped bare outside.**

These are only tested.

- **Each reason is given once,** with the materials that it leaves out. If all are left out, there's no
  table. For a lining, it names the outermost layer that's in the way, even one that can't be ticked.
- **An outside that may not be covered "won't be covered",** there and on the sheet. It's never said to
  stay as it is, since its render may come off.

### What is recommended

A choice is one insulation at one thickness. These are proved.

- **Only a choice that passes is recommended,** or is a material's best thickness. It passes if it suits
  the wall, comes in that thickness, fits the space and meets the next three rules.
- **It dries out.** The wall holds no water at the end of the same month in both years, so it's never wet
  for twelve months running. In the same weather, every later year then repeats the second.
- **It stays within its limit for water.** That's 1,000 g/m² at its wettest, or 500 behind insulation
  that can't soak water up: cork, mineral wool, foam and polystyrene.
- **It loses less heat than today's wall,** before rounding. If that's all that it lacks, it's "No warmer".
- **A material's best thickness** is its thinnest that passes and loses at most 0.45 W/m²K, to two
  decimal places. If there's none, it's the thickest that passes.
- **The page's favorite is one material's best thickness,** and there's one whenever any choice passes.
- **Each choice's figures are its own.** Its water, its wettest place, its heat loss and the humidity at
  its face are estimated for that choice on the wall that's left, and its verdict agrees with them.
- **A choice has a risk of mold exactly when** the humidity at its face is 80% or more in some month. The
  risk has just those months, and the highest figure. It doesn't count against the choice, since
  insulation only warms that face.

These are only tested.

- **The favorite is the warmest,** whatever the family has chosen. Among those that reach 0.45, a
  breathable one comes first, then the driest, and then the one that takes less space from today's face.
- **An exact tie with today's wall is "No warmer",** and any real saving passes.
- **0 g means no water at any plane,** and the first year is no wetter than the second.
- **The face's humidity** is the room's vapor pressure over the saturation pressure at the face's
  temperature, to the nearest whole percent. If the recommended wall has a risk of mold, the
  recommendation and the sheet give its months and figure, and say to air and heat the room more.
- **Heat saved is measured against today's wall.** A choice that takes less than no space is said to give
  some back. The month-by-month cross section names its layers, in order and with their thicknesses.

### The family's own choice

It's proved that, if insulation is compared, **the family's choice is recommended whenever it passes, and
is set aside otherwise.** When it's set aside, or there's none, the favorite is recommended. Choosing never
gets round a repair or an open question, or changes whether anything is recommended.

These are only tested.

- **"Go with this one" makes the material and thickness on show the family's choice,** in place of any
  earlier one. For a thickness that doesn't pass, the button is off and says why.
- **The recommendation then has that choice's own figures,** warnings, cross section and sum. Its row in
  the table has that thickness, and the only "Recommended" stamp.
- **The page says "You chose this"** in place of its reason, and the sheet says that the family chose.
  Both name the page's favorite if that's another material or thickness.
- **The choice is saved with the answers,** until **Let the page choose** or **Start over** forgets it.
  While it's set aside, the page and the sheet name it and say why. While nothing is compared, as when
  repairs come first, it isn't named.

### "What would change that"

When nothing passes, the page lists changes that would help. These are proved.

- **Each change alters just what it names,** and the choice that's named is then the recommendation. That
  may be the family's own.
- **A fan, more heat, more space inside and covering the outside** are each listed exactly when that
  change alone would be enough. Each space is tried with 200 mm, so it's listed if any amount would do.
- **A face is listed exactly when some number of layers off it would be enough,** and with the fewest.
  That may be fewer than are ticked, or none.

These are only tested.

- **The space that the page names is enough,** though it's less than 200 mm.
- **The outside is called "Cover the outside"** if the family hasn't allowed it, and "Spare more space
  outside" if they have.
- **A button sets a face's ticks.** It's "Change what comes off the inside", or "the outside".

### The sheet

These are only tested, but for the one proof that's named.

- **Its advice and questions are about the page's recommendation,** and it reads the same when it's
  copied or printed. A space that isn't given is "not answered".
- **If anything is ticked, it says what comes off each face,** and asks about lead paint and asbestos,
  whatever the advice. It asks only about the old finishes and gaps that stay, and of a gap it asks
  whether outdoor air gets in.
- **If stripping would leave cob as the outer face, it warns** that cob can't stand bare in the rain, and
  needs a lime render. That's whatever the advice, unless a jacket is recommended.
- **It warns if its advice depends on a finish that it asks about.** That's so if ticking a layer of that
  finish, with all that covers it, would make the recommended choice fail. A finish that's on both faces
  has one question, so it also warns if the choice would only fail once the finish is off both. The
  warning follows the question, and says why. It's proved that if the check behind it finds nothing, the
  choice still passes once any one layer of that finish is ticked.

### Saving, the example and Undo

These are only tested.

- **A fresh start has no ticks and no choice,** and nor do the example, or answers that were saved before
  there were any. Answers that were saved when the spaces started at 100 and 120 mm keep their figures.
- **Saved answers give a fresh start** if they're damaged or out of range, or tick a layer that can't
  come off.
- **The example is kept apart from the family's answers,** in its own tab, along with any choice that's
  made in it. It starts with 100 mm inside and 120 outside, and is marked as the example however it's
  changed.
- **Undo restores the answers, with their ticks and choice,** after a removed layer, a common wall or
  **Start over**. Its offer lasts until the family's next change or a reload. After several common walls
  or **Start over**, it goes back to before them all.

## Limits

- **The estimate is simple.** It's Glaser's method, as in ISO 13788, run for two years from a dry
  October, with a small share of the driving rain added at the masonry's inner face. A room that already
  has condensation is taken to be a quarter damper than usual, and a gap is taken as still air. The
  materials, the four climates and the share of rain are samples. It leaves out sunshine, drafts, salts,
  frost, timbers and the wicking and storing of water.
- **Mold is judged only at the open face,** and not in corners or behind furniture. A wall that's left
  alone gets no warning of it, though its face is colder than an insulated one.
- **A wall has up to eight layers of 1 to 1,500 mm,** and a space is from 0 to 200 mm. The page follows
  up one stain at a time, so it asks for the one that's most like a leak.
- **Some doubtful walls are insulated.** Cob is lined under cement render or plastic paint, and so is cob
  that's bare today, however exposed. A jacket may go over any old finish, even timber boards, and
  nothing raises those boards.
- **Some margins are thin.** One dry month in the year is enough, and mold in cold corners that's worst
  in cold weather is taken for condensation, with no question about pipes and no foil test.
- **"What would change that" can ask for far more space than is needed.** It names what would be
  recommended with 200 mm, though a thinner choice might pass.
- **The sheet leaves out some doubts that the family gave:** "Not sure" about a wet pipe or about high
  ground outside a tide line, and foil that got wet on the room side.
- **Some of the sheet's questions have no warning.** A finish between two layers of masonry can't be
  ticked, so its question never has one. With nothing recommended, the sheet asks about taking cement
  render off cob, and warns of bare cob only once that's ticked.
- **A thickness in meters is read as millimeters.** So 0.6 or 1.200 is taken as 1 mm, with no notice.
- **Switching tabs or apps takes a half-typed figure,** since that counts as leaving its field.
- **Some answers go with no way back.** Changing a layer's material clears the ticks with no Undo. It can
  replace the layer's thickness too, which is lost once the step is left. Damaged answers go with no notice.
- **The browser's Back doesn't leave the example.** What's entered after it is still the example's, and
  **Go to your own wall** throws that away, with no Undo.
- **It has only been tried in Chromium,** and Stet's pages are experimental. Touch is tested on an
  emulated screen, and not on a real phone. Printing is tested with the print styles, and isn't split
  into sheets of paper there.

## The code

| In site/src | What it has |
|-|-|
| rules/ | The rules, with their claims. Start at advice.stet. trial.stet says whether one choice passes, and objections.stet whether it suits the wall. Their claims use promises.stet and suitability.stet |
| words/ | The sentences, with a file for each subject |
| drawing/ | The cross sections, in SVG |
| steps/, parts/ | The seven steps, and the views that they're made of |
| answers.stet, answers/ | The saved answers, the example, Undo and the notice of cleared ticks |
| navigation.stet | Which step is showing |

A file's tests are beside it. Page tests that cross several steps are at the top of site/src, and are
named for their subject, such as typing.tests. They share helpers.tests, and the walls in
rules/samples.tests. The separate solver is rules/model.tests, and the plain advice is
rules/model_advice.tests. To change a sample figure on purpose, change their copy of it too.

The page uses Stet's look, tabs, toasts, icons, data_table, sortable and zoomable. It leaves out dialog,
since Undo does the job of "Are you sure?", and extra/undo, since only the last change is offered back.
Combobox isn't needed for lists this short, range_slider is for two thumbs, and hints are written out in
place of tooltips, so that they show on a phone.
