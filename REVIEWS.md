# Reviews

## 2027-01-09, of 0669f3a

One bug was found. The program wasn't changed.

### The bug: a typed measurement is lost on the browser's Back or Forward

- **Input,** in Chromium. From a fresh start, answer "No", "No" and "Nothing" under Damp, give 100 mm
  inside, and go on to Advice. Click Space, and change the space inside to 60. With the cursor still in
  the field, use the browser's Back, which returns to Advice.
- **The right answer** is 40 mm of foil-faced foam board, which takes 59 mm of the 60. That's what
  clicking the Advice tab gives. SPEC.md says that the layers fit the space the family can spare, and
  README.md that a typed space is either taken or refused with a sentence. The owner has called a lost
  space a fault before (912d7ea), and Back is one of the page's ways between steps.
- **The page** recommends 80 mm of cork board, which takes 100 mm "Of the 100 mm you can spare". The
  sheet says "100 mm inside", and the field is back at 100. There's no notice.
- A reload loses the 60 too, even five seconds after it was typed. A thickness is lost as well: type 350
  for the rubble wall's first layer and go Forward to Advice, and the sum still begins "520 mm old".

### For the owner to decide

Each of these was seen, breaks no stated rule, and could hurt a family. Unless it says otherwise, the
answers are those that the page starts with, no damp, and 100 mm inside.

- **The sheet plans to strip cob bare, with no warning.** Take Rendered cob and tick its render. The
  Advice step says that earth can't stand in the rain, and to keep the render. The copied sheet says
  "Comes off: Outside: lime render 25 mm" and "The outside won't be covered", and gives neither warning.
- **Cob that's already sealed is lined.** Under cement render or plastic paint, 550 mm of cob gets 60 mm
  of wood fiber, on a page that says "an earth wall must never be sealed". Only a question on the sheet
  raises the old coat.
- **Cob that's bare today is lined, even when it's exposed on a wet coast.** It gets 80 mm of calcium
  silicate and "No water collects in any month". Stripping a wall to that state rules out every lining.
- **A jacket may bury timber.** With 18 mm of boards fixed straight onto the outside of solid brick, no
  space inside and 150 mm outside, the advice is 60 mm of rendered wood fiber over the boards. Neither
  the advice nor the sheet raises them. No lining may go over boards.
- **Mold in cold corners is cleared with no question about pipes, and no foil test,** if it's worst in
  cold weather. The advice is 80 mm of cork. A heating pipe that weeps in winter could look the same.
- **One dry month is enough.** A sheltered wall on the coast, in a room at 16 °C that's seldom aired,
  gets 80 mm of cork and holds water for eleven months of the year. The page only says that it's "gone
  by the end of September". That's a thin margin for sample figures.
- **Some answers go with no way back.** Changing a layer's material clears the ticks with no Undo. Pick
  Lime render by mistake for 200 mm of sandstone, leave the step, and pick Sandstone again: it's 450 mm.
  Saved answers that are damaged give a fresh start, with no notice.

### What was tried

- **The rules,** on 8,640 surveys of the four common walls (every climate, exposure, room, heating and
  airing, with and without condensation) and 8,000 drawn walls, half of them with drawn ticks. No first
  year was wetter than the second, no wall that "Never dries" was dry in its second year, and no passing
  face was over 100% humidity. Each of 11,419 changes under "What would change that" brought the
  choice that it named, with just the space that it named.
- **The page, in Chromium:** odd and huge numbers, double clicks, dragging a layer while typing in it,
  choosing from a sorted table, Undo with a second tab while the example shows, Undo among many
  notices, full storage, a cavity wall, a 12 m wall, a phone's width and the print styles.
- **A random session** stopped at a click that missed a notice's button. One way to see such a miss: with
  Undo on offer, type "abc" as a thickness and click Undo. The refusal appears, and moves the button from
  under the pointer. That isn't counted as a bug.

## 2027-01-09, a second review, of 1865260

One new bug was found. The program wasn't changed, and is the same as at 0669f3a, so the bug above is
still open too.

### The bug: on a phone, scrolling past the slider replaces the family's space

- **Input,** in Chromium with an emulated touch screen of 390 by 664. No real phone was tried. From a
  fresh start, answer "No", "No" and "Nothing" under Damp, and type 60 as the space inside. Next is
  below the screen, so swipe straight up to reach it, starting on the slider's track, four fifths of
  the way along and well clear of its knob. Press Next.
- **The right answer** is 40 mm of foil-faced foam board, which takes 59 mm of the 60. The family only
  scrolled. SPEC.md says that the layers fit the space they can spare, and README.md that they have to
  give that space. The owner has called both a lost space and one that nobody gave a fault (912d7ea).
- **The page** scrolls, and also saves 164 mm. It recommends 80 mm of cork board, which takes 100 mm "Of
  the 164 mm you can spare", and the sheet says "164 mm inside". The field shows 164 as it scrolls
  away, but there's no notice or Undo. With no space given, the same swipe gives 164 and the same cork.
- A plain slider on an empty page moves in the same way, so this is the browser's habit. It's counted
  because the family's measurement is lost, and what's recommended doesn't fit.

### For the owner to decide

Each of these was seen, and could hurt a family. Unless it says otherwise, the answers are those that
the page starts with, no damp, and 100 mm inside.

- **The sheet suggests taking off a render that its advice depends on.** Take Cemented granite on the
  mild, wet coast, and tick its gypsum. The advice is 80 mm of cork, and the sheet asks "Should the
  cement render come off, to let the wall dry?" Tick the render too, and that cork "Never dries".
  Nothing warns a family whose surveyor says yes. With 120 mm inside, this wall gets a recommendation
  in 339 of the 540 rooms and weathers. Without the render, 153 of those fail, and 123 never dry.
- **Any masonry on the room side lifts the bar on what's behind it.** Take 450 mm of sandstone, a 25 mm
  gap and plasterboard, faced with 10 mm of limestone. It gets 80 mm of cork. Timber boards behind 20 mm
  of brick are lined too, and so are gypsum and vinyl behind a gap and 100 mm of brick. No question
  raises the plasterboard, timber or gypsum. The proved rule allows this, but "Settled rules" says
  without exception that no lining goes over them.
- **A thickness in meters can be taken as 1 mm, with no notice.** Type 0.6 or 1.200 for the rubble wall's
  first layer, and the field shows 1. The advice is then for a wall of 321 mm. "1,200" is refused.
- **Back doesn't leave the example.** Press "See an example" on the Space step, and then the browser's
  Back. It's the Space step again, but the example's, as one gray line says. What's entered from then
  on is thrown away by "Go to your own wall", with no Undo.
- **A wall that's left alone gets no warning of mold.** In a bathroom at 16 °C that's seldom aired, 44 mm
  inside gives foam, with a warning for ten months and up to 95%. With 0 mm, the wall's face is colder
  still, and neither the advice nor the sheet mentions mold.
- **The sheet leaves out doubts that the family gave.** "Not sure" about a wet pipe, or about high
  ground outside a tide line, isn't among its facts or questions. Nor is foil that got wet on the room side.
- **"What would change that" can ask for far more space than is needed.** With 0 mm inside, it names only
  choices that take 100 and 105 mm. But 35 mm would do, for hemp-lime that loses 37% less heat.

### What was tried

- **The estimate,** on 2,160 surveys of the common walls and 3,000 drawn ones. All 3,137 recommendations
  still dried out within their limits when the wall was cut into 5 mm layers. More shelter, a fan or a
  drier room never made a passing choice fail.
- **The released build, in Chromium,** for 700 random steps at a desktop's width and a phone's, with Back,
  Forward and moving layers by the keys. After each step, the fields, advice, table, drawings and sheet
  matched a second browser that had just loaded the same saved answers. There were no errors.
- **Saving:** leaving the site and coming back after another tab had changed the answers, with and
  without Undo on offer, storage that's denied, and answers in the first version's layout.
- **Printing to PDF,** on A4 and Letter and from dark mode. Eight layers with stripping, mold and a
  choice that's set aside fit on two pages, with nothing cut off.
- **Touch, typing and double clicks:** moving a layer by taps, tapping Next from a field, typing the same
  figure twice, other scripts' digits, and a double click on "Go with this one" at four sizes of screen.
  A tap or Home at the left end of an unset slider doesn't give 0. Typing 0 does, so it isn't counted.
