# Reviews

## 2027-01-09, of 0669f3a

One bug was found. The program wasn't changed.

### The bug: a typed measurement is lost on the browser's Back or Forward

- **Input,** in Chromium. From a fresh start, answer "No", "No" and "Nothing" under Damp, give 100 mm
  inside, and go on to Advice. Click Space, and change the space inside to 60. With the cursor still in
  the field, use the browser's Back, which returns to Advice.
- **The right answer** is 40 mm of foil-faced foam board, which takes 59 mm of the 60. That's what
  clicking the Advice tab gives. SPEC.md says that the layers fit the space the family can spare, and
  README.md that a typed space is either taken or refused with a sentence. The owner has called a lost
  space a fault before (912d7ea), and Back is one of the page's ways between steps.
- **The page** recommends 80 mm of cork board, which takes 100 mm "Of the 100 mm you can spare". The
  sheet says "100 mm inside", and the field is back at 100. There's no notice.
- A reload loses the 60 too, even five seconds after it was typed. A thickness is lost as well: type 350
  for the rubble wall's first layer and go Forward to Advice, and the sum still begins "520 mm old".

### For the owner to decide

Each of these was seen, breaks no stated rule, and could hurt a family. Unless it says otherwise, the
answers are those that the page starts with, no damp, and 100 mm inside.

- **The sheet plans to strip cob bare, with no warning.** Take Rendered cob and tick its render. The
  Advice step says that earth can't stand in the rain, and to keep the render. The copied sheet says
  "Comes off: Outside: lime render 25 mm" and "The outside won't be covered", and gives neither warning.
- **Cob that's already sealed is lined.** Under cement render or plastic paint, 550 mm of cob gets 60 mm
  of wood fiber, on a page that says "an earth wall must never be sealed". Only a question on the sheet
  raises the old coat.
- **Cob that's bare today is lined, even when it's exposed on a wet coast.** It gets 80 mm of calcium
  silicate and "No water collects in any month". Stripping a wall to that state rules out every lining.
- **A jacket may bury timber.** With 18 mm of boards fixed straight onto the outside of solid brick, no
  space inside and 150 mm outside, the advice is 60 mm of rendered wood fiber over the boards. Neither
  the advice nor the sheet raises them. No lining may go over boards.
- **Mold in cold corners is cleared with no question about pipes, and no foil test,** if it's worst in
  cold weather. The advice is 80 mm of cork. A heating pipe that weeps in winter could look the same.
- **One dry month is enough.** A sheltered wall on the coast, in a room at 16 °C that's seldom aired,
  gets 80 mm of cork and holds water for eleven months of the year. The page only says that it's "gone
  by the end of September". That's a thin margin for sample figures.
- **Some answers go with no way back.** Changing a layer's material clears the ticks with no Undo. Pick
  Lime render by mistake for 200 mm of sandstone, leave the step, and pick Sandstone again: it's 450 mm.
  Saved answers that are damaged give a fresh start, with no notice.

### What was tried

- **The rules,** on 8,640 surveys of the four common walls (every climate, exposure, room, heating and
  airing, with and without condensation) and 8,000 drawn walls, half of them with drawn ticks. No first
  year was wetter than the second, no wall that "Never dries" was dry in its second year, and no passing
  face was over 100% humidity. Each of 11,419 changes under "What would change that" brought the
  choice that it named, with just the space that it named.
- **The page, in Chromium:** odd and huge numbers, double clicks, dragging a layer while typing in it,
  choosing from a sorted table, Undo with a second tab while the example shows, Undo among many
  notices, full storage, a cavity wall, a 12 m wall, a phone's width and the print styles.
- **A random session** stopped at a click that missed a notice's button. One way to see such a miss: with
  Undo on offer, type "abc" as a thickness and click Undo. The refusal appears, and moves the button from
  under the pointer. That isn't counted as a bug.
