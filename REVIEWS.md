# Reviews

## 2027-01-09, of 08ec790

I ran the built page in Chromium, with a mouse, keys and an emulated touch screen. I played First light through with 6 and 18 segments, and undid shakes, a win, Try again, experiments and Start over. I tried Undo in the middle of a drag, at the stops, past 100 actions, behind How it works, with Caps Lock and with other keyboard layouts. I also tried held keys, letting go outside the mirror, the frame rate with a full history, and 16 sizes of window. Nothing panicked, and I saw no mount, cover or switch come back wrong. No real phone or other browser was tried.

### One bug, a small one

**On a phone, Undo can jump from under the finger, and a second tap there knocks the mirror.**

- Input: at 390 by 844 with a touch screen, start First light with 3, and Raise A1. Choose Flick, and then Eighteen stars. At the top of the page, tap Undo twice in the same place, 12 px in from its left edge.
- Right answer: the experiment and then the nudge are taken back, which leaves 3 spots to stack at 0 moves. "Each press goes one action further back", and pressing it several times running is how Undo is used.
- What it did: the first tap brought the challenge back, and Undo moved 91 px up. The second landed on the frame and shook it, which left 18 spots to stack, at 1 move. At 320 by 640, Undo moved 79 px, and the second tap flicked a hexagon. Another Undo takes the knock back.

### For the owner to decide

1. **One slip can still cost a whole challenge.** 362 moves into First light, I pressed R, which is next to T and F, and then U. The mounts came back, but it read "The motors took over.", and no further Undo reopened it. Two mirrors, The Big Dipper and Switch on do the same. The page offers Switch on during the challenge, just above its panel at 1366 by 800. The ticket for Undo says that First light "carries on", and the one before says that it's never won once a motor has been on. This is README.md's first question, and I'd let it carry on.
2. **On a phone, a tap that slides a few pixels is a drag.** In First light at 320 by 640, I touched a hexagon that was in line for a tenth of a second, to choose it, and slid 5 px. That cost a move, tilted its mount by 80 nm, and made one more spot to stack. At 390 by 844, 8 px gave 108 nm. Slides of 3 and 6 px, at those sizes, were still taps. Undo takes it back, if the player notices.
3. **A held nudge key can use up all 100 Undos.** With The Big Dipper, Tune, Fine and B6, I held Right for 120 nudges, which is about four seconds on a usual keyboard. Undoing all that I could left B6 at 5,900 left, where it had been parked at 6,900. README.md says that each repeat is an action, though a whole drag is only one.
4. **While one finger drags a hexagon, another's tap on Undo does nothing.** The hexagon stays held, where U would let go of it. Undo works once the first finger is lifted.
