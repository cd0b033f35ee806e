# Reviews

## 2027-01-09, of 08ec790

I ran the built page in Chromium, with a mouse, keys and an emulated touch screen. I played First light through with 6 and 18 segments, and undid shakes, a win, Try again, experiments and Start over. I tried Undo in the middle of a drag, at the stops, past 100 actions, behind How it works, with Caps Lock and with other keyboard layouts. I also tried held keys, letting go outside the mirror, the frame rate with a full history, and 16 sizes of window. Nothing panicked, and I saw no mount, cover or switch come back wrong. No real phone or other browser was tried.

### One bug, a small one

**On a phone, Undo can jump from under the finger, and a second tap there knocks the mirror.**

- Input: at 390 by 844 with a touch screen, start First light with 3, and Raise A1. Choose Flick, and then Eighteen stars. At the top of the page, tap Undo twice in the same place, 12 px in from its left edge.
- Right answer: the experiment and then the nudge are taken back, which leaves 3 spots to stack at 0 moves. "Each press goes one action further back", and pressing it several times running is how Undo is used.
- What it did: the first tap brought the challenge back, and Undo moved 91 px up. The second landed on the frame and shook it, which left 18 spots to stack, at 1 move. At 320 by 640, Undo moved 79 px, and the second tap flicked a hexagon. Another Undo takes the knock back.

### For the owner to decide

1. **One slip can still cost a whole challenge.** 362 moves into First light, I pressed R, which is next to T and F, and then U. The mounts came back, but it read "The motors took over.", and no further Undo reopened it. Two mirrors, The Big Dipper and Switch on do the same. The page offers Switch on during the challenge, just above its panel at 1366 by 800. The ticket for Undo says that First light "carries on", and the one before says that it's never won once a motor has been on. This is README.md's first question, and I'd let it carry on.
2. **On a phone, a tap that slides a few pixels is a drag.** In First light at 320 by 640, I touched a hexagon that was in line for a tenth of a second, to choose it, and slid 5 px. That cost a move, tilted its mount by 80 nm, and made one more spot to stack. At 390 by 844, 8 px gave 108 nm. Slides of 3 and 6 px, at those sizes, were still taps. Undo takes it back, if the player notices.
3. **A held nudge key can use up all 100 Undos.** With The Big Dipper, Tune, Fine and B6, I held Right for 120 nudges, which is about four seconds on a usual keyboard. Undoing all that I could left B6 at 5,900 left, where it had been parked at 6,900. README.md says that each repeat is an action, though a whole drag is only one.
4. **While one finger drags a hexagon, another's tap on Undo does nothing.** The hexagon stays held, where U would let go of it. Undo works once the first finger is lifted.

## 2027-01-09, of 9b3ddaf

I ran the released page in Chromium, and looked where the review above didn't. A script played 600 games of First light with 18 segments, going only by what the page shows, and the count of moves was right in each. I made 2,700 random touches and key presses, with up to four fingers and the sound on, and the motors brought the mirror back after each run. They did from the stops too. I also tried double taps, held Enter, keys with modifiers, a change of tab in mid-drag, 400 changes of view while watching memory, Phase and a win at the three sizes, high contrast, large text, and a reset of the browser's graphics. Nothing panicked. No real phone or other browser was tried.

### One bug, a small and rare one

**If the browser resets its graphics while the mirror is at rest, the star goes black and stays so.**

- Input: start First light with 3, Raise A1, and Undo, so that everything is at rest. Still and then Start over does as well. Then end Chromium's GPU process, as a fault in a graphics driver would. I used DevTools' `Browser.crashGpuProcess`, with the flags `--ignore-gpu-blocklist --enable-gpu-rasterization --use-angle=swiftshader --enable-unsafe-swiftshader`.
- Right answer: the star comes back once the browser has restored its canvas, as the mirror's picture does. "Every uncovered segment contributes exactly one beam", and all eighteen are uncovered.
- What it did: every pixel of the star's picture was still black 30 s later, while Beams read 18 of 18. The next nudge brought it back, and nothing was lost. With Breeze, it came back by itself.

### For the owner to decide

1. **A player can do all that First light says, and not win.** The script nudged each tilt until its blue ring went, and then leveled outward from the hub until no Raise or Lower brought a segment's edges closer to 0 on average. In 4 of the 600 games, it was left in Phase at 88 to 90%, with Largest step at 111 nm or less. The page still said only to level with Raise and Lower, though tilts of up to 80 nm were left to take out. Phase could mention those.
2. **The gauges can show the goal as met, with no win.** Two of those four games rested at "Sharpness 90%", with steps of 94 and 111 nm and nothing covered, beside "Get Sharpness to at least 90%, and Largest step to at most 200 nm." README.md says that the gauges round, but the page doesn't. I'd round Sharpness down.
3. **On a phone, a double tap on a tool can land on the mirror.** Leaving Tune outside a challenge moves the mirror to where the tools were. At 320 by 640, with The Big Dipper and Tune, two taps on Flick, 0.12 s apart, shook the frame. At 390 by 844, two on Motor switched off A4's motor. Going the other way at that size, a second tap on Tune after 0.6 s chose Eighteen stars. Undo takes each back.
4. **Large text doesn't fit on a phone.** With the browser's font size at 24 px, First light at 390 by 844 scrolls sideways by 24 px, and cuts off part of Undo and of Motors on.
5. **Without WebAssembly, the page is blank,** and doesn't say why. Some browsers' strictest security settings turn it off. I tried it by deleting `window.WebAssembly` before the page loaded.
