# Reviews

## 2027-01-09, at 4f203d0

Places count from 0 at the spigot to 60 at the nozzle. Each case starts from a new hose.

### Bugs

1. **A pin that's pressed on a strip of tape can split the patch beside it.**
   - Input: at 1280 by 800, step on 40 and set the spigot to 100. After 2 seconds, poke the blister at 37, which makes a pinhole. After 5 more, shut the spigot and at once poke the new blister at 36, which bursts. Tape 36 and 37. Then pick Poke, and click the middle of the gray tape on 37.
   - Right answer: 37 is an open pinhole, and the patch stays. README.md says that Poke "makes a pinhole, even through tape". It gives the patch only a press that's on the patch, and this one is on the tape, which is drawn on top.
   - What it did: the tape stayed whole, and the patch at 36 became a split, which Undo can't take back. So did a click 3 pixels further from the patch, past its end. Only a click near the tape's far edge went through the tape.

2. **On a phone, a label can hide Undo's ring altogether.**
   - Input: at 390 by 800, poke 28, tie a fold at 33, wait 2 seconds, and press Undo. At 320 by 640, poke 27 instead.
   - Right answer: a purple ring shows for a second. The ticket says that the place is marked "so that the player sees where", and README.md that each place that Undo changes has a ring.
   - What it did: the pinhole closed, but the kink's label covered the place and its ring. No frame had a pixel of the ring's purple. With the poke at 20, the ring shows.

### For the owner to decide

- **After a slip of the pin onto a patch or a big blister, Undo changes some other place** (README.md's question 1). Poke 20, burst the hose at 37, patch it, poke the patch, and press Undo. The split stays, and the pinhole at 20 closes. So the worst slip is the one that can't be taken back, and trying to costs an earlier press, with no word of why. Should Undo take it back, or stop there, or go on as it does?
- **On a phone held sideways, Undo's ring can be off the screen.** At 844 by 390, scrolling down to Undo takes the top third of the patio out of sight. Poke 21 and press Undo, and the place is above the top of the screen. README.md says that on a phone the patio is in sight, which holds only when it's upright.

### What else was tried, with nothing found

- **The proved rules, outside the browser.** 40 random games of 150 moves each used every tool, both sliders and Undo. Each tick was checked for the water's sum, blockages, where kinks form and the first pinhole, and each Undo against a separate list of presses. The hose stayed on the patio, in one piece. Left alone for ten minutes at 60, 80, 90 and 100%, it never kinked or burst.
- **The page, in Chromium, by mouse, touch and keys.** Undo with Caps Lock, with Russian and German key codes, and past the end of its list. Keys after its button grays out. Start over twice, straight after an Undo. Poking a small blister and undoing it, three times over. Letting go outside the patio, and with the other mouse button down. Two thumbs at once, and turning the phone under them.
- **The most pinholes.** With all 58 at full blast, it ran at 60 frames a second and the totals added up. Undoing them all left just the one at 12.

Nobody listened to the sound, and no other browser was tried.

## 2027-01-09, a second look, at bb39481

The code is as it was for the review above, so its two bugs are still open. Each case starts from a new hose, in Chromium at 1280 by 800, and pixels count from the page's top left corner.

### Bugs

1. **After the browser restarts its graphics, the patio is gone and every frame smears over the last.**
   - Input: set the spigot to 80, and then restart Chromium's GPU process, with the DevTools command `Browser.crashGpuProcess`. The canvas gets `contextlost` and then `contextrestored`. That's the browser's usual way to recover from a graphics crash or a driver's reset, though here it was forced.
   - Right answer: the page goes on, with the patio, one hose, and marks that dry, as SPEC.md says.
   - What it did: the stones, bricks and grass became flat green, and nothing was wiped again. Within 8 seconds, old hoses, spray and labels covered most of the canvas, and the wet marks had turned solid. Start over drew its new hose on top of the mess. It took a resize of the window to bring the patio back.

2. **A press on a sandal beside the wheel turns the spigot, and leaves the foot down.**
   - Input: shut the spigot. Drag place 40 round by pixel (290, 560) to (67, 418), just below the wheel, and let go. Step on it there, and set the spigot to 60. Then, still with Step, click the middle of the heel, at (46, 393).
   - Right answer: the foot lifts. README.md says that "a press on a sandal still lifts it". That pixel shows the heel, and is outside the wheel's rim.
   - What it did: the foot stayed, the spigot jumped to 100, and a blister started. So a press that should free the flow can lead to a burst. A second click there shut the spigot. A click on the toes did lift the foot.

3. **A foot that's pressed on a patch can land somewhere else, or lift the other foot.**
   - Input: step on 4 and set the spigot to 100, so that the hose bursts at 1. Shut the spigot, tape the split, and lift the foot. Then click the middle of the patch with Step.
   - Right answer: the foot lands on 1. README.md says that "a pin or a foot that's pressed anywhere on a blister, a split or a patch lands on that place". Its only exception is for a foot that's near the other foot.
   - What it did: the foot landed on 4, and left the patch bare, with pressure in it.
   - The usual patch shows it too. Step on 40, burst the hose at 37, shut the spigot and patch it. With Step, a click on the middle of the patch put the second foot on 35, which keeping five places apart may excuse. But a click 8 pixels nearer the foot, still on the patch and clear of the sandal, lifted the foot at 40.

### For the owner to decide

- **On a leaky hose, two things to try can't be earned, and nothing says why.** Poke 4, 8, 16, 20, 24, 28, 32 and 36, set the spigot to 100, and hold 58. Neither "Turn it up until it thrashes" nor "Catch it by the neck at full blast" is ticked, though the nozzle was whipping about at 6.5 meters a second. With one pinhole fewer, both are. Both want 340 mL a second from the nozzle, which neither the page nor README.md says. Should they count, or should the page say what's missing?

### What else was tried, with nothing found

- **The proved rules of blisters and splits, outside the browser.** 30 random games of 60 moves each had 213 blisters, 82 bursts by pressure and 26 patches. Each tick and press was checked for where a blister starts and grows, what splits and mends the hose, where water leaves, and that pressure never rises along it.
- **The hose at rest.** A tie on each even place from 4 to 56, at 15 and 100%, and 120 random mixes of ties, feet and drags. Once the hose was freed, no kink stayed.
- **Frame rates.** At 10, 24, 30, 75, 144 and 240 frames a second, the nozzle gave 370 mL a second at 60%.
- **A long run.** After 32 minutes of the garden's time with a split at full blast, the totals added up, and seven digits fitted at 320 wide.
- **Screens.** Each tool's hint fitted, with no sideways scrolling, at 14 sizes from 320 by 568 to 1366 by 650. Dark mode and forced colors were legible.
- **Input.** Digits with Shift, as on a French keyboard, on the number pad, and from the Fold slider as it goes away. A second finger on the slider or the wheel while the first holds the hose. Folds from 45 to 110°, each then turned up to 100%. Tape on a split that's under a foot.
- **The sound, by measuring its level.** It's louder at 100% than at 15, is silent when it's off or the spigot is shut, and follows Start over.

Nobody listened to the sound, and no real phone or other browser was tried.
