# Reviews

## 2027-01-09, at 4f203d0

Places count from 0 at the spigot to 60 at the nozzle. Each case starts from a new hose.

### Bugs

1. **A pin that's pressed on a strip of tape can split the patch beside it.**
   - Input: at 1280 by 800, step on 40 and set the spigot to 100. After 2 seconds, poke the blister at 37, which makes a pinhole. After 5 more, shut the spigot and at once poke the new blister at 36, which bursts. Tape 36 and 37. Then pick Poke, and click the middle of the gray tape on 37.
   - Right answer: 37 is an open pinhole, and the patch stays. README.md says that Poke "makes a pinhole, even through tape". It gives the patch only a press that's on the patch, and this one is on the tape, which is drawn on top.
   - What it did: the tape stayed whole, and the patch at 36 became a split, which Undo can't take back. So did a click 3 pixels further from the patch, past its end. Only a click near the tape's far edge went through the tape.

2. **On a phone, a label can hide Undo's ring altogether.**
   - Input: at 390 by 800, poke 28, tie a fold at 33, wait 2 seconds, and press Undo. At 320 by 640, poke 27 instead.
   - Right answer: a purple ring shows for a second. The ticket says that the place is marked "so that the player sees where", and README.md that each place that Undo changes has a ring.
   - What it did: the pinhole closed, but the kink's label covered the place and its ring. No frame had a pixel of the ring's purple. With the poke at 20, the ring shows.

### For the owner to decide

- **After a slip of the pin onto a patch or a big blister, Undo changes some other place** (README.md's question 1). Poke 20, burst the hose at 37, patch it, poke the patch, and press Undo. The split stays, and the pinhole at 20 closes. So the worst slip is the one that can't be taken back, and trying to costs an earlier press, with no word of why. Should Undo take it back, or stop there, or go on as it does?
- **On a phone held sideways, Undo's ring can be off the screen.** At 844 by 390, scrolling down to Undo takes the top third of the patio out of sight. Poke 21 and press Undo, and the place is above the top of the screen. README.md says that on a phone the patio is in sight, which holds only when it's upright.

### What else was tried, with nothing found

- **The proved rules, outside the browser.** 40 random games of 150 moves each used every tool, both sliders and Undo. Each tick was checked for the water's sum, blockages, where kinks form and the first pinhole, and each Undo against a separate list of presses. The hose stayed on the patio, in one piece. Left alone for ten minutes at 60, 80, 90 and 100%, it never kinked or burst.
- **The page, in Chromium, by mouse, touch and keys.** Undo with Caps Lock, with Russian and German key codes, and past the end of its list. Keys after its button grays out. Start over twice, straight after an Undo. Poking a small blister and undoing it, three times over. Letting go outside the patio, and with the other mouse button down. Two thumbs at once, and turning the phone under them.
- **The most pinholes.** With all 58 at full blast, it ran at 60 frames a second and the totals added up. Undoing them all left just the one at 12.

Nobody listened to the sound, and no other browser was tried.
