# The Loose Garden Hose

This is a toy for seeing where the pressure goes in a hose. Turn it up until it thrashes, and then kink it, step on it or thumb its leaks. Block it at full blast, and it blisters, bursts and needs patching. The hose swells and reddens where the pressure is high, and goes thin and gray where there's none. Its spray paints the patio, and can water four wilted pots or wake the cat.

It's a web page that draws on a 2D canvas, written in Stet. Stet's pages are experimental, and this one has been tried only in Chromium.

## Start it

Run this in the project's folder, and open the address that it prints.

    stet run --watch

Now burst the hose:

1. Press **Start over**, since even a dribble slowly shifts the hose. Within a few seconds, pick **Step**, and click the very middle of the patio.
2. After a second, slide the **Spigot** to 100. A second later the gauges read "Spigot 397 kPa" and "Nozzle 0 kPa", and the summary under them says:

   > A foot blocks the hose 3.3 m along. Nothing gets past it. Turn the spigot down or free the flow to relieve the blister.

3. Wait 8 more seconds. The blister bursts, and the summary's last sentence becomes "A split 3.0 m along is stealing the water."

## How to play

Open the spigot with the slider, or click its red wheel, or turn that counterclockwise. Then pick a tool and press the hose. The list beside the patio has things to try.

| Key | Tool | What it does |
|-|-|-|
| 1 | Hold | It drags the hose. Held by the neck, the hose points the way you carry it. If you miss, keep pressing, and you'll catch it when it comes by. A loop that you pull tight can kink. |
| 2 | Kink | It ties a fold, or unties one. The Fold slider sets the angle of them all. |
| 3 | Step | It puts a foot down, or lifts one. A third step moves the older foot. |
| 4 | Poke | It makes a pinhole, or bursts a blister, with a pin. |
| 5 | Thumb | It stops a pinhole, or makes the nozzle or a split fan out, for as long as you press. |
| 6 | Tape | It plugs a pinhole, or patches a split. If it won't stick, the page says why. |

**Undo**, Ctrl+Z or Command+Z takes back a poke or a piece of tape. **Start over** gives a new hose, and doesn't ask first. Nothing outlasts a reload, not even the things to try.

On a touch screen, each finger is a hand. With the focus on the patio, the arrow keys pick a place, and Space uses the tool there. If that takes hold, the arrows carry the hose, and Space lets go.

## The rules

The hose is made of 61 short pieces, called **places**, which count from 0 at the spigot to 60 at the nozzle. Place 0 and the last two are brass. Time moves in **ticks**, and 60 of them count as a second.

A **proved** rule holds whatever the player does. The proofs cover the simulation, and rely on Stet's experimental model of a page. The page's drawing, controls and clock are **only tested**, and so is "How to play", except where a rule below proves it. No rule is left to a check at run time. Indexes and arithmetic that the compiler can't prove safe are guarded, and it isn't proved that those guards never stop the page.

### Water

An **outlet** is the nozzle, a pinhole or a split. These are proved:

- **The water adds up.** What has left by the outlets equals the whole milliliters that entered, through every burst. The Nozzle and Leaks totals grow by just what came out, and a split counts under Leaks.
- **A full blockage stops the water.** Beyond a shut kink or a planted foot, there's no pressure and nothing is released.
- Water leaves only by an outlet, and only while the spigot is open. A thumb seals a pinhole, and a foot seals a pinhole or a split.
- An open outlet with 0.1 kPa or more behind it draws water. At a given pressure, a split with no foot on it draws just what the nozzle would, thumbed or not. All that they draw enters the hose, and each lets out its own share, to within a milliliter a tick.
- Pressure never rises from the spigot toward the nozzle, and is at most 4 kPa for each percent that the spigot is open.
- Each outlet squirts one drop for each milliliter, in a jet that has its position and pressure, and nothing else squirts. A pinhole makes a fountain, a split a gush and the nozzle a stream, and a thumb makes a fan of either of those two. A drop leaves the air only by splashing, once.
- Only a tick moves water or changes a kink, so no tool can.

These are only tested:

- The right pressure reaches each place. An open spigot gives some, and a blockage can give enough for a blister. A kink or a thumb raises the pressure behind it, so the leaks there leap higher.
- A pinhole or a split on a kink counts as behind it, and still sprays.
- A leak of under a milliliter a tick gets its turn, and isn't always rounded away.
- A drop starts at its jet, flies the way that points, comes down, and marks the spot. The marks dry within half a minute.

### Kinks and feet

These are proved:

- **A kink forms only where the bend beats the pressure inside.** An empty hose can bend 40°. Each whole 5 kPa at that place, as the tick begins, adds a degree, up to 120°. Wherever the bend is over that limit, a kink forms, and deepens until it's shut.
- A kink eases on each tick that the bend is more than 6° under the limit, so it always eases at 30° or less. Within those 6° it keeps its depth, or it would flutter. So a hose bent 115° can stay shut where the pressure holds 119°.
- A step on a blister, a split or a patch puts a foot there, even right beside the other foot or an end of the hose. A step on a foot's place lifts it.
- A foot presses harder on each tick until it's planted. The place under it never moves, and nor does the end that's on the spigot.

These are only tested:

- A kink takes a third of a second to shut or to clear, and turning up the spigot can blow one open.
- Away from such damage, feet keep five places apart and four from the ends, and so do ties.
- The hose thrashes, stays in one piece, and has its bends measured rightly. A split's gush swings from side to side, and shoves the hose the other way.

### Pinholes, blisters and splits

These are all proved, given the pressure at each place:

- Sound rubber is **strained** at 350 kPa or more, and a patch at 280 or more. Brass, pinholes, taped pinholes and splits never are.
- There's one **blister** at most. When there's none, one starts as soon as there's a strained place that's at least three places from every foot, tie and kink. It picks a patch before sound rubber, and then the furthest along. It stays there, and holds no water.
- A blister grows while its place is strained and has no foot on it. Otherwise it shrinks just as fast, until it's gone. So none starts or grows beyond a full blockage, or with the spigot under 70%.
- After 8 seconds' growth a blister bursts, and leaves a **split**. There may be several.
- The pin bursts a blister that's at least half grown, and reopens a patch as a split, blistered or not. It does nothing to a split or to brass. Anywhere else it makes a **pinhole**, even through tape or a smaller blister.
- Nothing but a full blister or the pin splits the hose.
- Tape plugs a pinhole. It turns a split into a **patch** just when there's less than 20 kPa there, so shutting the spigot lets any split be mended. Nothing else mends one.
- The pinhole that the hose came with is always there, open or under tape.

A blister can start far behind a foot or a kink that's still closing, since the pressure is highest near the spigot. A test shows that with the spigot already at 98%, a step on place 40 blisters place 6.

### Undo

These are proved:

- Undo takes back the latest press that made, taped or reopened a pinhole, and then the one before. It puts back the rubber, pinhole or tape that the press found, however long the water has run since. A pinhole that was made in a small blister closes to plain rubber.
- Nothing else counts. Undo passes over the other tools, the sliders, a press that changed nothing, and one that made a split or a patch. With no press left, as on a new hose, it does nothing.
- It changes just that one place, and doesn't turn back time. The totals, the spray, the wet marks, the pots, the cat, the spigot, the hands, feet and ties, and any blister, split or patch stay as they are.

It's only tested that Undo acts at once, that it leaves the tool and the things to try alone, and that its button is grayed out when there's nothing to take back.

### Where a press lands

This is only tested. A press takes the first of these steps that applies, and the table says which tools go to each thing.

1. **On or just beside the wheel,** it works the wheel, unless the thing that shows at that spot takes the tool there.
2. **On a thing** that takes the tool, it goes to that. Where several overlap, it goes to the one that's drawn on top, so Step goes to a blister that shows over a sandal. A blister's yellow glow isn't part of it.
3. **Just off a thing** that takes the tool from there, it still goes to that. A sandal comes before a blister, a split or a patch.
4. **Otherwise** it goes to the nearest place where the tool can be used, if one is within reach.

| Thing | By the wheel | On it | Just off it |
|-|-|-|-|
| Sandal | Step | Step | Step |
| Tie | Kink | Kink | Kink |
| Blister or patch | Step, Poke | Step, Poke | Step, Poke |
| Split | Step, Thumb, Tape | Step, Poke, Thumb, Tape | Step, Poke |
| Strip of tape | Poke | Poke | |
| Pinhole | | Poke, Thumb, Tape | |
| Nozzle | | Thumb | |

So a pin that's pressed on a pinhole or a split stops there, and can't burst a patch or a blister beneath.

### The page

These are only tested, as are the figures, the chart, the pots and the cat:

- The page runs 60 ticks a second by the clock. Slow motion stretches them, and a hidden tab stops them.
- Every hand lets go when the window loses the focus.
- A white ring shows the keyboard's place, and another the mouse's. Each place that Undo changes has a purple ring for a second, in slow motion too.
- A leak's label gives its leap, rounded down. A bend's gives how far it's shut, and the angle that the pressure holds, or for a kink that's already within that, the angle below which it eases. A blister's gives how near bursting it is, and a split's gives its pressure.
- A label moves aside so as not to cover the wheel, its own place, a bend, blister or split, or the ring of Undo or the keyboard. It's left out if there's no room.
- While the nozzle has too little water to thrash, the summary names any part-shut kink and any gushing split. It also says how to relieve a blister.
- "Turn it up until it thrashes" and "Catch it by the neck at full blast" both need 340 mL a second from the nozzle, so a very leaky hose earns neither until some leaks are plugged.
- A kink counts as blown open if it clears with the spigot further open than when it last stayed at its deepest, and its fold hasn't changed.
- A blister that the pin bursts counts for "Burst the hose", and a reopened patch doesn't.
- The patio and all the buttons fit on the screen together, at sizes from 320 by 568 and 568 by 320 up. On a phone the buttons are just under the tools, or if it's held sideways, they're all beside the patio.
- If the browser restarts its graphics, the picture comes back by itself, and the game loses nothing.

Tests read some of the canvas's pixels for the hose, everything on it, the wheel, the rings, the spray, the wet marks, the pots and the cat, and compare presses with those pixels where things overlap. The rest of the drawing was checked by eye.

The sound's button is tested, but not the sound, and nobody has listened to it. A blister pops as it bursts, even by the pin, and a reopened patch doesn't. It was checked by hand that the pop starts once for each burst, and only with the sound on.

## Where it departs from a real hose

- The hose stores no water, so a blockage stops the nozzle at once.
- The spigot sets the supply's pressure, up to 400 kPa, as a regulator would.
- While no hand is on the hose, the nozzle is nudged away from the edging. Its drops keep only part of its swing. Both keep most of the dance on the patio, so a hose that's held waters more of the lawn.
- A foot squeezes only the place that it stepped on, so a pinhole just behind that still sprays from under the sandal. The hose slides freely over itself, and under feet and the cat.

## The code

This checks the proofs and runs the tests. It needs `node` and `chromium` on the PATH, since test/graphics.js really restarts Chromium's graphics.

    stet prove --thorough && stet test --thorough --scripts

The code is all in site/src. Each .tests file is named for a module or a subject, and helpers.tests has what they share.

| Files | What's in them |
|-|-|
| section, flow, shares, plumbing, blister | The rules of the water and the rubber, and their claims |
| garden, tick_rules | The whole scene, and the claims that tie those rules to the hose, the player and the spray |
| hose, meddling, jets, spray, wetness, flowers, cat | The rest of the simulation, as plain values |
| tools, history | What each tool does, and which presses Undo can take back |
| things, outlines | What's on the hose, in what order and at what size, for both the drawing and the presses |
| presses | Where a press lands, and which tool goes to what |
| captions, layout, dares, camera, yard, geometry | What's said about the hose, and where things are |
| play, pointers, keyboard, hiss | The page's state, input and sound |
| app, stage, controls, gauges, paint/ | The views and the drawing |

The page uses Stet's look, icons and shortcuts. It leaves out extra/gestures, which merges fingers into one pan or zoom, since here each finger holds its own place. It leaves out tooltips, since the tool's hint is always shown, and toasts, since the list of things to try shows what's been done.
