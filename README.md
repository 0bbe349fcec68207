# The Loose Garden Hose

Turn up a garden hose until it thrashes, then kink it, step on it or thumb its leaks, and see where the pressure goes. Block it at full blast, and it blisters, bursts and needs patching. The hose swells and reddens where the pressure is high, and goes thin and gray where there's none. The spray paints the patio, and the sun dries it within half a minute. There are four wilted pots, and a cat.

It's a web page that draws on a 2D canvas, written in Stet. Stet's pages are experimental, and this one has been tried only in Chromium.

    stet run --watch    # serves the page, and prints its address
    stet prove --thorough && stet test --thorough --scripts

## How to play

Open the spigot with the slider, or click its red wheel, or turn that counterclockwise. Then pick a tool and press the hose.

| Key | Tool | What it does |
|-|-|-|
| 1 | Hold | Drags the hose. Held by the neck, it points the way you carry it. If you miss, keep pressing, and you'll catch it when it comes by. A loop that you pull tight can kink. |
| 2 | Kink | Ties a fold, or unties one. The Fold slider sets the angle of them all. |
| 3 | Step | Puts a foot down, or lifts it. A third step moves the older foot. A foot seals a pinhole or a split that it's on. |
| 4 | Poke | Makes a pinhole, even through tape, but not in the brass at either end. Bursts a blister that's at least half grown, and turns a smaller one into a pinhole. Reopens a patch as a split, blistered or not, and does nothing to a split. |
| 5 | Thumb | Stops a leak, or narrows the nozzle or a split to a fan, for as long as you press. |
| 6 | Tape | Plugs a pinhole. Turns a split into a patch, but only below 20 kPa there, and otherwise says why it won't stick. |

"Turn it up until it thrashes" and "Catch it by the neck at full blast" both need 340 mL a second from the nozzle, so a very leaky hose earns neither until some leaks are plugged.

A kink counts as blown open if it clears with the spigot further open than when it last stayed at its deepest, and its fold hasn't changed.

A leak's label gives its leap, rounded down. A bend's label gives how far it's shut, and the angle that the pressure holds, or for a kink that's already within that, the angle below which it eases. A blister's gives how near bursting it is, and a split's gives its pressure. A label moves aside so as not to cover the wheel, its own place, a bend, blister or split, or the ring of Undo or the keyboard, and is left out if there's no room.

On a touch screen, each finger is a hand. With the focus on the patio, the arrow keys pick a place, and Space uses the tool there. If that takes hold, the arrows carry the hose, and Space lets go. A ring marks the keyboard's place, and another the mouse's.

If the browser restarts its graphics, the picture comes back by itself, and the game loses nothing.

Nothing outlasts a reload, not even the list of things to try. Start over gives a new hose, and doesn't ask first.

## Where a press lands

- A press on a sandal, tie, blister, split, patch or strip of tape, with a tool that acts on it, goes to it. Step acts on a sandal, Kink on a tie, Poke and Step on a blister or a patch, Poke on tape, and Step, Thumb and Tape on a split.
- Where several such overlap, it goes to the one that's drawn on top at that spot. So Step goes to a blister that shows over a sandal, and lifts the foot anywhere else on that. A blister's yellow glow isn't part of it.
- A pin that's pressed on a pinhole or a split does nothing, even if there's a patch or a blister beneath. Thumb and Tape go to a pinhole that shows over a split.
- On or just beside the wheel, a press uses the tool only where one of those six things shows, and the tool acts on it. Hold, and any other press there, works the wheel. That includes a press on a pinhole, and the pin on a split.
- Elsewhere, a press that just misses a sandal, tie, blister, split or patch still goes to it, unless it's on one of the others. Any other press goes to the nearest place where the tool can be used.

## Undo

- **Undo**, Ctrl+Z or Command+Z takes back the latest poke or piece of tape at once, and then the one before, and so on. A pinhole closes and leaves no mark. Tape comes off its pinhole, or is whole again if the pin went through it.
- A press that changed nothing doesn't count, and nor do the other tools or the sliders.
- Undo never takes back a burst, a reopened patch or a patch. It passes over them, to the press before.
- It changes one place on the hose, and doesn't turn back time. The totals, the spray, the wet marks, the pots, the cat and the things to try stay as they are. A pinhole that was made in a small blister closes to plain rubber.
- It never closes the pinhole that the hose came with.
- With nothing to take back, as on a new hose or after Start over, the button is grayed out and the keys do nothing.
- Each place that it changes has a purple ring for a second, in slow motion too. No label hides the ring or its place.
- On a phone the buttons are just under the tools, so that the patio is in sight. If it's held sideways, they're all beside the patio.

## Blisters and splits

- Sound rubber is **strained** at 350 kPa or more, and a patch at 280 or more. Brass, pinholes, taped pinholes and splits never are.
- There's one **blister** at most. When there's none, one starts at a strained place that's at least three places from every foot, tie and kink: a patch before sound rubber, and then the furthest along. It stays there, and holds no water.
- It starts as soon as any place is strained, even far behind a foot or a kink that's still closing. With the spigot already at 98, a step on 40 blisters place 6.
- It grows while its place is strained and has no foot on it, and bursts after 8 seconds' growth. Otherwise it shrinks just as fast, until it's gone.
- A burst leaves a **split**, and there may be several. A split passes as much as the open nozzle would, or under a thumb as much as the thumbed nozzle, and counts under Leaks. Its gush swings from side to side, and shoves the hose the other way.
- The hose splits only where a blister has grown full under strain, or where the pin bursts a blister or reopens a patch. A split is mended only by tape, below 20 kPa.
- Beyond a full blockage, no split gushes and no blister starts or grows.
- To reach a blister, a split or a patch, a foot may stand right beside the other foot or an end of the hose. Otherwise feet keep five places apart, and four from the ends.
- While the nozzle has too little water to thrash, the summary names any part-shut kink and any gushing split. It also says how to relieve a blister.
- A blister that the pin bursts pops, and counts for "Burst the hose". A reopened patch does neither.

## The rules

The garden moves in small steps, called ticks, and 60 of them count as a second. These rules are **proved** for every tick, whatever the player does with the spigot and the hose. Between ticks, no tool can move water or change a kink.

- **The water adds up.** What has left by the nozzle, the pinholes and the splits equals the whole milliliters that entered, through every burst. The Nozzle and Leaks totals grow by just what came out.
- **A kink forms only where the bend beats the pressure inside.** An empty hose can bend 40°. Each whole 5 kPa at that place, as the tick begins, adds a degree, up to 120°. Wherever the bend is over that limit, a kink forms, and deepens until it's shut.
- **A kink opens again only when the bend is more than 6° under the limit.** Within those 6° it keeps its depth, so a hose bent 115° can stay shut where the pressure holds 119°. Without that margin it would flutter. Below the margin it eases on each tick, whether the bend fell or the pressure rose. So it always eases at 30° or less.
- **A full blockage stops the water.** Beyond a shut kink or a planted foot, there's no pressure and nothing is released. A pinhole or a split on the kink itself counts as behind it, and still sprays, but that part isn't proved.
- **A blister starts, grows and shrinks as "Blisters and splits" says,** given the pressure at each place. None starts or grows beyond a full blockage, or with the spigot under 70%.
- **The hose splits only where a blister has had 8 seconds' growth, or where the pin bursts a half-grown blister or reopens a patch,** and there it always does.
- **A split is mended only by tape, below 20 kPa.** There the tape always sticks, so shutting the spigot lets any split be mended.
- **Undo takes back the latest press that made, taped or reopened a pinhole,** and then the one before. It puts back the rubber, pinhole or tape that the press found, however long the water has run since. No other press counts, not even one that made or patched a split. With none left, as on a new hose, Undo does nothing.
- **Undo changes just that one place.** The totals, the spray, the wet marks, the pots, the cat, the spigot, the hands, feet and ties, and any blister, split or patch stay as they are.
- **The pinhole that the hose came with is always there,** open or under tape.
- At a given pressure, a split draws just what the nozzle would, thumbed or not, unless a foot is on it.
- No water comes through sound rubber, a blister, tape, a patch, a pinhole under a thumb, or a pinhole or a split under a foot, or while the spigot is shut.
- Pressure never rises from the spigot toward the nozzle, and is at most 4 kPa for each percent that the spigot is open.
- An outlet is the nozzle, a pinhole or a split. An open one with 0.1 kPa or more behind it draws water. All that they draw enters the hose, in whole milliliters, and each lets out its own share, to within a milliliter a tick.
- **The spray is the water that was released.** Each outlet squirts one drop for each milliliter, in a jet that has that outlet's position and pressure, and nothing else squirts. A pinhole makes a fountain, a split a gush and the nozzle a stream, and a thumb makes a fan of either of those two. A drop leaves the air only by splashing, once.
- A step on a blister, a split or a patch puts a foot on that place, wherever it is, and a step on a foot's place lifts it.
- The end of the hose that's on the spigot never moves, and nor does a place that a foot has stepped on. A foot presses harder on each tick until it's planted.

The proofs cover the simulation, and not the page's drawing, controls or clock. They also rely on Stet's model of a page, which is experimental. These are **only tested**:

- That the page runs 60 ticks a second, and so that a blister's 8 seconds are 8 by the clock. Slow motion stretches them, and a hidden tab stops them.
- How much pressure reaches each place, and so how much water flows. That includes that an open spigot gives any pressure at all, and that a blockage gives enough for a blister.
- That a leak of under a milliliter a tick gets its turn, and isn't always rounded away.
- That a kink or a thumb raises the pressure behind it, so that the leaks there leap higher, and that turning up the spigot can blow a kink open.
- How the hose moves and writhes, that it stays in one piece, and that its bends are measured rightly. Also how fast a kink shuts and clears, which is a third of a second.
- That a drop starts where its jet is, which way it flies, and that it does come down. Also that it marks the spot where it lands, and that the marks dry.
- That a press, a finger or a key uses the right tool on the right place. Presses are compared with the canvas's own pixels, in scenes where things overlap.
- That Hold, Kink and Thumb really put a hand, a tie or a thumb on the hose, and Step a foot anywhere but on a blister, a split or a patch. Also that every hand lets go when the window loses the focus.
- That Undo's button and keys work, that it's grayed out when it should be, and its ring. Also that it leaves the tool and the things to try alone.
- That labels keep off the rings, and that the patio and all the buttons fit on the screen together, at sizes from 320 by 568 and 568 by 320 up.
- That the picture comes back after the browser's graphics restart. test/graphics.js restarts Chromium's, and needs `node` and `chromium` on the PATH.
- The figures, the chart, the captions' words and where they go, the things to try, the pots and the cat.

No rule is left to a check at run time. Indexes and arithmetic that the compiler can't prove safe are guarded, and it isn't proved that those guards never stop the page.

Page tests read some of the canvas's pixels, for the hose, the hands, a foot, a tie, the pinholes, the tape, a blister, a split, a patch, the wheel, the cursor, Undo's ring, the spray, the wet marks, the pots and the cat. The rest of the drawing was checked by eye. The sound's button is tested, but not the sound. The pop was checked by hand to start once for each burst, and only with the sound on. Nobody has listened to any of it.

## Where it departs from a real hose

- The hose stores no water, so a blockage stops the nozzle at once.
- The spigot sets the supply's pressure, up to 400 kPa, as a regulator would. That's why turning it up can blow a kink open.
- While no hand is on the hose, the nozzle is nudged away from the edging. Its drops keep only part of its swing. Both are so that most of the dance lands on the patio. A hose that's held anywhere isn't nudged, so more of its water lands on the lawn.
- A foot squeezes only the place that it stepped on, so a pinhole just behind that still sprays from under the sandal. The hose slides freely over itself, and under feet and the cat.

## The code

It's all in site/src.

| Files | What's in them |
|-|-|
| section, flow, shares, plumbing, blister | The rules of the water and the rubber, and their claims |
| garden | The whole scene. The claims on its tick tie those rules to the hose, the player and the spray |
| history | Which presses Undo can take back |
| hose, meddling, tools, spray, wetness, flowers, cat | The rest of the simulation, as plain values |
| things | What's on the hose, in the order that it's drawn and pressed |
| captions, layout, dares, camera, yard, geometry | What's said about it, and where things are |
| play, pointers, keyboard, hiss | The page's state, input and sound |
| app, stage, controls, gauges, paint/ | The views and the drawing |

The page uses Stet's look, icons and shortcuts. It leaves out extra/gestures, which merges fingers into one pan or zoom, since here each finger holds its own place. It leaves out tooltips, since the tool's hint is always shown, and toasts, since the list of things to try shows what's been done.
