# The Loose Garden Hose

Turn up a garden hose until it thrashes, then kink it, step on it or thumb its leaks, and see where the pressure goes. The hose swells and reddens where the pressure is high, and goes thin and gray where there's none. The spray paints the patio, and the sun dries it within half a minute. There are four wilted pots, and a cat.

It's a web page that draws on a 2D canvas, written in Stet. Stet's pages are experimental, and this one has been tried only in Chromium.

    stet run --watch    # serves the page, and prints its address
    stet prove --thorough && stet test --thorough --scripts

## How to play

Open the spigot with the slider, or click or turn its red wheel. Then pick a tool and press the hose.

| Key | Tool | What it does |
|-|-|-|
| 1 | Hold | Drags the hose. Held by the neck, it points the way you carry it. If you miss, keep pressing, and you'll catch it when it comes by. A loop that you pull tight can kink. |
| 2 | Kink | Ties a fold, or unties one. The Fold slider sets the angle of them all. |
| 3 | Step | Puts a foot down, or lifts it. A third step moves the older foot. |
| 4 | Poke | Makes a pinhole, even through tape. |
| 5 | Thumb | Stops a leak, or narrows the nozzle to a fan, for as long as you press. |
| 6 | Tape | Plugs a pinhole. |

On a touch screen, each finger is a hand. With the focus on the patio, the arrow keys pick a place, and Space uses the tool there. If that takes hold, the arrows carry the hose, and Space lets go.

## The rules

These are **proved**, for any spigot setting and any handling of the hose:

- **The water adds up.** What has left by the nozzle and the leaks equals the whole milliliters that entered, after every tick. The two totals grow by just what the outlets released.
- **A kink forms only where the bend beats the pressure inside.** On each tick, a kink deepens just where the bend is over the limit for that place's pressure, until it's shut. The limit is 40°, and one more for each whole 5 kPa that was there as the tick began, so it's 120° at most.
- **A kink opens again only when the bend is more than 6° under the limit.** Within those 6° it keeps its depth, so a hose bent 115° can stay shut where the pressure holds 119°. Below them it eases on each tick, whether the bend fell or the pressure rose. So it always eases at 30° or less.
- **A full blockage stops the water.** Beyond a shut kink or a planted foot, there's no pressure and nothing is released.
- No water comes through sound rubber, tape or a thumbed pinhole, or while the spigot is shut.
- Pressure never rises from the spigot toward the nozzle.

These are **only tested**:

- That water does flow, how much, and how it's shared between the outlets.
- That a kink or a thumb raises the pressure behind it, so that the leaks there leap higher.
- How the hose moves, and the bends, feet and thumbs that are passed from there to the rules.
- That each milliliter released flies as one drop and lands once, and that the marks dry.
- The controls, the figures, the chart, the captions' words, the pots and the cat.

Page tests read some of the canvas's pixels, for the hose, the hands, the spray, the wet marks, the pots and the cat. The rest of the drawing was checked by eye. The sound's button is tested, but nobody has listened to it.

## Where it departs from a real hose

- The hose stores no water, so a blockage stops the nozzle at once.
- The spigot sets the supply's pressure, up to 400 kPa, as a regulator would. That's why turning it up can blow a kink open.
- A loose nozzle is nudged away from the edging, and its drops keep only part of its swing, so that most of the dance lands on the patio.
- A foot squeezes only the place that it stepped on. The hose slides freely over itself, and under feet and the cat.

## The code

It's all in site/src.

| Files | What's in them |
|-|-|
| section, flow, shares, plumbing | The water's rules, and their claims |
| hose, meddling, tools, spray, wetness, flowers, cat, garden | The simulation, as plain values |
| captions, dares, camera, yard, geometry | What's said about it, and where things are |
| play, pointers, keyboard, hiss | The page's state, input and sound |
| app, stage, controls, gauges, paint/ | The views and the drawing |

The page uses Stet's look, icons and shortcuts. It leaves out extra/gestures, which merges fingers into one pan or zoom, since here each finger holds its own place. It leaves out tooltips, since the tool's hint is always shown, and toasts, since the list of things to try shows what's been done.
