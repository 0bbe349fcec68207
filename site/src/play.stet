// The state of the page, and all that can be done to it.
import ./garden { Garden }
import ./plumbing { ticks_per_second }
import ./section { Percent }

// A hidden tab gets no frames, so a long gap counts as a short one.
const longest_frame_seconds = 0.1

pub var scene = Garden()

// The part of a tick that the frames so far have left over.
var ticks_owed = 0.0

pub fn advance(seconds: F64) {
  @ticks_owed += min(seconds, longest_frame_seconds) * F64(ticks_per_second)

  // Rounding to the nearest tick keeps a screen that runs at the tick rate from stuttering.
  while @ticks_owed >= 0.5 {
    @scene.tick()
    @ticks_owed -= 1.0
  }
}

pub fn set_spigot(opening: Percent) { @scene.spigot = opening }
