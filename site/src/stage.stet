// The canvas, and the loop that runs once for each frame.
import browser
import ./camera { Camera }
import ./captions { Caption }
import ./keyboard
import ./outlines
import ./paint/picture { Picture, Rings }
import ./play
import ./pointers
import ./presses
import ./yard

// Denser screens cost much more to fill, and look no better in motion.
const max_pixel_ratio = 2.0

const invitation: Caption = Caption {
  text: "Turn me up!",
  kind: :alarm,
  spot: yard.spigot,
  radius: outlines.wheel_radius,
  height: 70.0,
}

live shown_captions = if play.has_turned_spigot {
  captions.captions(play.scene, refused: play.refused)
} else {
  [invitation] + captions.captions(play.scene, refused: play.refused)
}

// The place that a click would act on.
live mouse_place = if pointers.hover is some(spot) and not pointers.is_over_wheel {
  presses.place_near(play.tool, play.scene, spot)
} else {
  none
}

live rings = Rings { mouse: @mouse_place, keyboard: keyboard.cursor, undone: play.undone }

pub view Stage() {
  <canvas
    role="application"
    aria-label="The patio, with the hose"
    class.can-press={@mouse_place is not none or pointers.is_over_wheel}
    tabindex="0"
    aria-describedby="keys"
    on.keydown={keyboard.press_on_canvas(event)}
    on.blur={keyboard.leave()}
    on.pointerdown={
      keyboard.leave()
      pointers.press(event)
    }
    on.pointermove={pointers.move(event)}
    on.pointerup={pointers.lift(event)}
    on.pointercancel={pointers.cancel(event)}
    on.pointerleave={pointers.leave()}
    on.mount={await animate(element)}
  ></canvas>
}

fn animate(canvas: HTMLCanvasElement) {
  pen = canvas.get_context("2d") else return
  var picture = Picture(pen, camera_for(canvas), pixel_ratio())
  var last_frame = await Window.next_frame()
  loop {
    camera = camera_for(canvas)
    play.set_framing(camera)
    if not picture.is_usable(camera, pixel_ratio()) {
      picture = Picture(pen, camera, pixel_ratio())
    }

    picture.paint(play.scene, @rings, @shown_captions)

    now = await Window.next_frame()
    play.advance((now - last_frame) / 1000.0)
    last_frame = now
  }
}

fn camera_for(canvas: HTMLCanvasElement) -> Camera {
  Camera { width: F64(canvas.client_width), height: F64(canvas.client_height) }
}

fn pixel_ratio() -> F64 { min(window.device_pixel_ratio, max_pixel_ratio) }
