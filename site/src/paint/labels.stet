// Draws captions. They're measured in CSS pixels, so they're upright and legible on any screen.
import browser
import ../camera { Camera }
import ../captions { Caption, Tone }
import ../geometry { Point, point }
import ./pen { Pen, slab }
import ./water { lift }

const half_height = 11.0

data Label { center: Point, half_size: Point }

table color_of(tone: Tone) -> Str {
  :water => "#1672ad"
  :alarm => "#b52a17"
  :calm  => "#17573a"
}

// A caption that would cover an earlier one is left out.
pub fn paint_captions(pen: Pen, camera: Camera, captions: [Caption]) {
  pen.font = "600 13px system-ui, sans-serif"
  pen.text_align = :center
  pen.text_baseline = :middle
  var shown = List<Label>()
  for caption in captions {
    label = label_for(caption, pen.measure_text(caption.text).width, camera)
    if shown.any(other => other.overlaps(label)) { continue }
    shown.push(label)
    slab(
      pen,
      label.center - label.half_size,
      label.half_size * 2.0,
      half_height,
      color_of(caption.tone),
    )
    pen.fill_style = "white"
    pen.fill_text(caption.text, label.center.x, label.center.y + 0.5)
  }
}

fn label_for(caption: Caption, text_width: F64, camera: Camera) -> Label {
  half_size = point(text_width / 2.0 + 9.0, half_height)
  wanted = camera.to_screen(caption.spot + camera.up() * (lift * caption.height)) - point(0.0, 19.0)
  inset = half_size + point(4.0, 4.0)
  Label { center: wanted.max(inset).min(point(camera.width, camera.height) - inset), half_size }
}

fn Label.overlaps(self, other: Label) -> Bool {
  gap = (@center - other.center).abs() - @half_size - other.half_size
  gap.x < 0.0 and gap.y < 0.0
}
