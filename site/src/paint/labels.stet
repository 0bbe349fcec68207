// Draws captions. They're measured in CSS pixels, so they're upright and legible on any screen.
import browser
import ../camera { Camera }
import ../captions { Caption, Kind }
import ../geometry { Circle, Point, point }
import ../layout { Label }
import ./pen { Pen, slab }

const padding: Point = point(9.0, 3.0)

table color_of(kind: Kind) -> Str {
  :leak  => "#1672ad"
  :alarm => "#b52a17"
  :calm  => "#17573a"
}

pub fn paint_captions(pen: Pen, camera: Camera, captions: [Caption], rings: [Circle]) {
  // On a phone, the larger type would cover most of the hose.
  (font_size, line_height) = if camera.scale() < 0.5 { (11, 13.0) } else { (13, 16.0) }
  pen.font = "600 {font_size}px system-ui, sans-serif"
  pen.text_align = :center
  pen.text_baseline = :middle
  labels =
    layout.labels_for(captions, camera, text => size_of(pen, text, line_height), rings: rings)
  for label in labels { paint_label(pen, label, line_height) }
}

fn size_of(pen: Pen, text: Str, line_height: F64) -> Point {
  var size = point(0.0, 0.0)
  for line in text.lines() {
    size = point(max(size.x, pen.measure_text(line).width), size.y + line_height)
  }

  size + padding * 2.0
}

fn paint_label(pen: Pen, label: Label, line_height: F64) {
  corner = label.area.center - label.area.half_size
  slab(pen, corner, label.area.half_size * 2.0, 11.0, color_of(label.caption.kind))
  pen.fill_style = "white"
  for row, line in label.caption.text.lines() {
    middle = corner.y + padding.y + line_height * (F64(row) + 0.5)
    pen.fill_text(line, label.area.center.x, middle + 0.5)
  }
}
