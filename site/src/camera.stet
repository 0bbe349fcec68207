// Fits the yard into a canvas of any size. On a tall one, it's turned so the spigot is at the top.
import math { pi }
import ./geometry { Point, point, toward }
import ./yard

const yard_center: Point = point(yard.width / 2.0, yard.height / 2.0)

// How far up the screen a thing is drawn, for each unit of its height.
pub const lift = 0.5

// The canvas's size, in CSS pixels.
pub data Camera { width: F64, height: F64 }

pub fn Camera.angle(self) -> F64 {
  if @height > @width { pi / 2.0 } else { 0.0 }
}

pub fn Camera.scale(self) -> F64 {
  min(max(@width, @height) / yard.width, min(@width, @height) / yard.height)
}

pub fn Camera.to_screen(self, spot: Point) -> Point {
  (spot - yard_center).rotate(toward(@angle())) * @scale() + @center()
}

pub fn Camera.to_yard(self, pixel: Point) -> Point {
  @to_yard_direction(pixel - @center()) / @scale() + yard_center
}

pub fn Camera.to_yard_direction(self, on_screen: Point) -> Point {
  on_screen.rotate(toward(-@angle()))
}

// The direction in the yard that's toward the top of the screen.
pub fn Camera.up(self) -> Point { @to_yard_direction(point(0.0, -1.0)) }

fn Camera.center(self) -> Point { point(@width / 2.0, @height / 2.0) }
