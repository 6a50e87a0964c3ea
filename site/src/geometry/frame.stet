// The part of the picture that's in view.
import vectors { vec2 }
import ./figures { arrange }
import ./plan { Part, Point, size_of }

const margin = 24.0

pub data Frame { left: F64, top: F64, right: F64, bottom: F64 }
pub Frame is vector

pub fn Frame.width(self) -> F64 { @right - @left }
pub fn Frame.height(self) -> F64 { @bottom - @top }

pub fn Frame.overlaps(self, other: Frame) -> Bool {
  @left < other.right and other.left < @right and @top < other.bottom and other.top < @bottom
}

pub fn Frame.holds(self, other: Frame) -> Bool {
  @left <= other.left and other.right <= @right and @top <= other.top and other.bottom <= @bottom
}

// The frame that holds the balloon and every part at rest.
pub fn Frame.around(parts: [Part]) -> Frame {
  var frame = Frame { left: -300.0, top: -272.0, right: 300.0, bottom: 400.0 }
  for figure in arrange(parts, (part, _) => part.rest) {
    frame.include(figure.down(1.0), size_of(figure.part.kind).0)
    for eye in figure.eyes() { frame.include(eye.at, 0.0) }
  }

  frame
}

fn Frame.include(edit self, point: Point, half_width: F64) {
  @left = min(@left, point.x - half_width - margin)
  @right = max(@right, point.x + half_width + margin)
  @top = min(@top, point.y - margin)
  @bottom = max(@bottom, point.y + margin)
}

// The frame is fitted in the middle of an element that's `size` pixels large.
pub fn Frame.units_per_pixel(self, size: Point) -> F64 {
  max(@width() / max(size.x, 1.0), @height() / max(size.y, 1.0))
}

pub fn Frame.point_at(self, pixel: Point, size: Point) -> Point {
  center = vec2(@left + @right, @top + @bottom) * 0.5
  center + (pixel - size * 0.5) * @units_per_pixel(size)
}
