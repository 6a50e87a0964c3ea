// A box in the picture, such as a label's, the grip's or the frame.
import vectors { vec2 }
import ./plan { Point }

pub data Rect { left: F64, top: F64, right: F64, bottom: F64 }
pub Rect is vector

pub fn Rect.width(self) -> F64 { @right - @left }
pub fn Rect.height(self) -> F64 { @bottom - @top }

pub fn Rect.overlaps(self, other: Rect) -> Bool {
  @left < other.right and other.left < @right and @top < other.bottom and other.top < @bottom
}

pub fn Rect.holds(self, other: Rect) -> Bool {
  @left <= other.left and other.right <= @right and @top <= other.top and other.bottom <= @bottom
}

pub fn box_round(points: [Point]) -> Rect {
  var box = Rect { left: points[0].x, top: points[0].y, right: points[0].x, bottom: points[0].y }
  for point in points {
    box.left = min(box.left, point.x)
    box.top = min(box.top, point.y)
    box.right = max(box.right, point.x)
    box.bottom = max(box.bottom, point.y)
  }

  box
}

// These two fit the box in the middle of an element that's `size` pixels large.
pub fn Rect.units_per_pixel(self, size: Point) -> F64 {
  max(@width() / max(size.x, 1.0), @height() / max(size.y, 1.0))
}

pub fn Rect.point_at(self, pixel: Point, size: Point) -> Point {
  center = vec2(@left + @right, @top + @bottom) * 0.5
  center + (pixel - size * 0.5) * @units_per_pixel(size)
}
