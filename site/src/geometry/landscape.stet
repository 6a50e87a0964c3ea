// The colors of the sky and the outlines of the mountains. It's morning in the valley, and it gets
// later as the castle climbs.
import random
import vectors { Vec3, vec3 }

// Red, green and blue, each from 0 to 255.
pub type Color = Vec3<F64>

pub data Light { zenith: Color, haze: Color, horizon: Color, land: Color, stars: F64 = 0.0 }
Light is vector

const meters_between_lights = 1000.0

const lights = [
  Light {
    zenith: vec3(52.0, 126.0, 200.0),
    haze: vec3(146.0, 206.0, 238.0),
    horizon: vec3(214.0, 240.0, 240.0),
    land: vec3(62.0, 122.0, 118.0),
  },
  Light {
    zenith: vec3(58.0, 116.0, 190.0),
    haze: vec3(158.0, 204.0, 240.0),
    horizon: vec3(255.0, 234.0, 212.0),
    land: vec3(50.0, 104.0, 150.0),
  },
  Light {
    zenith: vec3(66.0, 66.0, 146.0),
    haze: vec3(190.0, 132.0, 186.0),
    horizon: vec3(255.0, 168.0, 132.0),
    land: vec3(78.0, 62.0, 120.0),
    stars: 0.15,
  },
  Light {
    zenith: vec3(14.0, 18.0, 56.0),
    haze: vec3(44.0, 42.0, 106.0),
    horizon: vec3(100.0, 76.0, 146.0),
    land: vec3(30.0, 28.0, 72.0),
    stars: 1.0,
  },
]

pub fn light_at(altitude: F64) -> Light {
  position = (altitude / meters_between_lights).clamp(0.0, F64(lights.size - 1))
  below = position.floor().to_int_clamped(0, lights.size - 2)
  lights[below] + (lights[below + 1] - lights[below]) * (position - F64(below))
}

// The landscape reaches this far to each side of the middle.
pub const half_width = 1400

// Three paths, which are drawn in this order.
pub data Range { rock: Text = "", snow: Text = "", shadow: Text = "" }

// A row of peaks up to `tallest` high, with their feet at y = 0.
pub fn Range.new(seed: u64, tallest: Int) -> Range {
  var rng = random.new(seed), x = -half_width
  var range = Range { rock: "M{-half_width} {tallest / 2 - 1} H{half_width} V900 H{-half_width} Z" }
  while x < half_width {
    range.add_peak(x, tallest / 2 + rng.below(tallest / 2))
    x += tallest * 3 / 5 + rng.below(tallest / 2)
  }

  range
}

// A peak is laid out in twentieths of its height, from its top.
fn Range.add_peak(edit self, x: Int, height: Int) {
  @rock += outline(x, height, [
    (4, 5), (6, 6), (11, 13), (40, 40), (-42, 40), (-12, 12), (-9, 11), (-4, 4),
  ])
  @snow += outline(x, height, [
    (4, 5), (6, 6), (3, 6), (2, 8), (0, 5), (-2, 7), (-3, 5), (-5, 6), (-4, 4),
  ])
  @shadow += outline(x, height, [
    (4, 5), (6, 6), (11, 13), (24, 25), (5, 20), (1, 13), (2, 9), (-1, 4),
  ])
}

fn outline(x: Int, height: Int, corners: [(Int, Int)]) -> Text {
  lines =
    corners.map(((across, down)) => "L{x + across * height / 20} {down * height / 20 - height}")
  "M{x} {-height} {lines.join(" ")} Z"
}

// A path of dots, scattered over the sky.
pub fn stars(seed: u64, count: Size) -> Text {
  var rng = random.new(seed), path = ""
  for _ in 0..count {
    path.add("M{rng.below(2 * half_width) - half_width} {rng.below(680)} h0")
  }

  path
}
