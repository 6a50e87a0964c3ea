// The sky, the far mountains and the clouds. The nearer a thing is, the faster it sinks as the
// castle climbs.
import ../geometry/landscape { Light, Range, half_width, light_at, stars }

// `nearness` runs from 0 at the horizon to 1 at the cliffs beside the castle.
data Layer { range: Range, foot: F64, nearness: F64, has_snow: Bool }

const layers = [
  Layer { range: Range(3, 380), foot: 620.0, nearness: 0.26, has_snow: true },
  Layer { range: Range(8, 280), foot: 620.0, nearness: 0.5, has_snow: true },
  Layer { range: Range(5, 160), foot: 620.0, nearness: 0.76, has_snow: false },
]

const small_stars = stars(1, 360)
const large_stars = stars(2, 70)

// Each has its x, the altitude at which it's halfway up the window, and its size.
const clouds = [
  (-760, 900.0, 1.0), (330, 500.0, 0.7), (-290, 1650.0, 0.9), (280, 1500.0, 0.6),
  (720, 1250.0, 1.1), (-120, 300.0, 1.2), (360, 2250.0, 1.3), (-420, 2450.0, 0.7),
]

pub view Backdrop(altitude: F64) {
  live light = light_at(altitude)
  live view_box = "{-half_width} 0 {2 * half_width} 800"

  <svg aria-hidden="true" viewBox={@view_box} preserveAspectRatio="xMidYMid slice">
    <linearGradient id="sky" x2="0" y2="0.75">
      for i, color in [@light.zenith, @light.haze, @light.horizon] key i {
        <stop offset={F64(i) / 2.0} stop-color="rgb({color.x} {color.y} {color.z})"/>
      }
    </linearGradient>
    <rect x={-half_width} width={2 * half_width} height="800" fill="url(#sky)"/>
    <g class="stars" opacity={@light.stars}>
      <path d={small_stars} stroke-width="1.4"/>
      <path d={large_stars} stroke-width="2.8"/>
    </g>
    for i, layer in layers key i {
      <Mountains layer={layer} altitude={altitude} light={@light}/>
    }
  </svg>
  <svg class="clouds" aria-hidden="true" viewBox={@view_box} preserveAspectRatio="xMidYMid slice">
    for i, (x, height, size) in clouds key i {
      <path
        transform="translate({x} {400.0 + 0.3 * (altitude - height)}) scale({size})"
        opacity={0.5 - 0.36 * @light.stars}
        d="M-90 0 a17 17 0 0 1 12 -29 a30 30 0 0 1 46 -16 a40 40 0 0 1 76 6 a24 24 0 0 1 34 13 a14 14 0 0 1 10 26 Z"
      />
    }
  </svg>
}

view Mountains(layer: Layer, altitude: F64, light: Light) {
  rock = light.horizon.mix(light.haze, 0.55).mix(light.land, layer.nearness)

  <g class="range" transform="translate(0 {layer.foot + altitude * (0.05 + 0.2 * layer.nearness)})">
    <path d={layer.range.rock} fill="rgb({rock.x} {rock.y} {rock.z})"/>
    if layer.has_snow {
      <path d={layer.range.snow} fill="#fff" opacity={0.55 - 0.35 * light.stars}/>
    }
    <path d={layer.range.shadow} fill="#28286e" opacity="0.09"/>
  </g>
}
