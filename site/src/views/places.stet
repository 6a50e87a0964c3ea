// The two cliffs beside the castle, and the places on them. A place comes to life once the castle
// has moored there.
import ../geometry/landscape { light_at }
import ../rules/flight { Place }

// The ledges in the outlines below are drawn to this scale, at 330 units for each 600 m.
const units_per_meter = 0.55

// Each cliff is drawn as if it were on the left, and the east one is then mirrored.
data Cliff { places: List<Place>, rock: Text, snow: Text, shadow: Text, ledges: Text }

const west = Cliff {
  places: [:windmill, :eyrie, :moon],
  rock: "M-9 -890 L22 -936 L44 -930 L62 -990 H132 L116 -934 L126 -866 L88 -776 L94 -700 L52 -596"
    + " L60 -510 L34 -420 L44 -330 H178 L160 -292 L120 -258 L110 -190 L80 -130 L104 -30 L96 60"
    + " L170 190 L260 330 H-9 Z",
  snow: "M-9 -890 L22 -936 L44 -930 L62 -990 H132 L116 -934 L96 -952 L78 -900 L52 -908 L24 -880 Z",
  shadow: "M100 -990 H132 L116 -934 L126 -866 L88 -776 L94 -700 L52 -596 L40 -740 L84 -880 Z"
    + " M178 -330 L160 -292 L120 -258 L110 -190 L80 -130 L104 -30 L96 60 L36 -110 L78 -280 Z",
  ledges: "M44 -329 H176",
}

const east = Cliff {
  places: [:village, :monastery, :summit],
  rock: "M-9 -1200 L36 -1262 L54 -1256 L96 -1320 L128 -1250 L120 -1210 L146 -1130 L104 -1030"
    + " L92 -940 L44 -860 L48 -780 L24 -660 H186 L164 -620 L116 -584 L104 -510 L60 -440 L68 -340"
    + " L40 -240 L46 -130 L18 0 H190 L214 90 L290 190 L400 330 H-9 Z",
  snow: "M-9 -1200 L36 -1262 L54 -1256 L96 -1320 L128 -1250 L120 -1210 L134 -1168 L98 -1190"
    + " L76 -1140 L48 -1184 L20 -1150 Z",
  shadow: "M96 -1320 L54 -1256 L36 -1262 L-9 -1200 V-760 L20 -900 L66 -1040 L58 -1130 L92 -1230 Z"
    + " M-9 -690 L24 -660 L96 -640 L50 -540 L20 -420 L30 -300 L-9 -120 Z",
  ledges: "M26 -659 H184 M20 1 H188",
}

pub view Cliffs(altitude: F64, visited: [Place]) {
  <svg class="west" aria-hidden="true" viewBox="0 -400 240 800" preserveAspectRatio="xMinYMid">
    <CliffFace cliff={west} facing={1} altitude={altitude} visited={visited}/>
  </svg>
  <svg class="east" aria-hidden="true" viewBox="-240 -400 240 800" preserveAspectRatio="xMaxYMid">
    <CliffFace cliff={east} facing={-1} altitude={altitude} visited={visited}/>
  </svg>
}

view CliffFace(cliff: Cliff, facing: Int, altitude: F64, visited: [Place]) {
  live land = light_at(altitude).land

  <g transform="translate(0 {altitude * units_per_meter - 90.0})">
    <g transform="scale({facing} 1)">
      <path d={cliff.rock} fill="rgb({@land.x} {@land.y} {@land.z})"/>
      <path class="snow" d={cliff.snow}/>
      <path class="shade" d={cliff.shadow}/>
      <path class="turf" d={cliff.ledges}/>
      <path class="meadow" d="M-9 270 Q200 250 500 350 T1500 380 T2600 400 V3000 H-9 Z"/>
    </g>
    for place in cliff.places {
      <g
        class="place {place.name}"
        class.visited={visited.has(place)}
        transform="translate({facing * 98} {F64(-place.altitude) * units_per_meter})"
      >
        <Landmark place={place}/>
        <text y="22">"{place.altitude.with_commas()} m"</text>
      </g>
    }
  </g>
}

view Landmark(place: Place) {
  match place {
    :village => for (x, half, height) in [(-56, 15, 20), (14, 9, 52), (-18, 19, 28), (48, 17, 22)]
        key x {
      <House x={x} half={half} height={height}/>
    }
    :windmill => <Windmill/>
    :monastery => <Monastery/>
    :eyrie => <Eyrie/>
    :summit => <Summit/>
    :moon => <Moon/>
  }
}

view House(x: Int, half: Int, height: Int) {
  <path class="plaster" d="M{x - half} 0 v{-height} h{2 * half} V0 Z"/>
  <path
    class="tiles"
    d="M{x - half - 4} {-height} L{x} {-height - 18} L{x + half + 4} {-height} Z"
  />
  <path class="lamp" d="M{x - 4} {5 - height} h8 v8 h-8 Z"/>
}

view Windmill() {
  <path class="plaster" d="M-20 0 L-12 -58 H12 L20 0 Z"/>
  <path class="tiles" d="M-15 -57 q15 -32 30 0 Z"/>
  <path class="lamp" d="M-5 0 v-12 a5 5 0 0 1 10 0 V0 Z"/>
  <g transform="translate(0 -60)">
    <g class="sails">
      for angle in [35, 125, 215, 305] {
        <path
          class="sail"
          transform="rotate({angle})"
          d="M0 0 V-48 h12 v34 H0 m0 -11 h12 m-12 -11 h12"
        />
      }
    </g>
  </g>
}

view Monastery() {
  for (floor, half) in [(0, 46), (-32, 32), (-64, 17)] key floor {
    <g transform="translate(0 {floor})">
      <path class="plaster" d="M{-half} 0 v-22 H{half} V0 Z"/>
      <path
        class="tiles"
        d="M{-half - 14} -24 q16 0 24 -9 H{half - 10} q8 9 24 9 l-6 5 H{-half - 8} Z"
      />
      for x in [10 - half, 0, half - 10] { <path class="lamp" d="M{x - 2} -14 h5 v9 h-5 Z"/> }
    </g>
  }
  <path class="straw" d="M-4 -97 l4 -18 l4 18 Z"/>
}

view Eyrie() {
  <path
    class="timber"
    d="M-38 -84 q22 -20 40 2 q14 -28 42 -16 q-24 2 -36 24 l3 9 l-13 1 l1 -9 q-14 -16 -37 -11 Z"
  />
  for x in [-15, 0, 15] {
    <g class="surprise" transform="translate({x} -30)">
      <circle class="plaster" r="6.5"/>
      <path class="straw" d="M4 -3 l7 2 l-6 3 Z"/>
      <circle cx="1" cy="-2" r="1.2"/>
    </g>
    <ellipse class="plaster" cx={x} cy="-17" rx="7" ry="9"/>
  }
  <path class="timber" d="M-38 -17 l14 2 H24 l14 -3 l-8 7 l6 1 L22 1 H-22 L-35 -9 l5 -2 Z"/>
}

view Summit() {
  <path class="timber" d="M-1 4 V-56 h3 V4 Z"/>
  <path class="tiles surprise" d="M-1 -55 q-20 -6 -42 2 l10 9 l-9 12 q20 -7 41 -1 Z"/>
}

view Moon() {
  <g transform="translate(14 -64)">
    <circle class="halo" r="70"/>
    <circle class="plaster" r="54"/>
    for (x, y, radius) in [(-30, 18, 9), (10, -36, 7), (34, 22, 5)] key x {
      <circle class="shade" cx={x} cy={y} r={radius}/>
    }
    <path class="face" d="M-24 -8 q8 8 16 0 M14 -8 q8 8 16 0 M-8 18 q12 10 24 0"/>
    <g class="surprise">
      <circle cx="22" cy="-8" r="10" fill="#fff"/><circle cx="25" cy="-7" r="4.5"/>
    </g>
  </g>
}
