// The balloon and its ballast.
import ../geometry/plan { size_of }
import ../rules/branch { SandWeight }

// The outline of the envelope, narrowed to this half width.
fn gore(half: F64) -> Text {
  neck = half * 0.2
  "M{-neck} -52 C{-half * 0.45} -86 {-half} -104 {-half} -152 A{half} 82 0 0 1 {half} -152"
    + " C{half} -104 {half * 0.45} -86 {neck} -52 Z"
}

// Its hook is at the origin.
pub view Balloon() {
  <g class="inked">
    <path class="cord" d="M-18 -50 L0 -5 L18 -50 M-7 -50 L0 -5 L7 -50"/>
    for i, half in [92.0, 80.0, 62.0, 39.0, 13.0] key i {
      <path class={if i % 2 == 0 { "red" } else { "cream" }} d={gore(half)}/>
    }
    <path
      class="teal"
      d="M-92 -152 q92 22 184 0 l-2 15 q-8 15 -21 4 q-13 16 -28 3 q-20 18 -41 3 q-21 15 -41 -3 q-15 13 -28 -3 q-13 11 -21 -4 Z"
    />
    <path class="studs" d="M-82 -141 q82 17 165 0"/>
    <path
      class="shade"
      d="M0 -234 A92 82 0 0 1 92 -152 C92 -104 41 -86 18 -52 H6 C50 -110 96 -190 0 -234 Z"
    />
    <rect class="gold" x="-21" y="-55" width="42" height="8" rx="3"/>
    <circle class="gold" cy="-4" r="6"/>
  </g>
}

// Its knot is at the origin.
pub view Sandbag(weight: SandWeight) {
  (half, height) = size_of(:sandbag(weight))
  side = "M4 9 C{half} {height * 0.4} {half * 1.5} {height} 0 {height}"

  <g class="inked">
    <path class="sack" d="M-4 10 L-9 -1 q5 3 9 0 q4 3 9 0 L4 10 Z"/>
    <path class="sack" d="{side} C{-half * 1.5} {height} {-half} {height * 0.4} -4 9 Z"/>
    <path class="shade" d="{side} C{half * 0.9} {height * 0.9} {half * 0.6} {height * 0.4} 4 9 Z"/>
    <rect class="red" x="-6" y="7" width="12" height="4" rx="2"/>
  </g>
  <text class="stencil" y={height * 0.64}>"{weight}"</text>
}
