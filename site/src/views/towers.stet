// The seven towers. Each is drawn with the knot of its string at the origin.
import ../geometry/plan { rock_depth, tower_size }
import ../rules/branch { Tower }

pub view TowerPicture(tower: Tower) {
  (half_width, height) = tower_size(tower)

  <g class="tower">
    match tower {
      :keep => <Keep/>
      :gatehouse => <Gatehouse/>
      :hall => <Hall/>
      :chapel => <Chapel/>
      :observatory => <Observatory/>
      :belfry => <Belfry/>
      :turret => <Turret/>
    }
    <g transform="translate(0 {height}) scale({half_width / 50.0} 1)">
      <path class="rock" d="M-48 3 l7 14 l13 3 l9 12 L0 {rock_depth} l17 -8 l8 -9 l15 -4 l8 -14 Z"/>
      <path class="shade" d="M24 3 l-6 17 L0 {rock_depth} l17 -8 l8 -9 l15 -4 l8 -14 Z"/>
      <path
        class="grass"
        d="M-47 -2 H47 q7 4 0 8 q-9 4 -17 0 q-8 3 -16 -1 H-14 q-8 4 -16 1 q-9 4 -17 0 q-7 -4 0 -8 Z"
      />
    </g>
  </g>
}

// A wall that's centered on `x`, and lit from the left.
view Wall(x: Int = 0, top: Int, bottom: Int, half: Int) {
  <path class="wall" d="M{x - half} {top} H{x + half} V{bottom} H{x - half} Z"/>
  <path class="shade" d="M{x + half / 2} {top} H{x + half} V{bottom} H{x + half / 2} Z"/>
  <path class="joints" d="M{x - half} {bottom - 9} h7 m-3 -5 h6 M{x + half} {top + 14} h-6"/>
}

view Spire(x: Int = 0, top: Int, height: Int, half: Int, color: Literal) {
  slope = "M{x} {top} q{half / 3} {height * 2 / 3} {half} {height}"

  <path class={color} d="{slope} h{-2 * half} Q{x - half / 3} {top + height * 2 / 3} {x} {top} Z"/>
  <path class="shade" d="{slope} H{x + half / 4} Z"/>
}

view Battlements(x: Int = 0, top: Int, merlons: Int) {
  half = 5 * merlons - 2

  <path
    class="wall"
    d="M{x - half} {top} {"h6 v5 h4 v-5 ".repeat(merlons - 1)} h6 v11 l-3 3 H{x - half + 3} l-3 -3 Z"
  />
}

view Arch(x: Int = 0, top: Int, half: Int = 3, height: Int = 12, color: Literal = "window") {
  <path
    class={color}
    d="M{x - half} {top + height} V{top + half} a{half} {half} 0 0 1 {2 * half} 0 V{top + height} Z"
  />
}

view Pennant(x: Int, top: Int) {
  <path class="gold" d="M{x} {top + 13} v-13 q7 0 15 4 q-8 1 -15 4"/>
}

view Keep() {
  <Wall top={32} bottom={70} half={15}/>
  <Spire top={0} height={34} half={21} color="red"/>
  <Arch top={41}/>
  <Wall top={70} bottom={114} half={30}/>
  <Battlements top={59} merlons={6}/>
  for x in [-36, 36] {
    <Pennant x={x} top={24}/>
    <Wall x={x} top={60} bottom={114} half={10}/>
    <Spire x={x} top={36} height={26} half={14} color="red"/>
    <Arch x={x} top={76} half={2}/>
    <Arch x={x / 2} top={79} height={10}/>
  }
  <Arch top={91} half={9} height={23} color="wood"/>
}

view Gatehouse() {
  <path class="bare" d="M-30 22 L0 0 L30 22"/>
  <Wall top={46} bottom={86} half={20}/>
  <Battlements top={36} merlons={4}/>
  <Arch top={56} half={12} height={30}/>
  <path class="bars" d="M-6 59 v19 M0 57 v21 M6 59 v19 M-11 66 h22 M-11 73 h22"/>
  for x in [-30, 30] {
    <Wall x={x} top={32} bottom={86} half={14}/>
    <Battlements x={x} top={20} merlons={4}/>
    <path class="red" d="M{x - 6} 42 h12 v24 l-6 -5 l-6 5 Z"/>
    <circle class="gold" cx={x} cy="50" r="2.5"/>
  }
}

view Hall() {
  <path class="rock" d="M22 12 h9 v16 h-9 Z"/>
  <path class="wall" d="M-5 11 h10 v12 h-10 Z"/>
  <Spire top={0} height={12} half={9} color="teal"/>
  <Wall top={46} bottom={80} half={43}/>
  <path class="teal" d="M-36 21 H36 L49 48 H-49 Z"/>
  <path class="shade" d="M20 21 H36 L49 48 H26 Z"/>
  <path class="joints" d="M-40 30 H40 M-44 39 H44"/>
  for x in [-31, -18, 18, 31] { <Arch x={x} top={54} height={15}/> }
  <Arch top={57} half={8} height={23} color="wood"/>
}

view Chapel() {
  <Wall top={36} bottom={64} half={8}/>
  <Spire top={0} height={38} half={12} color="blue"/>
  <Arch top={41} half={2} height={8}/>
  <path class="wall" d="M0 56 L28 80 V104 H-28 V80 Z"/>
  <path class="shade" d="M16 70 L28 80 V104 H16 Z"/>
  <path class="blue" d="M0 51 L34 79 l-4 5 L0 59 L-30 84 l-4 -5 Z"/>
  <circle class="red" cy="75" r="7"/>
  <path class="bars" d="M-6 75 h12 M0 69 v12 M-4 71 l8 8 M4 71 l-8 8"/>
  for x in [-17, 17] { <Arch x={x} top={85}/> }
  <Arch top={87} half={6} height={17} color="wood"/>
}

view Observatory() {
  <path class="bare" d="M0 0 v12"/>
  <path class="teal" d="M-26 38 a26 27 0 0 1 52 0 Z"/>
  <path class="window" d="M3 11 q10 10 9 27 h9 q0 -18 -11 -25 Z"/>
  <path class="gold" d="M12 26 L33 8 l6 8 L16 31 Z"/>
  <Wall top={42} bottom={96} half={22}/>
  <path class="gold" d="M-29 37 h58 v6 h-58 Z"/>
  <circle class="window" cy="58" r="6"/>
  <Arch top={76} half={7} height={20} color="wood"/>
}

view Belfry() {
  <Wall top={26} bottom={100} half={16}/>
  <Spire top={0} height={28} half={22} color="red"/>
  <Arch top={33} half={10} height={25} color="hollow"/>
  <path class="gold" d="M-8 52 q3 -2 3 -8 a5 5 0 0 1 10 0 q0 6 3 8 Z"/>
  <circle class="dial" cy="74" r="9"/>
  <path class="bare" d="M0 68 v6 l4 2"/>
}

view Turret() {
  <Wall top={44} bottom={76} half={12}/>
  <path class="wall" d="M-16 34 h32 v11 l-4 4 h-24 l-4 -4 Z"/>
  <Spire top={0} height={36} half={21} color="blue"/>
  <Arch top={54}/>
}
