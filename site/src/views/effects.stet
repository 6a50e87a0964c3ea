// Draws what passes in a moment.
import ../state/scene { Effect }
import ./balloon { Sandbag }
import ./pieces { xy }

pub view PassingEffect(effect: Effect) {
  live age = scene.motion.time - effect.start

  <g class="effect" transform="translate({xy(effect.at)})" pointer-events="none">
    match effect.what {
      :puff(strength) => if @age < 1.0 { <Puff strength={strength} age={@age}/> }
      :sandbag(weight) => <g transform="translate(0 {700.0 * @age * @age}) rotate({50.0 * @age})">
        <Sandbag weight={weight}/>
      </g>
    }
  </g>
}

view Puff(strength: F64, age: F64) {
  <path
    transform="scale({strength.sign()} 1) translate({130.0 * age.sqrt() - 70.0} 0) scale({0.6 + 0.4 * strength.abs()})"
    opacity={1.0 - age}
    fill="none"
    stroke="#fff"
    stroke-width="3"
    stroke-linecap="round"
    d="M-40 -12 H8 a10 10 0 1 0 -9 -14 M-52 0 H30 a9 9 0 1 0 -8 -13 M-32 12 H14 a8 8 0 1 1 -7 12"
  />
}
