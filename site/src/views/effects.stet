// Draws what passes in a moment.
import ../state/scene { Effect }
import ./balloon { Sandbag }
import ./pieces { xy }

pub view PassingEffect(effect: Effect) {
  live age = scene.motion.time - effect.start

  <g class="effect" transform="translate({xy(effect.at)})" pointer-events="none">
    match effect.what {
      :sandbag(weight) => <g transform="translate(0 {700.0 * @age * @age}) rotate({50.0 * @age})">
        <Sandbag weight={weight}/>
      </g>
    }
  </g>
}
