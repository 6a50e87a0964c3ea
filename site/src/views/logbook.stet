// The places to moor, from the highest down, with the change in load that would reach each.
import icons { Icon }
import ../rules/flight { Place, meters_per_stone }
import ../state/castle
import ../words { way_to }

pub view Logbook() {
  <section aria-label="Logbook">
    <h2>"Logbook " <small>"{castle.visited.size} of {Place.all.size} visited"</small></h2>
    <p class="hint">
      if castle.visited.size == Place.all.size {
        "From the village to the moon! Now hang the castle any way that you like."
      } else {
        "Float level at a place’s height to moor there. One stone is worth {meters_per_stone} m."
      }
    </p>
    <ol id="places">
      for place in Place.all.reversed() {
        <li class.here={place.altitude == castle.altitude}>
          if castle.visited.has(place) {
            <span class="stamp" role="img" aria-label="Visited {place.title}">
              <Icon name={icons.circle_check}/>
            </span>
          } else {
            <span class="muted"><Icon name={icons.circle_dashed}/></span>
          }
          <b>{place.name}</b>
          <span class="height">"{place.altitude.with_commas()} m"</span>
          <span class="way">{way_to(place, castle.load, castle.trim)}</span>
        </li>
      }
    </ol>
  </section>
}
