// The bar under the picture: how the castle floats, and the buttons.
import icons { Icon }
import ../state/castle
import ../state/hand
import ../state/scene
import ../words { status_in_hand, status_of }

pub view Controls() {
  live status = if scene.held is some(held) {
    status_in_hand(castle.parts, held.id, hand.target)
  } else {
    status_of(castle.trim, castle.mooring)
  }

  <footer>
    <p id="status" role="status"><strong>{@status.0}</strong>" "<span>{@status.1}</span></p>
    <div class="buttons">
      <button on.click={scene.gust()}><Icon name={icons.wind}/>"Blow"</button>
      <button class="primary" on.click={castle.balance()}>
        <Icon name={icons.scale}/>"Balance"
      </button>
    </div>
  </footer>
}
