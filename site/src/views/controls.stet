// The bar under the picture: how the castle floats, and the buttons.
import icons { Icon }
import widgets/menus
import ../state/castle
import ../state/hand
import ../state/scene
import ../words { place_of, status_in_hand, status_of }
import ./balloon { Sandbag }

pub view Controls() {
  live status = if scene.held is some(held) {
    status_in_hand(castle.parts, held.id, hand.target)
  } else {
    status_of(castle.trim, castle.mooring)
  }

  <footer>
    <p id="status" role="status"><strong>{@status.0}</strong>" "<span>{@status.1}</span></p>
    <div class="buttons">
      <button on.click={scene.gust()}><Icon name={icons.wind}/>"Blow"</button>
      <SandbagMenu/>
      <button class="primary" on.click={castle.balance()}>
        <Icon name={icons.scale}/>"Balance"
      </button>
    </div>
  </footer>
}

view SandbagMenu() {
  <menus.Menu>
    view label() { <Icon name={icons.plus}/>"Sandbag" }
    <div class="hint where">
      "It will hang: {place_of(castle.parts, castle.sandbag_hook).lower_ascii()}"
    </div>
    <div class="sandbags">
      for weight in 1..=9 {
        <menus.MenuItem aria-label="{weight} stone" on.click={castle.add_sandbag(weight)}>
          <svg aria-hidden="true" viewBox="-36 -4 72 76"><Sandbag weight={weight}/></svg>
        </menus.MenuItem>
      }
    </div>
  </menus.Menu>
}
