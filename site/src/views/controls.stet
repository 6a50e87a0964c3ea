// The bar under the picture: how the castle floats, and the buttons.
import icons { Icon }
import widgets/menus
import ../rules/castles { Castle }
import ../state/castle
import ../state/chimes
import ../state/commands
import ../state/drag
import ../state/hand
import ../state/scene
import ../words { place_of, status_in_hand, status_of, status_of_slide }
import ./balloon { Sandbag }

pub view Controls() {
  live status = match drag.gesture {
    some(:carrying(held)) => status_in_hand(castle.current, castle.parts, held.id, hand.target)
    some(:sliding(slide)) => status_of_slide(castle.parts, slide.track.id)
    else => status_of(castle.parts, castle.trim, castle.mooring)
  }

  <footer>
    <p id="status" role="status"><strong>{@status.0}</strong>" "<span>{@status.1}</span></p>
    <Tools/>
    <div class="buttons">
      <button on.click={scene.gust()}><Icon name={icons.wind}/>"Blow"</button>
      <SandbagMenu/>
      <button class="primary" on.click={castle.balance()}>
        <Icon name={icons.scale}/>"Balance"
      </button>
    </div>
  </footer>
}

view SandbagMenu() {
  <menus.Menu>
    view label() { <Icon name={icons.plus}/>"Sandbag" }
    <div class="hint where">
      "It will hang: {place_of(castle.parts, castle.sandbag_hook).lower_ascii()}"
    </div>
    <div class="sandbags">
      for weight in 1..=9 {
        <menus.MenuItem aria-label="{weight} stone" on.click={castle.add_sandbag(weight)}>
          <svg aria-hidden="true" viewBox="-36 -4 72 76"><Sandbag weight={weight}/></svg>
        </menus.MenuItem>
      }
    </div>
  </menus.Menu>
}

view Tools() {
  <div class="tools">
    <Tool label="How it works" on.click={commands.show_help(true)}><Icon name={icons.info}/></Tool>
    <Tool label="Chimes" aria-pressed={chimes.is_on} on.click={chimes.toggle()}>
      <Icon name={if chimes.is_on { icons.volume_2 } else { icons.volume_x }}/>
    </Tool>
    <menus.Menu class="ghost icon" aria-label="Start over" data-tip="Start over">
      view label() { <Icon name={icons.castle}/> }
      for choice in Castle.all {
        <menus.MenuItem on.click={castle.start_over(choice)}>
          <span class="choice">
            <b>{choice.title}</b><small class="muted">{choice.summary}</small>
          </span>
        </menus.MenuItem>
      }
    </menus.Menu>
    <Tool label="Undo" disabled={not castle.history.can_undo()} on.click={castle.step_back()}>
      <Icon name={icons.undo_2}/>
    </Tool>
    <Tool label="Redo" disabled={not castle.history.can_redo()} on.click={castle.step_forward()}>
      <Icon name={icons.redo_2}/>
    </Tool>
  </div>
}

view Tool(label: Str, children: view(), ...button) {
  <button class="ghost icon" aria-label={label} data-tip={label} ...>children()</button>
}
