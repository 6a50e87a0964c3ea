// The card of the chosen piece, or else the top one: its sums, and buttons for all that the pointer
// can do to it.
import icons { Icon }
import widgets/menus
import ../geometry/plan { Part }
import ../rules/branch { Id }
import ../rules/lever { Lever }
import ../rules/notches { Way }
import ../state/castle
import ../state/commands
import ../state/scene
import ../words { name_of, place_of, state_of }

pub view Card(part: Part) {
  <section id="card" aria-label="Chosen piece" tabindex="-1">
    <h3>
      if castle.chosen is none { "At the top: " } {name_of(castle.parts, part.id)}
    </h3>
    if part.lever is some(lever) {
      <LeverSums lever={lever}/>
      <div class="actions">
        <SlideButton part={part} way={:left}>
          <Icon name={icons.chevron_left}/>"Slide left"
        </SlideButton>
        <SlideButton part={part} way={:right}>
          "Slide right"<Icon name={icons.chevron_right}/>
        </SlideButton>
      </div>
    } else {
      below = part.load - part.kind.weight()
      <p class="hint">
        "Weighs {part.kind.weight()} stone" if below > 0 { ", with {below} more below" } "."
      </p>
    }
    <div class="actions first">
      <menus.Select
        id="hook"
        aria-label="Hangs from"
        popup_label="Hooks"
        on.keydown={_ = commands.press(event)}
      >
        view label() { {place_of(castle.parts, part.hook)} }
        for i, hook in castle.current.hooks_for(part.id) key i {
          <menus.Option selected={hook == part.hook} on.click={castle.move(part.id, hook)}>
            {place_of(castle.parts, hook)}
          </menus.Option>
        }
      </menus.Select>
    </div>
    <div class="actions">
      <SwapMenu id={part.id}/>
      match castle.current.root.find(part.id) {
        :tower(id, _, _) => <button on.click={scene.blow_on(id)}>
          <Icon name={icons.wind}/>"Puff"
        </button>
        :arm(id, _, :bare, _) | :arm(id, _, _, :bare) => <button on.click={castle.remove_arm(id)}>
          "Remove"
        </button>
        else => {}
      }
    </div>
    // These have a row of their own, since three buttons don't fit across the card.
    if part.kind is :sandbag(_) {
      <div class="actions">
        <button on.click={castle.cut(part.id)}><Icon name={icons.scissors}/>"Cut"</button>
        <button on.click={castle.halve(part.id)}><Icon name={icons.divide}/>"Halve"</button>
      </div>
    }
  </section>
}

view SlideButton(part: Part, way: Way, children: view()) {
  live notch = part.next_notch(way)

  <button disabled={@notch is none} on.click={if @notch is some(to) { castle.slide(part.id, to) }}>
    children()
  </button>
}

view SwapMenu(id: Id) {
  live others = castle.current.swaps_for(id)

  <menus.Menu disabled={@others.is_empty()}>
    view label() { <Icon name={icons.arrow_left_right}/>"Swap with" }
    for other in @others {
      <menus.MenuItem on.click={castle.swap(id, other.id)}>
        {name_of(castle.parts, other.id)}" "
        <span class="place">{place_of(castle.parts, other.hook)}</span>
      </menus.MenuItem>
    }
  </menus.Menu>
}

// Sets out the law of the lever for one arm, with its lengths in their lowest terms.
view LeverSums(lever: Lever) {
  (left, right) = (lever.left_load, lever.right_load)
  unit = lever.pivot.left.gcd(lever.pivot.right)

  <p class="hint">"Carries {left} + {right} = {left + right} stone, and {state_of(lever)}."</p>
  <div class="sums" class.level={lever.is_level()}>
    <Pull side="left" load={left} length={lever.pivot.left / unit}/>
    <b>
      if lever.is_level() { "=" } else if lever.torque() > 0 { "<" } else { ">" }
    </b>
    <Pull side="right" load={right} length={lever.pivot.right / unit}/>
  </div>
}

view Pull(side: Str, load: Int, length: Int) {
  <div><b>"{load} × {length}"</b><small>"{side} load × length"</small></div>
}
