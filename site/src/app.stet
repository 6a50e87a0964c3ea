import widgets/toasts
import widgets/tooltips
import ./state/castle
import ./state/commands
import ./state/double_click
import ./state/drag
import ./state/scene
import ./views/backdrop { Backdrop }
import ./views/card { Card }
import ./views/controls { Controls }
import ./views/help { Help }
import ./views/logbook { Logbook }
import ./views/picture { Picture }
import ./views/places { Cliffs }
import ./views/rigging_list { RiggingList }

const lamps_lit_above = 1650.0

// app.css puts the panel below the picture at this width.
const narrow = "(width < 62rem)"

view Page() {
  // The card is moved in the markup, and not by a style, so that Tab finds it where it's seen.
  var is_narrow = Window.matches_media(narrow)

  task follow_the_width {
    loop {
      await Window.wait_for(["resize"])
      @is_narrow = Window.matches_media(narrow)
    }
  }

  <div
    class="page"
    on.mount={double_click.listen()}
    on.keydown={_ = commands.press(event)}
    on.keydown.escape={drag.end()}
  >
    <main class.dusk={scene.altitude > lamps_lit_above}>
      <Backdrop altitude={scene.altitude}/>
      <Cliffs altitude={scene.altitude} visited={castle.visited}/>
      <header>
        <h1>"The Castle Mobile"</h1>
        <dl>
          <div><dt>"Load"</dt><dd>"{castle.load} stone"</dd></div>
          <div><dt>"Altitude"</dt><dd>"{castle.altitude.with_commas()} m"</dd></div>
        </dl>
      </header>
      <div class="air"><Picture/></div>
      <Controls/>
    </main>
    <aside>
      if @is_narrow { <Card part={castle.on_card}/> }
      <Logbook/>
      <RiggingList/>
      if not @is_narrow { <Card part={castle.on_card}/> }
    </aside>
    if commands.shows_help { <Help on.close={commands.show_help(false)}/> }
    <toasts.ToastList/>
    <tooltips.Tooltips/>
  </div>
}
