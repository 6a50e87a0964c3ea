import widgets/toasts
import ./state/castle
import ./state/scene
import ./views/backdrop { Backdrop }
import ./views/controls { Controls }
import ./views/picture { Picture }

view Page() {
  <div class="page">
    <main>
      <Backdrop altitude={scene.altitude}/>
      <header>
        <h1>"The Castle Mobile"</h1>
        <dl>
          <div><dt>"Load"</dt><dd>"{castle.load} stone"</dd></div>
          <div><dt>"Altitude"</dt><dd>"{castle.altitude.with_commas()} m"</dd></div>
        </dl>
      </header>
      <div class="air"><Picture/></div>
      <Controls/>
    </main>
    <toasts.ToastList/>
  </div>
}
