import ./controls
import ./gauges
import ./keyboard
import ./stage { Stage }

view Page() {
  <main class="light" on.keydown={keyboard.press_anywhere(event)}>
    <header>
      <h1>"The Loose Garden Hose"</h1>
      <controls.Spigot/>
    </header>
    <Stage/>
    <controls.Toolbar/>
    <aside>
      <gauges.Pressure/>
      <gauges.Ledger/>
      <gauges.Checklist/>
      <controls.KeyHelp/>
    </aside>
    <controls.Options/>
  </main>
}
