import ./controls
import ./gauges
import ./stage { Stage }

view Page() {
  <main class="light">
    <header>
      <h1>"The Loose Garden Hose"</h1>
      <controls.Spigot/>
    </header>
    <Stage/>
    <controls.Toolbar/>
    <aside>
      <gauges.Pressure/>
      <gauges.Ledger/>
    </aside>
  </main>
}
