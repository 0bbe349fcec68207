import ./controls
import ./stage { Stage }

view Page() {
  <main class="light">
    <header>
      <h1>"The Loose Garden Hose"</h1>
      <controls.Spigot/>
    </header>
    <Stage/>
    <controls.Toolbar/>
  </main>
}
