// The controls around the patio.
import ./play

pub view Spigot() {
  <label class="spigot">
    <span>"Spigot"</span>
    <b>
      if play.scene.spigot == 0 { "Shut" } else { "{play.scene.spigot}%" }
    </b>
    <input
      type="range"
      aria-label="Spigot"
      min="0"
      max="100"
      value={play.scene.spigot}
      on.input={play.set_spigot(value)}
    />
  </label>
}
