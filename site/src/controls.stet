// The controls around the patio.
import icons { Icon }
import ./captions
import ./hiss
import ./meddling { sharpest_fold }
import ./play
import ./tools { Tool }

pub view Spigot() {
  <label class="spigot">
    <span>"Spigot"</span>
    <b>
      if play.scene.spigot == 0 { "Shut" } else { "{play.scene.spigot}%" }
    </b>
    <input
      type="range"
      aria-label="Spigot"
      min="0"
      max="100"
      value={play.scene.spigot}
      on.input={play.set_spigot(value)}
    />
  </label>
}

pub view Toolbar() {
  <div class="toolbar">
    <div class="tools" role="group" aria-label="Tools">
      for tool in Tool.all {
        <button
          aria-keyshortcuts={tool.shortcut()}
          aria-pressed={play.tool == tool}
          on.click={play.choose(tool)}
        >
          <ToolIcon tool={tool}/>
          {tool.label}
        </button>
      }
    </div>
    <div class="hint">
      <p aria-live="polite" class.refusal={play.refused is not none}>
        if play.refused is some(place) {
          {captions.why_tape_fails(play.scene.plumbing.pressures[place])}
          " Turn the spigot down, or kink or step behind the split."
        } else {
          {play.tool.hint}
        }
      </p>
      if play.tool == :kink { <Fold/> }
    </div>
  </div>
}

view Fold() {
  <label class="fold">
    <span>"Fold " <b>"{play.scene.meddling.fold}°"</b></span>
    <input
      type="range"
      aria-label="Fold"
      min="20"
      max={sharpest_fold}
      value={play.scene.meddling.fold}
      on.input={play.set_fold(value)}
    />
  </label>
}

view ToolIcon(tool: Tool) {
  match tool {
    :hold => <Icon name={icons.hand}/>
    :kink => <Icon name={icons.activity}/>
    :step => <Icon name={icons.footprints}/>
    :poke => <Icon name={icons.pin}/>
    :thumb => <Icon name={icons.thumbs_up}/>
    :tape => <Icon name={icons.bandage}/>
  }
}

pub view Options() {
  <div class="options">
    <button aria-pressed={play.is_slow} on.click={play.toggle_slow_motion()}>
      <Icon name={icons.snail}/>
      "Slow motion"
    </button>
    <button aria-pressed={hiss.is_on} on.click={hiss.toggle()}>
      <Icon name={if hiss.is_on { icons.volume_2 } else { icons.volume_x }}/>
      "Sound"
    </button>
    <button
      aria-keyshortcuts="Control+Z Meta+Z"
      disabled={not play.can_undo}
      on.click={play.undo()}
    >
      <Icon name={icons.undo_2}/>
      "Undo"
    </button>
    <button on.click={play.start_over()}><Icon name={icons.rotate_ccw}/>"Start over"</button>
  </div>
}

pub view KeyHelp() {
  <p id="keys">
    "Keys 1 to 6 pick a tool. On the patio, the arrows move it and Space uses it. Ctrl+Z or ⌘Z is Undo."
  </p>
}
