// The readings beside the patio: where the pressure is, where the water went, and what's been
// tried.
import icons { Icon }
import ./blister { rubber_strain }
import ./captions { kilopascals }
import ./dares { Dare }
import ./paint/rubber { pressure_hue, pressure_saturation }
import ./play
import ./plumbing { nozzle, section_count }
import ./section { Pascals, mains_pressure }

const bar_pitch = 5
const chart_height = 80

live water = play.scene.plumbing
live leaking = @water.sections.map(section => section.is_leaking())

pub view Pressure() {
  live pressures = @water.pressures

  <section>
    <h2>"Pressure along the hose"</h2>
    <svg
      class="chart"
      viewBox="0 -8 {bar_pitch * section_count} {chart_height + 10}"
      role="img"
      aria-label="The pressure in each section, from the spigot to the nozzle"
    >
      for place, pressure in @pressures key place { <Bar place={place} pressure={pressure}/> }
      <StrainLine/>
      for place in @water.splits() key place {
        <path class="split" d="M{middle_of(place)} {top_of(@pressures[place])} l-6 -8 h12 z"/>
      }
      if @water.blister is some(blister) {
        <ellipse
          class="blister"
          cx={middle_of(blister.place)}
          cy={top_of(@pressures[blister.place])}
          rx={4 + blister.percent() / 25}
          ry={4 + blister.percent() / 33}
        />
      }
    </svg>
    <p class="chart-ends">
      <span>"Spigot " <b>{kilopascals(@pressures[0])}</b></span>
      <span>"Nozzle " <b>{kilopascals(@pressures[nozzle])}</b></span>
    </p>
    <p class="summary" role="status">{captions.summary(play.scene)}</p>
  </section>
}

// Each bar has a stub below zero, so that an empty section still shows. A dot marks a leak.
view Bar(place: Int, pressure: Pascals) {
  live top = top_of(pressure)

  <rect
    x={bar_pitch * place}
    y={@top}
    width={bar_pitch - 1}
    height={chart_height + 2 - @top}
    rx="1"
    fill="hsl({pressure_hue(pressure)} {pressure_saturation(pressure)}% 44%)"
  />
  if @leaking[place] { <circle cx={middle_of(place)} cy={@top - 5} r="3"/> }
}

view StrainLine() {
  (right, height) = (bar_pitch * section_count, top_of(rubber_strain))

  <line x1="0" x2={right} y1={height} y2={height}/>
  <text x={right - 3} y={height + 13}>"Blisters at {kilopascals(rubber_strain)}"</text>
}

fn middle_of(place: Int) -> Int { bar_pitch * place + 2 }

fn top_of(pressure: Pascals) -> Int { chart_height - chart_height * pressure / mains_pressure }

pub view Ledger() {
  <section>
    <h2>"Where the water went, in mL"</h2>
    <dl class="ledger">
      <div><dt>"Entered"</dt><dd>{@water.entered.with_commas()}</dd></div>
      <div><dt>"= Nozzle"</dt><dd>{@water.left_by_nozzle.with_commas()}</dd></div>
      <div><dt>"+ Leaks"</dt><dd>{@water.left_by_leaks.with_commas()}</dd></div>
    </dl>
  </section>
}

pub view Checklist() {
  live done = play.progress.done

  <section>
    <h2>"Things to try " <small>"{@done.size} of {Dare.all.size}"</small></h2>
    <ul class="dares">
      for dare in Dare.all {
        <li class.done={@done.has(dare)}>
          <Icon name={if @done.has(dare) { icons.circle_check } else { icons.circle }}/>
          {dare.label}
          if @done.has(dare) { <span class="sr-only">", done"</span> }
        </li>
      }
    </ul>
  </section>
}
