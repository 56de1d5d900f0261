// A trainee's latest errors, with a row for each kind. Dots to the left were light, and dots to the
// right were heavy.
import ../../src/standings { Standing }
import ./axis { Axis }
import ./chart_parts { Dot, Legend }
import ./wording

pub view LeanChart(standings: [Standing]) {
  live errors = standings.flat_map(it => it.latest.filter_map(trial => trial.mark?.error))
  live scale = axis.fitting(@errors + standings.map(it => it.margin))

  <figure class="lean-chart">
    <div class="lean-row" aria-hidden="true">
      <div class="lean-ends"><span>"← Too light"</span><span>"Too heavy →"</span></div>
    </div>
    for standing in standings { <LeanRow standing={standing} scale={@scale}/> }
    <div class="lean-row" aria-hidden="true">
      <div class="lean-ticks">
        for i, tick in @scale.ticks() key i {
          <span style.left="{@scale.place(tick)}%">{wording.signed_percent(tick)}</span>
        }
      </div>
    </div>
    <Legend has_past_end={@errors.any(error => @scale.is_past_end(error))}>
      <span><i class="key-typical"></i>"Typical error"</span>
    </Legend>
  </figure>
}

view LeanRow(standing: Standing, scale: Axis) {
  band_start = scale.place(-standing.margin)

  <div class="lean-row">
    <strong class="lean-kind">{standing.kind}</strong>
    <div class="lean-track" role="group" aria-label="Latest errors for {standing.kind}">
      <div class="band" style.left="{band_start}%" style.right="{band_start}%"></div>
      if standing.lean is some(lean) {
        <div class="typical" style.left="{scale.place(lean.typical)}%"></div>
      }

      // Each dot is a little lower than the last, so that equal errors don't hide each other.
      for i, trial in standing.latest {
        mark = trial.mark else continue
        <Dot
          trial={trial}
          mark={mark}
          scale={scale}
          x={scale.place(mark.error)}
          y={F64(16 + i * 15 / 2)}
        />
      }
    </div>
    <p class="lean-verdict">
      if standing.lean is some(lean) {
        <strong>{wording.side(lean.side)}</strong>
        <small>"Typically {wording.error(lean.typical).lower_ascii()}"</small>
        <small>"{lean.heavy_count} heavy, {lean.light_count} light"</small>
      }
    </p>
  </div>
}
