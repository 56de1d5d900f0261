// A trainee's errors on one kind, from the oldest on the left to the newest on the right. Dots
// above the middle were heavy, and dots below it were light.
import locale
import ../../share/measures { Margin }
import ../../share/standard { run_length }
import ../../src/history { Trial }
import ./axis
import ./chart_parts { Dot, Legend }
import ./wording

// Any more than this would run together on a phone. The table has them all.
pub const most_charted = 40

// `earning_lot_ids` are the lots of the trainee's sign-off, if they have one.
pub view TrendChart(trials: [Trial], margin: Margin, earning_lot_ids: [Text]) {
  live skipped = max(0, trials.size - most_charted)
  live shown = trials[@skipped..]
  live errors = @shown.filter_map(trial => trial.mark?.error)
  live scale = axis.fitting(@errors + [margin])

  // Each trial has a slot of this width.
  live slot = 100.0 / F64(max(run_length, @shown.size))

  <figure class="trend-chart">
    <div class="trend-ticks" aria-hidden="true">
      for i, tick in @scale.ticks() key i {
        <span style.top="{100.0 - @scale.place(tick)}%">{wording.signed_percent(tick)}</span>
      }
    </div>
    <div class="trend-plot" role="group" aria-label="Errors in order">
      band_start = @scale.place(-margin)
      <div class="band" style.top="{band_start}%" style.bottom="{band_start}%"></div>
      if @shown.find_where(trial => earning_lot_ids.has(trial.lot_id)) is some(first)
          and @shown.find_last_where(trial => earning_lot_ids.has(trial.lot_id)) is some(last) {
        <div
          class="earning-run"
          style.left="{F64(first) * @slot}%"
          style.width="{F64(last + 1 - first) * @slot}%"
        >
          <small>"Signed off"</small>
        </div>
      }
      <small class="heavy-end">"↑ Too heavy"</small>
      <small class="light-end">"↓ Too light"</small>
      for i, trial in @shown {
        mark = trial.mark else continue
        (x, y) = ((F64(i) + 0.5) * @slot, 100.0 - @scale.place(mark.error))
        <span
          class="stem"
          style.left="{x}%"
          style.top="{min(y, 50.0)}%"
          style.height="{(y - 50.0).abs()}%"
        ></span>
        <Dot trial={trial} mark={mark} scale={@scale} x={x} y={y}/>
      }
    </div>
    if @shown.first() is some(first) and @shown.last() is some(last) {
      <div class="trend-days">"From {locale.date(first.day)} to {locale.date(last.day)}"</div>
    }
    <Legend has_past_end={@errors.any(error => @scale.is_past_end(error))}/>
  </figure>
}
