// What the charts share.
import ../../src/history { Trial }
import ../../src/marking { Mark }
import ./axis { Axis }
import ./wording

// One estimate. `x` and `y` are percentages of the plot, from its top left corner.
pub view Dot(trial: Trial, mark: Mark, scale: Axis, x: F64, y: F64) {
  label = wording.trial(trial)

  <span
    class="dot"
    class.close={mark.is_close}
    class.heavy={mark.error > 0}
    class.past-end={scale.is_past_end(mark.error)}
    role="img"
    aria-label={label}
    data-tip={label}
    style.left="{x}%"
    style.top="{y}%"
  ></span>
}

// `children` is any more keys that the chart needs.
pub view Legend(has_past_end: Bool, children: view()) {
  <figcaption class="legend">
    <span><i class="key-dot"></i>"Too light"</span>
    <span><i class="key-dot close"></i>"Close"</span>
    <span><i class="key-dot heavy"></i>"Too heavy"</span>
    <span><i class="key-band"></i>"Counts as close"</span>
    if has_past_end {
      <span><i class="key-dot key-past-end"></i>"Off the chart"</span>
    }
    children()
  </figcaption>
}
