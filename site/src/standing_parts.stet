// The pieces that show where a trainee stands on a kind.
import icons { Icon }
import locale
import ../../share/standard { pass_mark, run_length }
import ../../src/history { Trial }
import ../../src/standings { Slip, Standing }
import ./wording

// A box for each of the latest ten estimates, with the oldest first.
pub view Pips(latest: [Trial]) {
  <ol class="pips" aria-label="The latest estimates, oldest first">
    for trial in latest { <Pip trial={trial}/> }
    for slot in latest.size..run_length key slot { <li aria-hidden="true"></li> }
  </ol>
}

view Pip(trial: Trial) {
  if trial.mark is some(mark) {
    <li class={if mark.is_close { "close" } else { "missed" }} data-tip={wording.trial(trial)}>
      <Icon name={if mark.is_close { icons.check } else { icons.x }}/>
      <span class="sr-only">
        if mark.is_close { "Close" } else { "Missed" }
      </span>
    </li>
  } else {
    <li class="waiting" data-tip={wording.trial(trial)}>
      <Icon name={icons.hourglass}/>
      <span class="sr-only">"Waiting"</span>
    </li>
  }
}

pub view SignOffBadge(standing: Standing) {
  if standing.sign_off is some(sign_off) {
    <span class="sign-off badge success">
      <Icon name={icons.award}/>
      "Signed off {locale.date(sign_off.day)} at {wording.percent(sign_off.margin)}"
    </span>
  }
}

// The score, and what it would take from here.
pub view Score(standing: Standing) {
  <p class="score">
    if standing.latest.is_empty() {
      "No estimates yet."
    } else {
      <strong>"{wording.score(standing)}. "</strong>
      {outlook(standing)}
    }
  </p>
}

table blamed_on(slip: Slip) -> Str {
  :form             => "Form has slipped since the sign-off."
  :tighter_standard => "That's below today's tighter standard."
}

const still_up = "Still up to the standard."

fn outlook(standing: Standing) -> Text {
  // Nobody is called up to the standard without a sign-off, and eight of their latest ten close.
  claim if result == still_up { standing.sign_off is not none and standing.close_count >= 8 }

  if standing.slip is some(blamed) { return blamed_on(blamed) }

  if standing.sign_off is not none {
    if standing.close_count >= pass_mark { return still_up }
    return "It's too soon to say whether form has held."
  }

  if standing.close_count >= pass_mark and standing.latest.size < run_length {
    return "{run_length - standing.latest.size} more to make up the ten."
  }

  match standing.to_go {
    0 => "The sign-off is only waiting for the scale."
    1 => "One more close estimate will do it."
    else => "{standing.to_go} more close in a row will do it."
  }
}
