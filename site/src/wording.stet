// How figures are put into words.
import locale
import ../../share/measures { Percent, Unit, Weight }
import ../../src/history { Trial }
import ../../src/lean { Side }
import ../../src/progress { Standing }

pub fn weight(amount: Weight, unit: Unit) -> Text { "{from_tenths(amount.units)} {unit.name}" }

expect weight(1240, :lb) == "1,240 lb" and weight(71.5, :kg) == "71.5 kg"

pub fn weight_or(amount: Weight?, unit: Unit, otherwise: Str) -> Text {
  weight(amount else return otherwise, unit)
}

// This leaves out the sign.
pub fn percent(amount: Percent) -> Text { "{from_tenths(amount.units.abs())}%" }

pub fn signed_percent(amount: Percent) -> Text {
  if amount == 0 { return "0" }
  "{if amount > 0 { "+" } else { "−" }}{percent(amount)}"
}

pub fn error(amount: Percent) -> Text {
  if amount == 0 { return "Spot on" }
  "{percent(amount)} {if amount > 0 { "heavy" } else { "light" }}"
}

expect error(5) == "5% heavy" and error(-0.4) == "0.4% light"

pub table side(side: Side) -> Str {
  :too_soon => "Too soon to say"
  :heavy    => "Guesses heavy"
  :light    => "Guesses light"
  :neither  => "No clear lean"
}

// As in "6 of 9 close, 1 waiting". An estimate that's waiting for the scale isn't a miss yet.
pub fn score(standing: Standing) -> Text {
  waiting = standing.latest.count(it => it.mark is none)
  if waiting > 0 and waiting == standing.latest.size { return "{waiting} waiting for the scale" }
  marked = "{standing.close_count} of {standing.latest.size - waiting} close"
  if waiting == 0 { marked } else { "{marked}, {waiting} waiting" }
}

// As in "Lot 12, Mar 1: 4% heavy".
pub fn trial(shown: Trial) -> Text {
  outcome = if shown.mark is some(mark) { error(mark.error) } else { "Waiting for the scale" }
  "Lot {shown.number}, {locale.date(shown.day, :month_and_day)}: {outcome}"
}

// What to put in a field for a whole number, since it would show a saved 385 as 385.0.
pub fn whole(tenths: Int?) -> Text? {
  given = try tenths
  if given % 10 == 0 { "{given / 10}" } else { none }
}

fn from_tenths(tenths: Int) -> Text {
  whole = (tenths / 10).with_commas()
  if tenths % 10 == 0 { whole } else { "{whole}.{tenths % 10}" }
}
