// How figures are put into words.
import locale
import ../../share/measures { Head, Percent, Unit, Weight }
import ../../src/history { Trial }
import ../../src/lean { Side }
import ../../src/standings { Standing }

pub fn weight(amount: Weight, unit: Unit) -> Text { "{from_tenths(amount.units)} {unit.name}" }

expect weight(1240, :lb) == "1,240 lb" and weight(71.5, :kg) == "71.5 kg"

// These two say what a pen's weight is of. A single animal's needs no such words.
pub fn per_head(figure: Str, head: Head) -> Text {
  if head == 1 { figure } else { "{figure} a head" }
}

pub fn in_all(figure: Str, head: Head) -> Text {
  if head == 1 { figure } else { "{figure} in all" }
}

pub fn estimate(amount: Weight?, head: Head, unit: Unit) -> Text {
  per_head(weight(amount else return "Sealed", unit), head)
}

pub fn total(reading: Weight, head: Head, unit: Unit) -> Text {
  in_all(weight(reading, unit), head)
}

// To the nearest tenth, with halves up.
pub fn average(reading: Weight, head: Head, unit: Unit) -> Text {
  "{from_tenths((reading.units + head / 2) / head)} {unit.name}"
}

expect average(100, 3, :kg) == "33.3 kg" and average(200, 3, :lb) == "66.7 lb"
expect average(169, 4, :kg) == "42.3 kg" and average(45, 1, :kg) == "45 kg"

// As in "Lambs, 12 head". A single animal isn't counted.
pub fn with_head(name: Str, head: Head) -> Text {
  if head == 1 { name } else { "{name}, {head} head" }
}

// This gives both counts, since a lot that's now a single animal shows none beside its name.
pub fn recount(first: Head, head: Head) -> Text { "Weighed as {first} head, now {head}" }

pub fn leftovers(open: Int, waiting: Int) -> Text {
  are_open = if open == 0 { "No lots are" } else { open.with_noun("lot is", "lots are") }
  are_waiting = if waiting == 0 { "none are" } else { waiting.with_noun("is", "are") }
  "{are_open} open and {are_waiting} waiting for the scale."
}

expect leftovers(1, 0) == "1 lot is open and none are waiting for the scale."
expect leftovers(0, 1_200) == "No lots are open and 1,200 are waiting for the scale."

// This leaves out the sign.
pub fn percent(amount: Percent) -> Text { "{from_tenths(amount.units.abs())}%" }

pub fn signed_percent(amount: Percent) -> Text {
  if amount == 0 { return "0" }
  "{if amount > 0 { "+" } else { "−" }}{percent(amount)}"
}

pub fn error(amount: Percent) -> Text {
  if amount == 0 { return "Spot on" }
  "{percent(amount)} {if amount > 0 { "heavy" } else { "light" }}"
}

expect error(5) == "5% heavy" and error(-0.4) == "0.4% light"

pub table side(side: Side) -> Str {
  :too_soon => "Too soon to say"
  :heavy    => "Guesses heavy"
  :light    => "Guesses light"
  :neither  => "No clear lean"
}

// As in "6 of 9 close, 1 waiting". An estimate that's waiting for the scale isn't a miss yet.
pub fn score(standing: Standing) -> Text {
  waiting = standing.latest.count(it => it.mark is none)
  if waiting > 0 and waiting == standing.latest.size { return "{waiting} waiting for the scale" }
  marked = "{standing.close_count} of {standing.latest.size - waiting} close"
  if waiting == 0 { marked } else { "{marked}, {waiting} waiting" }
}

// As in "Lot 12, Mar 1: 4% heavy".
pub fn trial(shown: Trial) -> Text {
  outcome = if shown.mark is some(mark) { error(mark.error) } else { "Waiting for the scale" }
  lot = with_head("Lot {shown.number}", shown.head)
  "{lot}, {locale.date(shown.day, :month_and_day)}: {outcome}"
}

fn from_tenths(tenths: Int) -> Text {
  whole = (tenths / 10).with_commas()
  if tenths % 10 == 0 { whole } else { "{whole}.{tenths % 10}" }
}
