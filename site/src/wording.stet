// How figures are put into words.
import ../../share/measures { Percent, Unit, Weight }

pub fn weight(amount: Weight, unit: Unit) -> Text { "{from_tenths(amount.units)} {unit.name}" }

expect weight(1240, :lb) == "1,240 lb" and weight(71.5, :kg) == "71.5 kg"

// This leaves out the sign.
pub fn percent(amount: Percent) -> Text { "{from_tenths(amount.units.abs())}%" }

pub fn error(amount: Percent) -> Text {
  if amount == 0 { return "Spot on" }
  "{percent(amount)} {if amount > 0 { "heavy" } else { "light" }}"
}

expect error(5) == "5% heavy" and error(-0.4) == "0.4% light"

fn from_tenths(tenths: Int) -> Text {
  whole = (tenths / 10).with_commas()
  if tenths % 10 == 0 { whole } else { "{whole}.{tenths % 10}" }
}
