// How figures are put into words.
import ../../share/measures { Unit, Weight }

// As in "1,240 lb" or "71.5 kg".
pub fn weight(amount: Weight, unit: Unit) -> Text {
  (whole, tenths) = (amount.units / 10, amount.units % 10)
  fraction = if tenths == 0 { "" } else { ".{tenths}" }
  "{whole.with_commas()}{fraction} {unit.name}"
}

expect weight(1240, :lb) == "1,240 lb" and weight(71.5, :kg) == "71.5 kg"
