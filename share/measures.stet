// The numbers that both the server and the page work with. A form shows the message that follows
// each `where`, and figures.stet repeats those for Weight and Margin.

pub table Unit | label: Str {
  kg           | "Kilograms"
  lb           | "Pounds"
}

// In the unit of its sale. The limit leaves room for a pen of cattle in pounds.
pub type Weight = Decimal(1) where 1 <= it <= 99_999, "Enter a weight from 1 to 99,999."

// How many animals a lot has. A lot with more than one is a pen.
pub type Head = Int where 1 <= it <= 500, "Enter a head count from 1 to 500."

// A weight in a form that compares across units. It's exact, since a pound is 0.45359237 kg.
pub fn micrograms(weight: Weight, unit: Unit) -> Int {
  weight.units * match unit {
    :kg => 100_000_000
    :lb => 45_359_237
  }
}

pub type Percent = Decimal(1)

// How far from the true weight an estimate may be, either way, and still count as close.
pub type Margin = Percent where 0.5 <= it <= 25, "Enter a percentage from 0.5 to 25."

pub const usual_margin: Margin = 5
