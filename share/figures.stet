// A weight or a percentage as a form edits it. A form fills its field, quotes someone else's change
// and looks for a conflict by how the value prints, and a Decimal prints 3 as "3.0". These print it
// as "3". In a call they're still numbers, and they have the same limits as Weight and Margin.
import ./measures { Margin, Percent, Weight }

pub type WeightFigure = AmountFigure where 1 <= it <= 99_999, "Enter a weight from 1 to 99,999."
pub type MarginFigure = PercentFigure where 0.5 <= it <= 25, "Enter a percentage from 0.5 to 25."

pub type Amount = Decimal(1)
pub type AmountFigure = Amount where true
pub type PercentFigure = Percent where true

pub fn of_weight(weight: Weight) -> WeightFigure { WeightFigure.units(weight.units) }

pub fn to_weight(figure: WeightFigure) -> Weight { Weight.units(figure.units) }

const not_a_figure = "must be a plain number such as 1.5, with at most 1 decimal place"

pub AmountFigure is Shown, FromText {
  is_number = true
  misfit = not_a_figure

  fn text(self) -> Text { shortened("{Amount(self)}") }
  fn read(text: Str) -> AmountFigure? { try Amount.read(text) }
}

pub PercentFigure is Shown, FromText {
  is_number = true
  misfit = not_a_figure

  fn text(self) -> Text { shortened("{Percent(self)}") }
  fn read(text: Str) -> PercentFigure? { try Percent.read(text) }
}

fn shortened(number: Str) -> Text { number.strip_suffix(".0") else number }

expect "{WeightFigure(1240)} {WeightFigure(71.5)} {MarginFigure(0.5)}" == "1240 71.5 0.5"

test "every weight and percentage has a figure, which reads back as it's printed" (
  weight: Weight,
  margin: Margin,
) {
  expect Amount.read("{of_weight(weight)}")?.units == weight.units
  expect Percent.read("{MarginFigure(margin)}") == margin
}

test "no figure is past the limits of what's saved" (weight: WeightFigure, margin: MarginFigure) {
  expect to_weight(weight).units == weight.units and Margin.of(margin) is not none
}
