// A weight or a percentage as a form edits it. A form fills its field, quotes someone else's change
// and looks for a conflict by how the value prints, and a plain Decimal prints 3 as "3.0".
//
// Weight and Margin can't be given text of their own, since they would then be saved and sent as
// that text. Nothing saves a figure. A reply has one as text, such as "5", and a request may have
// either that or a number.
import ./measures { Margin, Percent, Weight }

// A number in tenths, which prints 3 as "3".
pub type Figure = Decimal(1)

// The same number as Stet prints it, and as Stet reads it in a person's own language.
pub type PlainNumber = Decimal(1)

pub Figure is Shown, FromText {
  is_number = true
  misfit = "must be a plain number such as 1.5, with at most 1 decimal place"

  fn text(self) -> Text {
    plain = "{PlainNumber.units(@units)}"
    plain.strip_suffix(".0") else plain
  }

  fn read(text: Str) -> Figure? { Figure.units(try PlainNumber.read(text)?.units) }
}

// These take their limits from measures.stet. A `where` can't name a message, so each has to
// repeat that, and a test checks that they agree.
pub type WeightFigure = Figure
  where Weight.of(tenth_of_a_unit * it.units) is not none, "Enter a weight from 1 to 99,999."

pub type MarginFigure = Figure
  where Margin.of(Percent.units(it.units)) is not none, "Enter a percentage from 0.5 to 25."

// Weight.of takes the Decimal beneath Weight, which has no name to build one with.
const tenth_of_a_unit = Weight(1.1) - Weight(1)

pub fn of_weight(weight: Weight) -> WeightFigure {
  claim result.units == weight.units

  WeightFigure.units(weight.units)
}

pub fn to_weight(figure: WeightFigure) -> Weight { Weight.units(figure.units) }

pub fn of_margin(margin: Margin) -> MarginFigure {
  claim result.units == margin.units

  MarginFigure.units(margin.units)
}

pub fn to_margin(figure: MarginFigure) -> Margin { Margin.units(figure.units) }
