import json { Json }

expect "{WeightFigure(1240)} {WeightFigure(71.5)} {MarginFigure(0.5)}" == "1240 71.5 0.5"

test "every weight and percentage has a figure, which reads back as it's printed" (
  weight: Weight,
  margin: Margin,
) {
  expect PlainNumber.read("{of_weight(weight)}")?.units == weight.units
  expect Percent.read("{of_margin(margin)}") == margin
}

test "no figure is past the limits of what's saved" (weight: WeightFigure, margin: MarginFigure) {
  expect to_weight(weight).units == weight.units and to_margin(margin).units == margin.units
}

fn refusal<T: Json + Owned>(number: Str) -> Text? {
  _ = json.decode<T>(number) catch e { return "{e}" }
  none
}

test "a figure is refused just when what's saved would be, and in the same words" {
  number = each("-1", "0", "0.4", "0.5", "0.9", "1", "25", "25.1", "99999", "99999.1")
  expect refusal<WeightFigure>(number) == refusal<Weight>(number)
  expect refusal<MarginFigure>(number) == refusal<Margin>(number)
}

test "a figure is sent as text, and read from text or a number" {
  expect json.encode(MarginFigure(5)) == `"5"`
  expect json.decode<MarginFigure>(each(`"5"`, "5", "5.0")) == 5
}
