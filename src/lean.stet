// Whether a trainee's errors lean heavy or light.
import fields
import ../share/measures { Percent }

// `neither` covers errors that are tiny, and ones that fall on both sides.
pub type Side = too_soon | heavy | light | neither

// `typical` is the median error, which one wild guess or slip of the thumb can't drag far.
pub data Lean { side: Side, typical: Percent, heavy_count: Size, light_count: Size }

pub Side is fields.Fields
pub Lean is fields.Fields

const fewest_errors = 5
const least_lean: Percent = 2

// Returns none if there are no errors to go by.
pub fn of(errors: [Percent]) -> Lean? {
  claim (result is none) == errors.is_empty()
  claim if result is some(lean) { lean.side == side_by_the_rule(errors) }
  claim if result is some(lean) {
    lean.heavy_count == errors.count(it => it > 0)
      and lean.light_count == errors.count(it => it < 0)
      and (lean.typical.units * 2 - twice_the_median(errors)).abs() <= 1
  }

  // Someone who is 2% over or under every time is told so.
  claim if errors.size >= 5 and errors.all(it => it >= 2) { result?.side == :heavy }
  claim if errors.size >= 5 and errors.all(it => it <= -2) { result?.side == :light }

  // A verdict never stands beside a typical error that's too small for it, or points the other way.
  claim if result is some(lean) and lean.side is :heavy { lean.typical >= 2 }
  claim if result is some(lean) and lean.side is :light { lean.typical <= -2 }

  // Nobody is told that they lean one way unless at least 70% of their errors went that way.
  claim if result?.side == :heavy { errors.count(it => it > 0) * 10 >= errors.size * 7 }
  claim if result?.side == :light { errors.count(it => it < 0) * 10 >= errors.size * 7 }

  typical = try median(errors)
  (heavy_count, light_count) = (errors.count(it => it > 0), errors.count(it => it < 0))
  side: Side = if errors.size < fewest_errors {
    :too_soon
  } else if typical >= least_lean and is_most(heavy_count, errors.size) {
    :heavy
  } else if typical <= -least_lean and is_most(light_count, errors.size) {
    :light
  } else {
    :neither
  }

  Lean { side, typical, heavy_count, light_count }
}

// The rule in NOTES.md: five errors or more, 70% of them on one side, and a median of 2% or more.
spec fn side_by_the_rule(errors: [Percent]) -> Side {
  if errors.size < 5 { return :too_soon }
  (heavy, light) = (errors.count(it => it > 0), errors.count(it => it < 0))
  if heavy * 100 >= errors.size * 70 and twice_the_median(errors) >= 40 { return :heavy }
  if light * 100 >= errors.size * 70 and twice_the_median(errors) <= -40 { return :light }
  :neither
}

// In tenths of a percent. Doubling keeps it exact when it falls between two errors.
spec fn twice_the_median(errors: [Percent]) -> Int {
  (in_order, middle) = (errors.sorted(), errors.size / 2)
  if errors.size == 0 { return 0 }
  if errors.size % 2 == 1 { return in_order[middle].units * 2 }
  in_order[middle - 1].units + in_order[middle].units
}

fn is_most(count: Size, total: Size) -> Bool { count * 10 >= total * 7 }

// Rounds toward zero, so that a median of 1.95% isn't taken for 2%.
fn median(errors: [Percent]) -> Percent? {
  if errors.is_empty() { return none }
  sorted = errors.sorted()
  (sorted[(sorted.size - 1) / 2] + sorted[sorted.size / 2]).div(2, :down)
}

expect of([]) is none and of([9, 9, 9, 9])?.side == :too_soon
expect of([6, -1, 4, 900, 3]) == Lean { side: :heavy, typical: 4, heavy_count: 4, light_count: 1 }

expect of([-2, -3, 0, -8, -9, -4])
  == Lean { side: :light, typical: -3.5, heavy_count: 0, light_count: 5 }

expect of([2, 2, 2, 2, 2, 2, 2, -9, -9, -9])?.side == :heavy
expect of([9, 9, 9, 9, 9, 9, -9, -9, -9, -9])?.side == :neither
expect of([1.9, 1.9, 1.9, 1.9, 1.9])?.side == :neither and of([-2, -2, -2, -2, -2])?.side == :light

// These medians are 1.95% and 2.05%.
expect of([1.9, 1.9, 1.9, 2, 2, 2])
  == Lean { side: :neither, typical: 1.9, heavy_count: 6, light_count: 0 }

expect of([-1.9, -1.9, -1.9, -2, -2, -2])?.side == :neither
expect of([2, 2, 2, 2.1, 2.1, 2.1])?.side == :heavy
