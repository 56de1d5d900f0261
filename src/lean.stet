// Whether a trainee's errors lean heavy or light.
import fields
import ../share/measures { Percent }

// `neither` covers errors that are tiny, and ones that fall on both sides.
pub type Side = too_soon | heavy | light | neither

// `typical` is the median error, which one wild guess or slip of the thumb can't drag far.
pub data Lean { side: Side, typical: Percent, heavy_count: Size, light_count: Size }

pub Side is fields.Fields
pub Lean is fields.Fields

const fewest_errors = 5
const least_lean: Percent = 2

// Returns none if there are no errors to go by.
pub fn of(errors: [Percent]) -> Lean? {
  claim (result is none) == errors.is_empty()

  // Nobody is told that they lean one way unless at least 70% of their errors went that way.
  claim if result?.side == :heavy { errors.count(it => it > 0) * 10 >= errors.size * 7 }
  claim if result?.side == :light { errors.count(it => it < 0) * 10 >= errors.size * 7 }

  typical = try median(errors)
  (heavy_count, light_count) = (errors.count(it => it > 0), errors.count(it => it < 0))
  side: Side = if errors.size < fewest_errors {
    :too_soon
  } else if typical >= least_lean and is_most(heavy_count, errors.size) {
    :heavy
  } else if typical <= -least_lean and is_most(light_count, errors.size) {
    :light
  } else {
    :neither
  }

  Lean { side, typical, heavy_count, light_count }
}

fn is_most(count: Size, total: Size) -> Bool { count * 10 >= total * 7 }

fn median(errors: [Percent]) -> Percent? {
  if errors.is_empty() { return none }
  sorted = errors.sorted()
  (sorted[(sorted.size - 1) / 2] + sorted[sorted.size / 2]).div(2, :half_even)
}

expect of([]) is none and of([9, 9, 9, 9])?.side == :too_soon
expect of([6, -1, 4, 900, 3]) == Lean { side: :heavy, typical: 4, heavy_count: 4, light_count: 1 }

expect of([-2, -3, 0, -8, -9, -4])
  == Lean { side: :light, typical: -3.5, heavy_count: 0, light_count: 5 }

expect of([2, 2, 2, 2, 2, 2, 2, -9, -9, -9])?.side == :heavy
expect of([9, 9, 9, 9, 9, 9, -9, -9, -9, -9])?.side == :neither
expect of([1.9, 1.9, 1.9, 1.9, 1.9])?.side == :neither and of([-2, -2, -2, -2, -2])?.side == :light
