// How one estimate is marked against the scale.
import fields
import ../share/measures { Head, Margin, Percent, Weight }

// `reading` is the lot's total. `error` is a percentage of the true weight per head, and is
// positive if the estimate was heavy.
pub data Mark { reading: Weight, error: Percent, is_close: Bool }

pub Mark is fields.Fields

// The sums are in tenths of a unit and tenths of a percent, so that they're exact. For the same
// reason, they multiply the estimate by the head count, and don't divide the reading.
pub fn mark(estimate: Weight, reading: Weight, head: Head, margin: Margin) -> Mark {
  claim result.reading == reading
  claim result.is_close
    == (reading.units * (1000 - margin.units)
      <= estimate.units * head * 1000
      <= reading.units * (1000 + margin.units))

  // The error that's shown is right to a tenth of a percent.
  claim (
    (result.error.units * reading.units) - (estimate.units * head - reading.units) * 1000
  ).abs() < reading.units

  // Nobody is told that they were heavy when they were light, or the other way round.
  claim if result.error > 0 { estimate.units * head > reading.units }
  claim if result.error < 0 { estimate.units * head < reading.units }

  // Nobody is shown a miss whose error looks close enough, or the other way round.
  claim result.is_close == (result.error.units.abs() <= margin.units)

  excess = estimate.units * head - reading.units
  gap = excess.abs() * 1000
  is_close = gap <= margin.units * reading.units
  nearest = (gap + reading.units / 2) / reading.units

  // A miss by 5.04% is shown as 5.1% if the margin is 5%.
  size = if is_close { nearest } else { max(nearest, margin.units + 1) }
  Mark { reading, error: Percent.units(if excess < 0 { -size } else { size }), is_close }
}

expect mark(105, 100, 1, 5) == Mark { reading: 100, error: 5, is_close: true }
expect mark(95, 100, 1, 5) == Mark { reading: 100, error: -5, is_close: true }
expect mark(94.9, 100, 1, 5) == Mark { reading: 100, error: -5.1, is_close: false }
expect mark(1050.4, 1000, 1, 5) == Mark { reading: 1000, error: 5.1, is_close: false }
expect mark(620, 600, 1, 5).error == 3.3 and mark(640, 600, 1, 5).error == 6.7

// The percentage is of the true weight, and not of the estimate.
expect mark(100, 95, 1, 5).is_close == false and mark(100, 105.2, 1, 5).is_close
expect mark(99_999, 1, 1, 25).error == 9_999_800

// A third of 100 shows as 33.3, from which 35 would be a miss.
expect mark(35, 100, 3, 5) == Mark { reading: 100, error: 5, is_close: true }
expect mark(99_999, 500, 500, 25).error == 9_999_800
