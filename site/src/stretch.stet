// Which of a sale's lots to draw, since a browser can't hold a form for each of thousands.

const most_drawn = 200

// These are all lots' numbers. `earlier` and `later` begin the stretches on either side, if there
// are any.
pub data Stretch { first: Int, last: Int, earlier: Int?, later: Int? }

// `numbers` are in order, and there's no stretch if there are none. A stretch begins at a lot's
// number and not at a position, so no other lot drops out of it when one leaves the list.
pub fn Stretch.among(numbers: [Int], from_lot: Int, most: Size = most_drawn) -> Stretch? {
  if numbers.is_empty() { return none }
  wanted = numbers.partition_point(number => number < from_lot)
  runs_to_the_end = numbers.size <= most or wanted == numbers.size
  start = if runs_to_the_end { max(0, numbers.size - most) } else { wanted }
  end = min(start + most, numbers.size)
  Stretch {
    first: numbers[start],
    last: numbers[end - 1],
    earlier: if start > 0 { numbers[max(0, start - most)] } else { none },
    later: numbers.get(end),
  }
}

pub fn Stretch.has(self, number: Int) -> Bool { @first <= number <= @last }

pub fn Stretch.is_whole_list(self) -> Bool { @earlier is none and @later is none }
