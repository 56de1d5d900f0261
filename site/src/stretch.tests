fn drawn(numbers: [Int], from_lot: Int) -> List<Int> {
  shown = Stretch.among(numbers, from_lot, most: 3) else return []
  numbers.filter(number => shown.has(number))
}

// Every list of up to eight lots, with every place to begin and every lot that could leave it.
test "a lot that leaves the list takes no other off the screen, which is never left empty" {
  for chosen in 1..256 {
    numbers = List.filled_by(8, i => i + 1).filter(it => (chosen >> (it - 1)) % 2 == 1)
    for from_lot in 0..=9 {
      before = drawn(numbers, from_lot)
      expect 1 <= before.size <= 3 and before.has(from_lot) == numbers.has(from_lot)
      for gone in numbers {
        after = drawn(numbers.filter(it => it != gone), from_lot)
        expect before.all(it => it == gone or after.has(it))
      }
    }
  }
}

test "a stretch names those on either side of it" {
  numbers = [2, 4, 6, 8, 10, 12]
  expect Stretch.among(numbers, 1, most: 3)
    == Stretch { first: 2, last: 6, earlier: none, later: 8 }
  expect Stretch.among(numbers, 3, most: 3) == Stretch { first: 4, last: 8, earlier: 2, later: 10 }
  expect Stretch.among(numbers, 12, most: 3)
    == Stretch { first: 12, last: 12, earlier: 6, later: none }
  expect Stretch.among(numbers, 12, most: 6)?.is_whole_list() == true
}
