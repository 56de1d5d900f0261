fn drawn(numbers: [Int], from_lot: Int) -> List<Int> {
  (start, end) = stretch(numbers, from_lot, most: 3)
  numbers[start..end]
}

// Every list of up to eight lots, with every place to begin and every lot that could leave it.
test "a lot that leaves the list takes no other off the screen, which is never left empty" {
  for chosen in 1..256 {
    numbers = List.filled_by(8, i => i + 1).filter(it => (chosen >> (it - 1)) % 2 == 1)
    for from_lot in 0..=9 {
      before = drawn(numbers, from_lot)
      expect 1 <= before.size <= 3 and before.has(from_lot) == numbers.has(from_lot)
      for gone in numbers {
        after = drawn(numbers.filter(it => it != gone), from_lot)
        expect before.all(it => it == gone or after.has(it))
      }
    }
  }
}
