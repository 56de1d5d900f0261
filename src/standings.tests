import ./samples { Outcome, mark_for, marks_of }

test "the count to go is the fewest close estimates that would do it" (outcomes: List<Outcome>) {
  to_go = close_ones_to_go(outcomes.map(mark_for))
  for more in 0..=to_go {
    all = outcomes + List.filled(more, Outcome.close)
    is_reading_to_come = more > 0 or outcomes.has(:waiting)
    will_pass = all.size >= 10 and all[all.size - 10..].count(it => it is :close) >= 8
    expect (is_reading_to_come and will_pass) == (more == to_go)
  }
}

test "the count to go allows for old estimates dropping out" {
  expect close_ones_to_go(marks_of("")) == 10 and close_ones_to_go(marks_of("---")) == 8
  expect close_ones_to_go(marks_of("---+++++++")) == 1
  expect close_ones_to_go(marks_of("+++++++---")) == 8
  expect close_ones_to_go(marks_of("+++++++++?")) == 0
  expect close_ones_to_go(marks_of("++++++++++")) == 1
}
