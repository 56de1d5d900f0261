type Outcome = close | missed | waiting

fn mark_for(outcome: Outcome) -> Mark? {
  match outcome {
    :close => marking.mark(101, 100, 5)
    :missed => marking.mark(120, 100, 5)
    :waiting => none
  }
}

// Reads a record such as "++-?", which is two close estimates, a miss and one that's waiting.
fn record(text: Str) -> List<Mark?> {
  text.bytes.map(
    c => mark_for(if c == '+' { :close } else if c == '-' { :missed } else { :waiting })
  )
}

test "it takes eight of ten, and no fewer than ten" {
  expect earned_after(record(each("", "++++++++", "+++++++++", "+++-++-+-+"))) is none
  expect earned_after(record(each("++++++++++", "--++++++++", "++++++++--"))) == 10
}

test "only the latest ten count, so early misses drop out and so do early successes" {
  expect earned_after(record("-----++++++++")) == 13
  expect earned_after(record("+++++++---+++++++")) is none
  expect earned_after(record("+++++++---++++++++")) == 18
}

test "a sign-off outlasts a bad patch" { expect earned_after(record("++++++++++----------")) == 10 }

test "a lot that's waiting for its reading holds up only the runs that it's in" {
  expect earned_after(record("++++?++++++")) is none
  expect earned_after(record("++++++++++?")) == 10
  expect earned_after(record("?++++++++++")) == 11
}

test "the count to go is the fewest close estimates that would do it" (outcomes: List<Outcome>) {
  at_worst = outcomes.map(it => mark_for(if it is :waiting { :missed } else { it }))
  to_go = close_ones_to_go(outcomes.map(mark_for))
  for more in 0..=to_go {
    marks = at_worst + record("+".repeat(more))
    expect (earned_after(marks[max(0, marks.size - 10)..]) is not none) == (more == to_go)
  }
}

test "the count to go allows for old estimates dropping out" {
  expect close_ones_to_go(record("")) == 10 and close_ones_to_go(record("---")) == 8
  expect close_ones_to_go(record("---+++++++")) == 1
  expect close_ones_to_go(record("+++++++---")) == 8
  expect close_ones_to_go(record("+++++++++?")) == 0
}
