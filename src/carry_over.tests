pub type Outcome = close | missed | waiting

pub fn mark_for(outcome: Outcome) -> Mark? {
  match outcome {
    :close => marking.mark(101, 100, 5)
    :missed => marking.mark(120, 100, 5)
    :waiting => none
  }
}

// Reads a record such as "++-?", which is two close estimates, a miss and one that's waiting.
pub fn marks_of(text: Str) -> List<Mark?> {
  text.bytes.map(
    c => mark_for(if c == '+' { :close } else if c == '-' { :missed } else { :waiting })
  )
}

test "it takes eight of ten, and no fewer than ten" {
  expect earned_after(marks_of(each("", "++++++++", "+++++++++", "+++-++-+-+"))) is none
  expect earned_after(marks_of(each("++++++++++", "--++++++++", "++++++++--"))) == 10
}

test "only the latest ten count, so early misses drop out and so do early successes" {
  expect earned_after(marks_of("-----++++++++")) == 13
  expect earned_after(marks_of("+++++++---+++++++")) is none
  expect earned_after(marks_of("+++++++---++++++++")) == 18
}

test "a sign-off outlasts a bad patch" {
  expect earned_after(marks_of("++++++++++----------")) == 10
}

test "a lot that's waiting for its reading holds up only the runs that it's in" {
  expect earned_after(marks_of("++++?++++++")) is none
  expect earned_after(marks_of("++++++++++?")) == 10
  expect earned_after(marks_of("?++++++++++")) == 11
}
