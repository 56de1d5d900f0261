// These go by the old rule, which now only decides what's carried over.
import time
import server/private_rows { Private }
import ./samples { Outcome, mark_for, marks_of }
import ./state { Estimate, Kind, Lot, Reading, Sale }

test "it takes eight of ten, and no fewer than ten" {
  expect earned_after(marks_of(each("", "++++++++", "+++++++++", "+++-++-+-+"))) is none
  expect earned_after(marks_of(each("++++++++++", "--++++++++", "++++++++--"))) == 10
}

test "only the latest ten count, so early misses drop out and so do early successes" {
  expect earned_after(marks_of("-----++++++++")) == 13
  expect earned_after(marks_of("+++++++---+++++++")) is none
  expect earned_after(marks_of("+++++++---++++++++")) == 18
}

test "a sign-off outlasts a bad patch" {
  expect earned_after(marks_of("++++++++++----------")) == 10
}

test "a lot that's waiting for its reading holds up only the runs that it's in" {
  expect earned_after(marks_of("++++?++++++")) is none
  expect earned_after(marks_of("++++++++++?")) == 10
  expect earned_after(marks_of("?++++++++++")) == 11
}

// Ann's record on calves at 5%, as the old program saved it. The lots' ids aren't in closing order.
fn old_yard(outcomes: [Outcome]) -> State {
  var db = State {}
  db.names.put("ann", "Ann")
  db.kinds.put("calves", Kind { name: "Calves", margin: 5 })
  db.sales.put("sale", Sale { title: "Sale", day: time.date(Moment.epoch()), unit: :kg })
  for i, outcome in outcomes {
    stage: state.Stage = if outcome is :waiting {
      :closed
    } else {
      :weighed(Reading { weight: 100 })
    }

    lot = Lot { sale_id: "sale", number: i + 1, kind_id: "calves", note: "", stage, turn: i + 1 }
    db.lots.put("lot {i}", lot)
    estimate = Estimate { weight: if outcome is :missed { 120 } else { 101 } }
    db.estimates.put(("ann", "lot {i}"), Private("ann", estimate))
  }

  db
}

test "just what the old rule showed is carried over, and only once" (
  earlier: [Outcome; 8],
  later: [Outcome; 8],
) {
  outcomes = earlier + List.filled(6, Outcome.close) + later
  var db = old_yard(outcomes)
  save_all(edit db)
  expect db.sign_offs.get(("ann", "calves")) == earned_after(outcomes.map(mark_for)).map(made => {
    SignOff { serial: 1, lot_ids: List.filled_by(10, i => "lot {made - 10 + i}"), margin: 5 }
  })

  db.sign_offs.clear()
  save_all(edit db)
  expect db.sign_offs.size() == 0
}
