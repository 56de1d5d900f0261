// These tests break each rule on purpose. The mutations never do, so nothing else would notice if a
// rule were weakened or removed.

fn sample_state() -> State {
  var sample = State { closings: 3, has_carried_over: true }
  sample.kinds.insert("ewes", Kind { name: "Ewes", margin: 5 })
  sample.sales.insert("monday", sale_in(:kg))
  sample.lots.insert("open", lot(1))
  sample.lots.insert("closed", Lot { ..lot(2), stage: :closed, turn: 1 })
  sample.lots.insert("weighed", Lot { ..lot(3), stage: weighed, turn: 2 })
  sample.lots.insert("withdrawn", Lot { ..lot(4), stage: :withdrawn, turn: 3 })
  for lot_id in sample.lots.all().keys() { put_estimate(edit sample, "ann", lot_id, 70) }
  sign(edit sample, "bo", sign_off_at(5))
  sign(edit sample, "cy", sign_off_at(5, is_revoked: true))
  sample
}

const weighed = Stage.weighed(Reading { weight: 70 })

fn put_estimate(edit db: State, trainee_id: Str, lot_id: Str, weight: Weight) {
  db.estimates.put((trainee_id, lot_id), Private(trainee_id, Estimate { weight }))
}

fn lot(number: LotNumber) -> Lot { Lot { sale_id: "monday", number, kind_id: "ewes", note: "" } }

fn sale_in(unit: Unit) -> Sale {
  Sale { title: "Monday", day: time.date(Moment.epoch()), unit }
}

// Returns the name of the rule that stops this edit, if any does. Unless `role` says otherwise,
// Ruth is an auctioneer and everyone else is a trainee.
fn broken_by(user_id: Str, role: Role? = none, make_edit: fn(edit State)) -> Text? {
  before = sample_state()
  rank = (role else if user_id == "ruth" { Role.auctioneer } else { Role.trainee }).rank()
  var after = copy before, tx = saved_state.fake_tx(user_id, Moment.epoch(), rank)
  make_edit(edit after)
  saved_state.run_rules(before, after, edit tx)
  tx.broken_rule.map(error => "{error.text()}")
}

test "only an auctioneer can set someone else's name" {
  expect broken_by(each("ann", "ruth"), db => db.names.put("ann", "Ann")) is none
  expect broken_by("bo", db => db.names.put("ann", "Ann"))
    == "only an auctioneer can set someone else's name"
}

test "only an auctioneer can run the yard" {
  rule = "only an auctioneer can run the yard"
  loose = Kind { name: "Ewes", margin: 25 }
  expect broken_by("ruth", db => db.kinds.put("ewes", loose)) is none
  expect broken_by("ann", db => db.kinds.put("ewes", loose)) == rule
  expect broken_by("ann", db => db.closings = 0) == rule
  expect broken_by("ann", db => db.lots.put("new", lot(9))) == rule
  expect broken_by("ann", db => db.sales.put("tuesday", sale_in(:kg))) == rule
}

test "a sale keeps its unit" {
  expect broken_by("ruth", db => db.sales.put("monday", sale_in(:lb))) == "a sale keeps its unit"
}

test "a lot's sale and kind exist" {
  rule = "a lot's sale and kind exist"
  expect broken_by("ruth", db => db.lots.put("new", lot(9))) is none
  expect broken_by("ruth", db => db.lots.put("new", Lot { ..lot(9), sale_id: "friday" })) == rule
  expect broken_by("ruth", db => db.lots.put("new", Lot { ..lot(9), kind_id: "yaks" })) == rule
  expect broken_by("ruth", db => db.sales.remove("monday")) == rule
  expect broken_by("ruth", db => db.kinds.remove("ewes")) == rule
}

fn set_stage(edit db: State, lot_id: Str, stage: Stage) {
  _ = db.lots.update(lot_id, it => { it.stage = stage })
}

const stage_rule = "a lot closes before it's weighed, and never goes back"

test "a lot starts open, and only an open one is removed" {
  closed = Lot { ..lot(9), stage: each(:closed, weighed, :withdrawn) }
  expect broken_by("ruth", db => db.lots.put("new", closed)) == stage_rule
  expect broken_by("ruth", db => db.lots.remove(each("closed", "weighed", "withdrawn")))
    == stage_rule
}

test "a lot closes before it's weighed, and never goes back" {
  expect broken_by("ruth", db => set_stage(edit db, "closed", weighed)) is none
  expect broken_by("ruth", db => set_stage(edit db, "open", weighed)) == stage_rule
  expect broken_by("ruth", db => set_stage(edit db, "closed", :open)) == stage_rule
  expect broken_by("ruth", db => set_stage(edit db, "weighed", each(:open, :closed))) == stage_rule
}

test "any lot can be withdrawn, and that's final" {
  lot_id = each("open", "closed", "weighed", "withdrawn")
  expect broken_by("ruth", db => set_stage(edit db, lot_id, :withdrawn)) is none
  expect broken_by("ruth", db => set_stage(edit db, "withdrawn", each(:open, :closed, weighed)))
    == stage_rule
}

fn set_reading(edit db: State, lot_id: Str, weight: Weight, first_typed: Weight?) {
  set_stage(edit db, lot_id, :weighed(Reading { weight, first_typed }))
}

test "a reading keeps what was first typed" {
  rule = "a reading keeps what was first typed"
  expect broken_by("ruth", db => set_reading(edit db, "weighed", 75, 70)) is none
  expect broken_by("ruth", db => set_reading(edit db, "weighed", 75, none)) == rule
  expect broken_by("ruth", db => set_reading(edit db, "weighed", 75, 74)) == rule
  expect broken_by("ruth", db => set_reading(edit db, "closed", 75, 70)) == rule
}

fn set_head(edit db: State, lot_id: Str, head: Head) {
  _ = db.lots.update(lot_id, it => { it.head = head })
}

fn recount_weighed(edit db: State, head: Head, first_head: Head?) {
  set_head(edit db, "weighed", head)
  set_stage(edit db, "weighed", :weighed(Reading { weight: 70, first_head }))
}

test "a reading keeps the count that it was taken with" {
  rule = "a reading keeps the count that it was taken with"
  expect broken_by("ruth", db => recount_weighed(edit db, 2, 1)) is none
  expect broken_by("ruth", db => recount_weighed(edit db, 2, none)) == rule
  expect broken_by("ruth", db => recount_weighed(edit db, 2, 3)) == rule
  expect broken_by("ruth", db => recount_weighed(edit db, 1, 1)) == rule
}

test "a lot's average weight is at least 1" {
  expect broken_by("ruth", db => recount_weighed(edit db, 70, 1)) is none
  expect broken_by("ruth", db => recount_weighed(edit db, 71, 1))
    == "a lot's average weight is at least 1"
}

test "only a trainee has estimates, and only they can change them" {
  (rule, other) =
    ("only a trainee has estimates, and only they can change them", each("bo", "ruth"))
  expect broken_by("ann", db => put_estimate(edit db, "ann", "open", 75)) is none
  expect broken_by(other, db => put_estimate(edit db, each("ann", "cy"), "open", 75)) == rule
  expect broken_by(other, db => db.estimates.remove(("ann", "open"))) == rule

  expect broken_by("ruth", db => put_estimate(edit db, "ruth", "open", 75)) == rule

  as_anns = Private("ann", Estimate { weight: 75 })
  expect broken_by("bo", db => db.estimates.put(("bo", "open"), as_anns)) == rule
}

test "a lot's estimates only change while it's open" {
  rule = "a lot's estimates only change while it's open"
  expect broken_by("ann", db => db.estimates.remove(("ann", "open"))) is none

  lot_id = each("closed", "weighed", "withdrawn")
  expect broken_by("ann", db => db.estimates.remove(("ann", lot_id))) == rule
  expect broken_by("ann", db => put_estimate(edit db, "ann", lot_id, 75)) == rule
  expect broken_by("bo", db => put_estimate(edit db, "bo", each(lot_id, "unknown"), 75)) == rule
}

const own_work_rule = "nobody decides how their own estimate counts"

test "nobody weighs a lot that they estimated" {
  expect broken_by("ann", role: :auctioneer, db => set_stage(edit db, "closed", weighed))
    == own_work_rule
  expect broken_by("ann", role: :auctioneer, db => set_reading(edit db, "weighed", 75, 70))
    == own_work_rule
}

test "nobody recounts a lot that they estimated" {
  lot_id = each("open", "closed", "withdrawn")
  expect broken_by("ruth", db => set_head(edit db, lot_id, 2)) is none
  expect broken_by("ann", role: :auctioneer, db => set_head(edit db, lot_id, 2)) == own_work_rule
  expect broken_by("ann", role: :auctioneer, db => recount_weighed(edit db, 2, 1)) == own_work_rule
}

fn move_to_lambs(edit db: State, lot_id: Str) {
  db.kinds.put("lambs", Kind { name: "Lambs", margin: 5 })
  _ = db.lots.update(lot_id, it => { it.kind_id = "lambs" })
}

test "nobody withdraws a lot that they estimated, or changes its kind" {
  lot_id = each("open", "closed", "weighed")
  expect broken_by("ann", role: :auctioneer, db => set_stage(edit db, lot_id, :withdrawn))
    == own_work_rule
  expect broken_by("ann", role: :auctioneer, db => move_to_lambs(edit db, lot_id)) == own_work_rule
  expect broken_by("ruth", db => move_to_lambs(edit db, lot_id)) is none
}

test "someone who estimated a lot may still close it, or reword its description" {
  expect broken_by("ann", role: :auctioneer, db => close_with_turn(edit db, 4)) is none
  expect broken_by("ann", role: :auctioneer, db => {
    _ = db.lots.update("weighed", it => { it.note = "Suffolk" })
  }) is none
}

fn close_with_turn(edit db: State, turn: Int) {
  db.closings = 4
  db.lots.put("open", Lot { ..lot(1), stage: :closed, turn })
}

test "lots keep the order that they closed in" {
  rule = "lots keep the order that they closed in"
  expect broken_by("ruth", db => close_with_turn(edit db, 4)) is none
  expect broken_by("ruth", db => close_with_turn(edit db, each(1, 3, 5))) == rule
  expect broken_by("ruth", db => _ = db.lots.update("closed", it => { it.turn = 7 })) == rule
  expect broken_by("ruth", db => db.closings = 0) == rule
}

test "a lot keeps its number and its sale" {
  rule = "a lot keeps its number and its sale"
  expect broken_by("ruth", db => db.lots.put("open", Lot { ..lot(1), note: "Suffolk" })) is none
  expect broken_by("ruth", db => db.lots.put("open", lot(9))) == rule
  expect broken_by("ruth", db => {
    db.sales.put("friday", sale_in(:lb))
    db.lots.put("open", Lot { ..lot(1), sale_id: "friday" })
  }) == rule
}

test "an estimate's lot exists" {
  expect broken_by("ruth", db => db.lots.remove("open")) == "an estimate's lot exists"
}

fn sign_off_at(margin: Margin, serial: Int = 1, is_revoked: Bool = false) -> SignOff {
  SignOff { serial, lot_ids: List.filled_by(10, i => "lot {i}"), margin, is_revoked }
}

fn sign(edit db: State, trainee_id: Str, take it: SignOff) {
  db.sign_offs.put((trainee_id, "ewes"), it)
}

test "only an auctioneer changes a sign-off" {
  rule = "only an auctioneer changes a sign-off"
  expect broken_by("ruth", db => sign(edit db, "ann", sign_off_at(5))) is none
  expect broken_by("ann", db => sign(edit db, "ann", sign_off_at(5))) == rule
  expect broken_by("ann", db => sign(edit db, "bo", sign_off_at(5, is_revoked: true))) == rule
}

test "a sign-off is only ever revoked or replaced" {
  rule = "a sign-off is only ever revoked or replaced"
  expect broken_by("ruth", db => sign(edit db, "bo", sign_off_at(5, is_revoked: true))) is none
  expect broken_by("ruth", db => sign(edit db, each("bo", "cy"), sign_off_at(7, serial: 2))) is none
  expect broken_by("ruth", db => sign(edit db, "bo", sign_off_at(7))) == rule
  expect broken_by("ruth", db => sign(edit db, "cy", sign_off_at(5))) == rule
  expect broken_by("ruth", db => db.sign_offs.remove((each("bo", "cy"), "ewes"))) == rule
}

test "running the yard revokes nothing" {
  expect broken_by("ruth", db => {
    db.kinds.put("ewes", Kind { name: "Ewes", margin: 3 })
    sign(edit db, "bo", sign_off_at(5, is_revoked: true))
  }) == "running the yard revokes nothing"
}

test "old sign-offs are only carried over once" {
  expect broken_by("ruth", db => db.has_carried_over = false)
    == "old sign-offs are only carried over once"
}
