// That no route gives a secret away, even one that access.tests lets send anything. Each test plays
// a scene in two worlds that differ only in the secret, and fails if an outsider is then sent
// anything different.
//
// Each secret about an estimate has a scene and two tests. "No route" tries every route, and "no
// record" tries progress/record with every pair of the scene's ids and words.
import calls { Edit, Seen }
import server/scenarios { TestClient, anonymous, checkpoint, served_routes }
import server/two_worlds { Worlds }
import ../share/measures { Weight }
import ./account { joined, mailed_code }
import ./board
import ./kinds
import ./lots { Listing }
import ./main { play }
import ./people { id_of, invited }
import ./progress
import ./reset
import ./sales
import ./yard { Yard, guess, open_yard, standing_of, times }

with scenarios

// What a scene leaves to be tried. Any visitor is the last of the outsiders.
data Scene { yard: Yard, outsiders: List<TestClient> }

// Weighing a closed lot is meant to show its estimates to an auctioneer.
const weighing = "POST /_calls/scale/weigh"

test "only an auctioneer can tell what a trainee's email address is" {
  set_time_limit(5m)
  two_worlds.run(play, worlds => {
    (yard, (bo, _)) = (open_yard(), invited("bo"))
    admin = copy yard.auctioneer
    _ = worlds.secretly_either(
      owner: admin,
      outsiders: [bo, anonymous()],
      () => admin.post_call(Server.people.invite("Ann", "ann@example.com", :trainee)),
      () => admin.post_call(Server.people.invite("Ann", "amy@example.com", :trainee)),
    )

    // This is kept small, so that two_worlds tries every combination by itself.
    yard.correct(yard.run(bo, "Ewes", [100])[0], 100, 101)
    _ = yard.queue(bo, "Ewes", [100, 100])
    yard.remove(yard.list("Cows", 2)[0])
    finish_an_empty_sale(yard)
  })
}

// Ann may have estimated four lots, which end up open, waiting, weighed and withdrawn.
fn ann_may_have_estimated(edit worlds: Worlds) -> Scene {
  (yard, ann, bo) = (open_yard(), joined("ann"), joined("bo"))
  listed = yard.list("Ewes", 4)
  _ = worlds.secretly(owner: ann, outsiders: [bo, anonymous()], () => {
    for lot in listed[1..] { _ = ann.send(guess(lot, 71)) }
    ann.post_call(guess(listed[0], 71))
  })

  for lot in listed { _ = bo.send(guess(lot, 65)) }
  for lot in listed[1..] { yard.close(lot) }
  yard.weigh(listed[2], 70)
  yard.withdraw(listed[3])
  Scene { yard, outsiders: [bo, anonymous()] }
}

test "no route tells another trainee that there's an estimate, even once the lot is weighed" {
  set_time_limit(5m)
  try_every_route(worlds => ann_may_have_estimated(edit worlds))
}

test "no record tells another trainee that there's an estimate, even once the lot is weighed" {
  set_time_limit(5m)
  try_every_record(worlds => ann_may_have_estimated(edit worlds))
}

type Fate =
  | open
  | closed
  | left_over
  | withdrawn_while_open
  | withdrawn_once_closed
  | withdrawn_once_weighed

fn sealed_lot(edit worlds: Worlds, fate: Fate) -> Scene {
  (yard, ann) = (open_yard(), joined("ann"))
  lot = copy yard.list("Ewes")[0]
  estimate_either(edit worlds, yard, ann, lot, 71, 95)
  if fate is not :open | :withdrawn_while_open { yard.close(lot) }
  if fate is :withdrawn_once_weighed { yard.weigh(lot, 70) }
  if fate is :left_over { yard.finish() }
  if fate is not :open | :closed | :left_over { yard.withdraw(lot) }
  pry(yard, lot)
  Scene { yard, outsiders: [yard.auctioneer] }
}

test "no route tells an auctioneer what an estimate is unless the lot is weighed" {
  set_time_limit(5m)
  fate = each(Fate.all)
  try_every_route(
    worlds => sealed_lot(edit worlds, fate),
    except: if fate is :closed { [weighing] } else { [] },
  )
}

test "no record tells an auctioneer what an estimate is unless the lot is weighed" {
  set_time_limit(5m)
  fate = each(Fate.all)
  try_every_record(worlds => sealed_lot(edit worlds, fate))
}

fn recounted_pen(edit worlds: Worlds, is_closed: Bool) -> Scene {
  (yard, ann) = (open_yard(), joined("ann"))
  pen = copy yard.list("Ewes", head: 12)[0]
  estimate_either(edit worlds, yard, ann, pen, 71, 95)
  if is_closed { yard.close(pen) }
  pry(yard, yard.recount(pen, 80))
  Scene { yard, outsiders: [yard.auctioneer] }
}

test "no route tells an auctioneer what an estimate is after a recount" {
  set_time_limit(5m)
  is_closed = each(false, true)

  // If the pen is open, two_worlds closes it, to have one to weigh.
  try_every_route(worlds => recounted_pen(edit worlds, is_closed), except: [weighing])
}

test "no record tells an auctioneer what an estimate is after a recount" {
  set_time_limit(5m)
  is_closed = each(false, true)
  try_every_record(worlds => recounted_pen(edit worlds, is_closed))
}

// The secret would be the eighth of Ann's ten that's close.
fn sign_off_in_the_balance(edit worlds: Worlds, is_withdrawn: Bool) -> Scene {
  (yard, ann) = (open_yard(), joined("ann"))
  _ = yard.run(ann, "Ewes", [130, 130] + times(6, 100))
  lot = copy yard.list("Ewes")[0]
  estimate_either(edit worlds, yard, ann, lot, 100, 130)
  yard.close(lot)
  _ = yard.run(ann, "Ewes", [100])
  if is_withdrawn { yard.withdraw(lot) }
  Scene { yard, outsiders: [yard.auctioneer] }
}

test "no route tells an auctioneer whether a sealed estimate would earn a sign-off" {
  set_time_limit(5m)
  is_withdrawn = each(false, true)
  try_every_route(
    worlds => sign_off_in_the_balance(edit worlds, is_withdrawn),
    except: if is_withdrawn { [] } else { [weighing] },
  )
}

test "no record tells an auctioneer whether a sealed estimate would earn a sign-off" {
  set_time_limit(5m)
  is_withdrawn = each(false, true)
  try_every_record(worlds => sign_off_in_the_balance(edit worlds, is_withdrawn))
}

fn ann_may_be_signed_off_with_bo(edit worlds: Worlds) -> Scene {
  (yard, ann, bo) = (open_yard(), joined("ann"), joined("bo"))
  listed = yard.list("Ewes", 10)
  _ = worlds.secretly(owner: ann, outsiders: [bo], () => {
    for lot in listed[1..] { _ = ann.send(guess(lot, 100)) }
    ann.post_call(guess(listed[0], 100))
  })

  for lot in listed { yard.sell(lot, [(bo, 100)], 100) }
  expect standing_of(bo, "Ewes").sign_off is not none
  Scene { yard, outsiders: [bo, anonymous()] }
}

test "no route tells a trainee whether another earned a sign-off at the same time" {
  set_time_limit(5m)
  try_every_route(worlds => ann_may_be_signed_off_with_bo(edit worlds))
}

test "no record tells a trainee whether another earned a sign-off at the same time" {
  set_time_limit(5m)
  try_every_record(worlds => ann_may_be_signed_off_with_bo(edit worlds))
}

// The auctioneer may know that the trainee has estimated, but not which weight she gave.
fn estimate_either(
  edit worlds: Worlds,
  yard: Yard,
  trainee: TestClient,
  lot: Listing,
  first: Weight,
  second: Weight,
) {
  _ = worlds.secretly_either(
    owner: trainee,
    outsiders: [yard.auctioneer],
    () => trainee.post_call(guess(lot, first)),
    () => trainee.post_call(guess(lot, second)),
  )
}

// Aims an auctioneer's other writes at the lot that has the secret. They're refused, and the
// refusals are compared.
fn pry(yard: Yard, lot: Listing) {
  expect yard.correct(lot, 70, 71) fails _
  expect yard.remove(lot) fails _
}

// The outsiders try every read, and every write but those in `except`. There are too many pairs of
// inputs for two_worlds to be sure of asking for Ann's record on ewes, so they ask for everyone's.
fn try_every_route(play_scene: concurrent fn(edit Worlds) -> Scene, except: [Str] = []) {
  two_worlds.run(play, worlds => {
    scene = play_scene(edit worlds)
    _ = show_how_to_write(scene)
    everyone = scene.yard.auctioneer.send(Server.people.list())
    ask_for_records(scene, everyone.map(it => it.id), [scene.yard.kind("Ewes").id])
  }, except: except)
}

// The outsiders ask for a record with every pair of ids and words. They try no writes, since
// two_worlds would play all of that again for each one.
fn try_every_record(play_scene: concurrent fn(edit Worlds) -> Scene) {
  exports = every_export()
  two_worlds.run(play, worlds => {
    scene = play_scene(edit worlds)
    deleted = show_how_to_write(scene)
    words = ids_and_words(scene) + deleted
    ask_for_records(scene, words, words)
  }, except: exports.map(it => it[..]))
}

fn ask_for_records(scene: Scene, trainee_ids: [Text], kind_ids: [Text]) {
  for outsider in scene.outsiders {
    for trainee_id in trainee_ids {
      for kind_id in kind_ids {
        _ = outsider.post_call(Server.progress.record(trainee_id, kind_id))
      }
    }
  }
}

// As in "POST /_calls/scale/weigh".
fn every_export() -> List<Text> {
  var found = List<Text>()
  play(() => {
    exports = served_routes().filter(((_, path)) => path.strip_prefix("/_calls/")?.has('/') == true)
    found = exports.map(((method, path)) => "{method} {path}")
  })

  found
}

// The secret weights, and every value in the yard's people, kinds, sales and lots.
fn ids_and_words(scene: Scene) -> List<Text> {
  Scene { yard, outsiders } = scene
  replies = [
    yard.auctioneer.post_call(Server.people.list()),
    yard.auctioneer.post_call(Server.kinds.list()),
    outsiders[0].post_call(Server.sales.list()),
    outsiders[0].post_call(Server.board.lines(yard.sale_id)),
  ]

  var words = Set<Text>.of(["71.0", "95.0", "100.0", "130.0"])
  for reply in replies {
    for field in reply.body.split(',') {
      value = field.cut_last(':').1 else field
      words.add(value.replace(`"`, "").replace(`}`, "").replace("]", ""))
    }
  }

  expect words.has(yard.sale_id)
    and words.has(yard.kind("Ewes").id)
    and words.has(id_of(yard.auctioneer, "ann"))
  words.keys()
}

// two_worlds can only try a write that it has seen work, or that has something to work on. So this
// sends the ones that it can't make up, and leaves a spare lot at each stage. It returns the ids
// and words of what it has deleted.
fn show_how_to_write(scene: Scene) -> List<Text> {
  Scene { yard, outsiders } = scene
  spare = yard.list("Cows", 4)
  for lot in spare[2..] { yard.close(lot) }
  yard.weigh(spare[3], 600)
  yard.correct(spare[3], 600, 610)
  yard.paste_twice()
  finish_an_empty_sale(yard)
  yard.remove(spare[0])

  since = checkpoint()
  for guest in ["cy", "di"] {
    yard.auctioneer.send(Server.people.invite(guest, "{guest}@example.com", :trainee))
  }

  visitor = outsiders[outsiders.size - 1]
  visitor.send(Server.reset.set_password(mailed_code("cy", since), "a-password"))
  di_id = id_of(yard.auctioneer, "di")
  yard.auctioneer.send(Server.people.withdraw(di_id))
  [spare[0].id, di_id, "di", "di@example.com"]
}

// It has no lots, so this still works when it's sent again. It has the first sale's name, so that
// two_worlds has no new words to try.
fn finish_an_empty_sale(yard: Yard) {
  yard.auctioneer.send(yard.another_sale("Store sale").finishing([]))
}
