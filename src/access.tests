import calls { Edit, Seen }
import server/access_test { Customer, Exception }
import server/request_search
import server/scenarios { TestClient, anonymous, checkpoint, served_routes }
import server/two_worlds { Worlds }
import ./account { joined, mailed_code, signed_in }
import ./board
import ./lots { Listing }
import ./main { play }
import ./people { id_of, invited }
import ./yard { Yard, guess, open_yard, standing_of, times }
import ./sales
import ./scale
import ./reset
import ./kinds
import ./progress

// What's meant for every user.
const for_everyone: List<Exception> = [
  :shared("/_calls/account/join"),
  :shared("/_calls/reset/*"),
  :shared("/_calls/board/lines"),
  :shared("/_calls/sales/list"),
  :shared("/_calls/sales/one"),
  :shared_input("POST /_calls/estimates/save", "id"),  // Every trainee estimates the same lots.
]

// This fails if a user can see or change what's another's, or use what's only for
// auctioneers. It finds each export by itself, so anything that's meant to be shared is listed.
test "each route keeps users apart" with scenarios {
  set_time_limit(5m)
  left_to_next_test: List<Exception> = [
    :shared_reply("/_calls/progress/earned_at"),
    :untested("POST /_calls/sign_off/revoke"),
  ]
  access_test.run(play, set_up_users, for_everyone + left_to_next_test)
}

// A leak is known by the user's name, and earned_at only gives the names of kinds. So here each
// user is signed off on a kind that's named after them, which everyone's progress rightly lists.
test "a trainee isn't told of another's sign-off at a sale, and can't revoke one" with scenarios {
  set_time_limit(5m)
  left_to_last_test = Exception.shared_reply("/_calls/progress/report /_calls/progress/record")
  access_test.run(play, set_up_signed_off_users, for_everyone + [left_to_last_test])
}

// The test can't try a request that only works once if it's sent before a revoke. So the work on
// lots comes last, and only closing and weighing are left to the test above.
fn set_up_signed_off_users(name: Str) -> Customer {
  customer = set_up_accounts(name)
  (yard, kind) = (open_yard(), "Ewes of {name}")
  yard.auctioneer.send(Server.kinds.add(kind, 5))
  earn_twice(yard, customer.people[0], kind)
  expect customer.people[0].send(Server.progress.earned_at(yard.sale_id)) == [kind]
  work_on_lots(customer.people[0])
  customer
}

// Shows how to revoke a sign-off, and leaves another to try it on.
fn earn_twice(yard: Yard, trainee: TestClient, kind: Str) {
  _ = yard.run(trainee, kind, times(10, 100))
  yard.revoke(standing_of(trainee, kind).sign_off)
  _ = yard.run(trainee, kind, [100])
}

// The test above lets a `:shared` route send anything. This one plays a scene twice, changing only
// a secret, and fails if any route then sends an outsider something different.
test "only an auctioneer can tell what a trainee's email address is" with scenarios {
  set_time_limit(5m)
  two_worlds.run(play, worlds => {
    (yard, (bo, _)) = (open_yard(), invited("bo"))
    admin = copy yard.auctioneer
    _ = worlds.secretly_either(
      owner: admin,
      outsiders: [bo, anonymous()],
      () => admin.post_call(Server.people.invite("Ann", "ann@example.com", :trainee)),
      () => admin.post_call(Server.people.invite("Ann", "amy@example.com", :trainee)),
    )

    // This is kept small, so that two_worlds tries every combination by itself.
    yard.correct(yard.run(bo, "Ewes", [100])[0], 100, 101)
    _ = yard.queue(bo, "Ewes", [100, 100])
    yard.remove(yard.list("Cows", 2)[0])
    finish_an_empty_sale(yard)
  })
}

test "no other trainee can tell that there's an estimate, even once the lot is weighed"
    with scenarios {
  set_time_limit(5m)
  check_secret(worlds => {
    (yard, ann, bo) = (open_yard(), joined("ann"), joined("bo"))
    listed = yard.list("Ewes", 4)
    _ = worlds.secretly(owner: ann, outsiders: [bo, anonymous()], () => {
      for lot in listed[1..] { _ = ann.send(guess(lot, 71)) }
      ann.post_call(guess(listed[0], 71))
    })

    for lot in listed { _ = bo.send(guess(lot, 65)) }
    for lot in listed[1..] { yard.close(lot) }
    yard.weigh(listed[2], 70)
    yard.withdraw(listed[3])
    (yard, [bo, anonymous()])
  })
}

type Fate =
  | open
  | closed
  | left_over
  | withdrawn_while_open
  | withdrawn_once_closed
  | withdrawn_once_weighed

test "an auctioneer can't tell what an estimate is unless the lot is weighed" with scenarios {
  set_time_limit(5m)
  fate = each(Fate.all)
  check_secret(
    worlds => {
      (yard, ann) = (open_yard(), joined("ann"))
      lot = copy yard.list("Ewes")[0]
      _ = worlds.secretly_either(
        owner: ann,
        outsiders: [yard.auctioneer],
        () => ann.post_call(guess(lot, 71)),
        () => ann.post_call(guess(lot, 95)),
      )

      if fate is not :open | :withdrawn_while_open { yard.close(lot) }
      if fate is :withdrawn_once_weighed { yard.weigh(lot, 70) }
      if fate is :left_over { yard.finish() }
      if fate is not :open | :closed | :left_over { yard.withdraw(lot) }
      pry(yard, lot)
      (yard, [yard.auctioneer])
    },
    // Weighing a closed lot is meant to show its estimates. Weighing any other mustn't.
    except: if fate is :closed { ["POST /_calls/scale/weigh"] } else { [] },
  )
}

test "a recount doesn't tell an auctioneer what an estimate is" with scenarios {
  set_time_limit(5m)
  is_closed = each(false, true)
  check_secret(
    worlds => {
      (yard, ann) = (open_yard(), joined("ann"))
      pen = copy yard.list("Ewes", head: 12)[0]
      _ = worlds.secretly_either(
        owner: ann,
        outsiders: [yard.auctioneer],
        () => ann.post_call(guess(pen, 71)),
        () => ann.post_call(guess(pen, 95)),
      )

      if is_closed { yard.close(pen) }
      pry(yard, yard.recount(pen, 80))
      (yard, [yard.auctioneer])
    },
    // Weighing is meant to show it, and two_worlds closes this pen itself to have one to weigh.
    except: ["POST /_calls/scale/weigh"],
  )
}

test "a sign-off doesn't tell an auctioneer whether a sealed estimate would be close"
    with scenarios {
  set_time_limit(5m)
  is_withdrawn = each(false, true)
  check_secret(
    worlds => {
      // The secret would be the eighth that's close.
      (yard, ann) = (open_yard(), joined("ann"))
      _ = yard.run(ann, "Ewes", [130, 130] + times(6, 100))
      lot = copy yard.list("Ewes")[0]
      _ = worlds.secretly_either(
        owner: ann,
        outsiders: [yard.auctioneer],
        () => ann.post_call(guess(lot, 100)),
        () => ann.post_call(guess(lot, 130)),
      )

      yard.close(lot)
      _ = yard.run(ann, "Ewes", [100])
      if is_withdrawn { yard.withdraw(lot) }
      (yard, [yard.auctioneer])
    },
    except: if is_withdrawn { [] } else { ["POST /_calls/scale/weigh"] },
  )
}

test "a trainee's sign-off doesn't tell them whether another earned one at the same time"
    with scenarios {
  set_time_limit(5m)
  check_secret(worlds => {
    (yard, ann, bo) = (open_yard(), joined("ann"), joined("bo"))
    listed = yard.list("Ewes", 10)
    _ = worlds.secretly(owner: ann, outsiders: [bo], () => {
      for lot in listed[1..] { _ = ann.send(guess(lot, 100)) }
      ann.post_call(guess(listed[0], 100))
    })

    for lot in listed { yard.sell(lot, [(bo, 100)], 100) }
    expect standing_of(bo, "Ewes").sign_off is not none
    (yard, [bo, anonymous()])
  })
}

// Runs a scene in two worlds. The scene returns its yard and the outsiders, with any visitor last.
//
// These scenes have too many ids and words for two_worlds to try every pair as the inputs of
// progress/record, so the outsiders do that here. The scene is played again for each write, so the
// full sweep has a pass of its own, with no writes.
fn check_secret(scene: concurrent fn(edit Worlds) -> (Yard, List<TestClient>), except: [Str] = []) {
  is_sweep = each(false, true)
  var all_exports = List<Text>()
  if is_sweep {
    play(() => {
      exports =
        served_routes().filter(((_, path)) => path.strip_prefix("/_calls/")?.has('/') == true)
      all_exports = exports.map(((method, path)) => "{method} {path}")
    })
  }

  two_worlds.run(
    play,
    worlds => {
      (yard, outsiders) = scene(edit worlds)
      deleted = show_how_to_write(yard, outsiders[outsiders.size - 1])
      (trainee_ids, kind_ids): (List<Text>, List<Text>) = if is_sweep {
        words = ids_and_words(yard, outsiders[0]) + deleted
        (words, words)
      } else {
        (yard.auctioneer.send(Server.people.list()).map(it => it.id), [yard.kind("Ewes").id])
      }

      for outsider in outsiders {
        for trainee_id in trainee_ids {
          for kind_id in kind_ids {
            _ = outsider.post_call(Server.progress.record(trainee_id, kind_id))
          }
        }
      }
    },
    except: if is_sweep { all_exports.map(it => it[..]) } else { except },
  )
}

// The secret weights, and every value in the yard's people, kinds, sales and lots.
fn ids_and_words(yard: Yard, outsider: TestClient) -> List<Text> {
  replies = [
    yard.auctioneer.post_call(Server.people.list()),
    yard.auctioneer.post_call(Server.kinds.list()),
    outsider.post_call(Server.sales.list()),
    outsider.post_call(Server.board.lines(yard.sale_id)),
  ]

  var words = Set<Text>.of(["71.0", "95.0", "100.0", "130.0"])
  for reply in replies {
    for field in reply.body.split(',') {
      value = field.cut_last(':').1 else field
      words.add(value.replace(`"`, "").replace(`}`, "").replace("]", ""))
    }
  }

  expect words.has(yard.sale_id)
    and words.has(yard.kind("Ewes").id)
    and words.has(id_of(yard.auctioneer, "ann"))
  words.keys()
}

// two_worlds can only try a write that it has seen work, or that has something to work on. So this
// sends the ones that it can't make up, and leaves a spare lot at each stage. It returns the ids
// and words of what it has deleted.
fn show_how_to_write(yard: Yard, visitor: TestClient) -> List<Text> {
  spare = yard.list("Cows", 4)
  for lot in spare[2..] { yard.close(lot) }
  yard.weigh(spare[3], 600)
  yard.correct(spare[3], 600, 610)
  paste_twice(yard)
  finish_an_empty_sale(yard)
  yard.remove(spare[0])

  since = checkpoint()
  for guest in ["cy", "di"] {
    yard.auctioneer.send(Server.people.invite(guest, "{guest}@example.com", :trainee))
  }

  visitor.send(Server.reset.set_password(mailed_code("cy", since), "a-password"))
  di_id = id_of(yard.auctioneer, "di")
  yard.auctioneer.send(Server.people.withdraw(di_id))
  [spare[0].id, di_id, "di", "di@example.com"]
}

// The second paste adds nothing, so it still works when it's sent again.
fn paste_twice(yard: Yard) {
  for _ in 0..2 { yard.paste("100, Lambs, 12") }
}

// It has no lots, so this too still works when it's sent again. It has the first sale's name, so
// that two_worlds has no new words to try.
fn finish_an_empty_sale(yard: Yard) {
  yard.auctioneer.send(yard.another_sale("Store sale").finishing([]))
}

// Aims an auctioneer's other writes at the lot that has the secret. They're refused, and the
// refusals are compared.
fn pry(yard: Yard, lot: Listing) {
  expect yard.auctioneer.send(
    Server.scale.correct(lot.id, Seen.of(lot.head), Edit.of(70, 71))
  ) fails _
  expect yard.remove(lot) fails _
}

// This sends generated requests as everyone, and fails if one panics or gets as far as a rule.
test "no request gets past a mutation's own checks" (seed: request_search.Seed) with scenarios {
  set_time_limit(10m)

  // The search can't read mail, so it never has a code to set a password with. reset.tests does.
  request_search.run(play, seed, set_up_for_search, except: ["POST /_calls/reset/set_password"])
}

// Shows the search how to remove an invitation, a sale and a lot, and leaves it one more of each.
// It also gives a role, changes a percentage, revokes a sign-off, and leaves a withdrawn lot to try
// to bring back.
fn set_up_for_search(name: Str) -> Customer {
  (customer, yard) = (set_up_users(name), open_yard())
  ruth = copy yard.auctioneer
  for guest in ["gone-{name}", "slow-{name}"] {
    ruth.send(Server.people.invite(guest, "{guest}@example.com", :trainee))
  }

  ruth.send(Server.people.withdraw(id_of(ruth, "gone-{name}")))
  ruth.send(Server.people.set_role(id_of(ruth, "slow-{name}"), :auctioneer))
  sale_ids = ["Called off", "Empty"].map(title => yard.another_sale(title).sale_id)
  ruth.send(Server.sales.remove(Seen.of(ruth.send(Server.sales.one(sale_ids[0])))))
  spare = yard.list("Cows", 3)
  yard.remove(spare[0])
  yard.withdraw(spare[1])
  yard.set_margin("Cows", 4)
  earn_twice(open_yard(), customer.people[0], "Lambs")
  customer
}

// List what a lower role may use after `except`, so that a route that's added later is refused too.
const only_for_admins = """
  /_calls/people/* except /_calls/people/list /_calls/people/invite /_calls/people/withdraw
  /_calls/people/set_disabled
  """

// This is called for each of two users, on one server. If the test can't make an export work, it
// prints a line to add here, and a release waits for that.
fn set_up_users(name: Str) -> Customer {
  customer = set_up_accounts(name)
  work_on_lots(customer.people[0])
  customer
}

fn work_on_lots(user: TestClient) {
  yard = open_yard()
  listed = yard.list("Ewes", 4)
  for lot in listed[..3] { _ = user.send(guess(lot, 70)) }
  for lot in listed[..2] { yard.close(lot) }
  yard.weigh(listed[0], 72)
  yard.correct(listed[0], 72, 71)
  yard.describe(listed[3], "Suffolk")
  paste_twice(yard)
}

fn set_up_accounts(name: Str) -> Customer {
  (user, signed_out, admin) = (joined(name), joined("old-{name}"), signed_in("admin"))
  expect signed_out.post("/_calls/sign_out", "").status() == 204
  ((clerk, _), (leaver, leaver_id)) =
    (invited("clerk-{name}", :auctioneer), invited("left-{name}", :auctioneer))
  Customer {
    people: [user],
    staff: [copy admin, copy clerk],  // They may see every user's data.
    staff_only: [
      "/_calls/people/*", "/_calls/kinds/*", "/_calls/board/sheet", "/_calls/lots/*",
      "/_calls/roster/*", "/_calls/scale/*", "/_calls/sales/add", "/_calls/sales/update",
      "/_calls/sales/remove", "/_calls/sign_off/*", "/_calls/catalog/*", "/_calls/leftovers/*",
    ],
    refused: [(signed_out, "/_calls/account/my_name"), (clerk, only_for_admins)],
    leavers: [(leaver, admin.new_call(Server.people.set_disabled(leaver_id, true)))],
  }
}
