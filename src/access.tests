import calls { Edit }
import server/access_test { Customer }
import server/request_search
import server/scenarios { anonymous }
import server/two_worlds
import ./account { joined, signed_in }
import ./board
import ./lots
import ./main { play }
import ./people { invited }
import ./yard { guess, open_yard }

// This fails if a user can see or change what's another's, or use what's only for
// auctioneers. It finds each export by itself, so anything that's meant to be shared is listed
// here.
test "each route keeps users apart" with scenarios {
  set_time_limit(5m)
  access_test.run(play, set_up_users, [
    :shared("/_calls/account/join"),
    :shared("/_calls/reset/*"),
    :shared("/_calls/board/lines"),
    :shared("/_calls/sales/list"),
    :shared("/_calls/sales/one"),
    :shared_input("POST /_calls/estimates/save", "id"),  // Every trainee estimates the same lots.
  ])
}

// The test above lets a `:shared` route send anything. This one plays a scene twice, changing only
// a secret, and fails if any route then sends an outsider something different.
test "only an auctioneer can tell what a trainee's email address is" with scenarios {
  set_time_limit(5m)
  two_worlds.run(play, worlds => {
    (admin, (bo, _)) = (signed_in("admin"), invited("bo"))
    _ = worlds.secretly_either(
      owner: admin,
      outsiders: [bo, anonymous()],
      () => admin.post_call(Server.people.invite("Ann", "ann@example.com", :trainee)),
      () => admin.post_call(Server.people.invite("Ann", "amy@example.com", :trainee)),
    )
  })
}

test "no other trainee can tell that there's an estimate, even once the lot is weighed"
    with scenarios {
  set_time_limit(5m)
  two_worlds.run(play, worlds => {
    (yard, ann, bo) = (open_yard(), joined("ann"), joined("bo"))
    listed = yard.list("Ewes", 3)
    _ = worlds.secretly(owner: ann, outsiders: [bo, anonymous()], () => {
      for lot in listed[1..] { _ = ann.send(guess(lot, 71)) }
      ann.post_call(guess(listed[0], 71))
    })

    for lot in listed { _ = bo.send(guess(lot, 65)) }
    for lot in listed[1..] { yard.close(lot) }
    yard.weigh(listed[2], 70)
  })
}

test "an auctioneer can't tell what an estimate is until the lot is weighed" with scenarios {
  set_time_limit(5m)
  is_closed = each(false, true)
  two_worlds.run(
    play,
    worlds => {
      (yard, ann) = (open_yard(), joined("ann"))
      lot = copy yard.list("Ewes")[0]
      _ = worlds.secretly_either(
        owner: ann,
        outsiders: [yard.ruth],
        () => ann.post_call(guess(lot, 71)),
        () => ann.post_call(guess(lot, 95)),
      )

      if is_closed { yard.close(lot) }
    },
    except: ["POST /_calls/scale/weigh"],
  )
}

// This sends generated requests as everyone, and fails if one panics or gets as far as a rule.
test "no request gets past a mutation's own checks" (seed: request_search.Seed) with scenarios {
  set_time_limit(10m)
  request_search.run(play, seed, set_up_users)
}

// List what a lower role may use after `except`, so that a route that's added later is refused too.
const only_for_admins = """
  /_calls/people/* except /_calls/people/list /_calls/people/invite /_calls/people/withdraw
  /_calls/people/set_disabled
  """

// This is called for each of two users, on one server. If the test can't make an export work, it
// prints a line to add here, and a release waits for that.
fn set_up_users(name: Str) -> Customer {
  (user, signed_out, admin) = (joined(name), joined("old-{name}"), signed_in("admin"))
  expect signed_out.post("/_calls/sign_out", "").status() == 204
  ((clerk, _), (leaver, leaver_id)) =
    (invited("clerk-{name}", :auctioneer), invited("left-{name}", :auctioneer))
  yard = open_yard()
  listed = yard.list("Ewes", 4)
  for lot in listed[..3] { _ = user.send(guess(lot, 70)) }
  for lot in listed[..2] { yard.close(lot) }
  yard.weigh(listed[0], 72)
  yard.correct(listed[0], 72, 71)
  details = admin.send(Server.board.sheet(listed[3].id)).details
  noted = lots.Details { ..details, note: "Suffolk" }
  _ = admin.send(Server.lots.update(listed[3].id, Edit.of(details, noted)))
  Customer {
    people: [user],
    staff: [copy admin, copy clerk],  // They may see every user's data.
    staff_only: [
      "/_calls/people/*", "/_calls/kinds/*", "/_calls/board/sheet", "/_calls/lots/*",
      "/_calls/roster/*", "/_calls/scale/*", "/_calls/sales/add", "/_calls/sales/update",
      "/_calls/sales/remove",
    ],
    refused: [(signed_out, "/_calls/account/my_name"), (clerk, only_for_admins)],
    leavers: [(leaver, admin.new_call(Server.people.set_disabled(leaver_id, true)))],
  }
}
