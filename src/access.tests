// Who may use each route. These tests find the exports by themselves, so they list only exceptions.
// secrets.tests checks that the routes which everyone shares give nothing away.
//
// No one set-up lets the access test try every route, so it runs with two. Each tries every route,
// except that:
// - Only "users with lots" checks what progress/report and progress/record send, and tries
//   scale/close and scale/weigh as the other user.
// - Only "users with sign-offs" checks what progress/earned_at sends, and tries sign_off/revoke.
import calls { Seen }
import server/access_test { Customer, Exception }
import server/request_search
import server/scenarios { TestClient }
import ./account { joined, signed_in }
import ./kinds
import ./main { play }
import ./people { id_of, invited }
import ./progress
import ./sales
import ./yard { Yard, guess, open_yard, standing_of, times }

with scenarios

// What's meant for every user.
const for_everyone: List<Exception> = [
  :shared("/_calls/account/join"),
  :shared("/_calls/reset/*"),
  :shared("/_calls/board/lines"),
  :shared("/_calls/sales/list"),
  :shared("/_calls/sales/one"),
  :shared_input("POST /_calls/estimates/save", "id"),  // Every trainee estimates the same lots.
]

// With no sign-off, there's nothing for these to show or to revoke.
const need_a_sign_off: List<Exception> = [
  :shared_reply("/_calls/progress/earned_at"),
  :untested("POST /_calls/sign_off/revoke"),
]

// These rightly name every kind, which looks like a leak once a kind is named after a user.
const name_every_kind: List<Exception> = [
  :shared_reply("/_calls/progress/report /_calls/progress/record"),
]

// Each of these two fails if a user can see or change what's another's, or use what's only for
// auctioneers.
test "each route keeps users with lots apart" {
  set_time_limit(5m)
  access_test.run(play, set_up_with_lots, for_everyone + need_a_sign_off)
}

test "each route keeps users with sign-offs apart" {
  set_time_limit(5m)
  access_test.run(play, set_up_with_sign_offs, for_everyone + name_every_kind)
}

// This sends generated requests as everyone, and fails if one panics or gets as far as a rule.
test "no request gets past a mutation's own checks" (seed: request_search.Seed) {
  set_time_limit(10m)

  // The search can't read mail, so it never has a code to set a password with. reset.tests does.
  request_search.run(play, seed, set_up_for_search, except: ["POST /_calls/reset/set_password"])
}

// A set-up is called for each of two users, on one server. If a test can't make an export work, it
// prints a line to add here, and a release waits for that.
fn set_up_with_lots(name: Str) -> Customer {
  customer = set_up_accounts(name)
  work_on_lots(customer.people[0])
  customer
}

// A leak is known by the user's name, and earned_at only gives the names of kinds. So each user is
// signed off on a kind that's named after them.
//
// The test can't try a request that only works once if it's sent before a revoke, so the work on
// lots comes last. That can't help closing and weighing, which it takes to earn the sign-off.
fn set_up_with_sign_offs(name: Str) -> Customer {
  customer = set_up_accounts(name)
  (yard, kind) = (open_yard(), "Ewes of {name}")
  yard.auctioneer.send(Server.kinds.add(kind, 5))
  earn_twice(yard, customer.people[0], kind)
  expect customer.people[0].send(Server.progress.earned_at(yard.sale_id)) == [kind]
  work_on_lots(customer.people[0])
  customer
}

// Shows the search how to remove an invitation, a sale, a kind and a lot, and leaves it one more of
// each. It also gives a role, changes a percentage, finishes a sale, revokes a sign-off, and leaves
// a withdrawn lot to try to bring back.
fn set_up_for_search(name: Str) -> Customer {
  (customer, yard) = (set_up_with_lots(name), open_yard())
  ruth = copy yard.auctioneer
  for guest in ["gone-{name}", "slow-{name}"] {
    ruth.send(Server.people.invite(guest, "{guest}@example.com", :trainee))
  }

  ruth.send(Server.people.withdraw(id_of(ruth, "gone-{name}")))
  ruth.send(Server.people.set_role(id_of(ruth, "slow-{name}"), :auctioneer))
  sale_ids = ["Called off", "Empty"].map(title => yard.another_sale(title).sale_id)
  ruth.send(Server.sales.remove(Seen.of(ruth.send(Server.sales.one(sale_ids[0])))))
  for kind in ["Goats of {name}", "Pigs of {name}"] { ruth.send(Server.kinds.add(kind, 5)) }
  ruth.send(Server.kinds.remove(Seen.of(yard.kind("Goats of {name}"))))
  spare = yard.list("Cows", 3)
  yard.remove(spare[0])
  yard.withdraw(spare[1])
  yard.set_margin("Cows", 4)
  finished = yard.another_sale("Finished")
  _ = finished.list("Ewes")
  finished.finish()
  earn_twice(open_yard(), customer.people[0], "Lambs")
  customer
}

fn work_on_lots(user: TestClient) {
  yard = open_yard()
  listed = yard.list("Ewes", 4)
  for lot in listed[..3] { _ = user.send(guess(lot, 70)) }
  for lot in listed[..2] { yard.close(lot) }
  yard.weigh(listed[0], 72)
  yard.correct(listed[0], 72, 71)
  yard.describe(listed[3], "Suffolk")
  yard.paste_twice()
}

// Shows how to revoke a sign-off, and leaves another to try it on.
fn earn_twice(yard: Yard, trainee: TestClient, kind: Str) {
  _ = yard.run(trainee, kind, times(10, 100))
  yard.revoke(standing_of(trainee, kind).sign_off)
  _ = yard.run(trainee, kind, [100])
}

// List what a lower role may use after `except`, so that a route that's added later is refused too.
const only_for_admins = """
  /_calls/people/* except /_calls/people/list /_calls/people/invite /_calls/people/withdraw
  /_calls/people/set_disabled
  """

fn set_up_accounts(name: Str) -> Customer {
  (user, signed_out, admin) = (joined(name), joined("old-{name}"), signed_in("admin"))
  expect signed_out.post("/_calls/sign_out", "").status() == 204
  ((clerk, _), (leaver, leaver_id)) =
    (invited("clerk-{name}", :auctioneer), invited("left-{name}", :auctioneer))
  Customer {
    people: [user],
    staff: [copy admin, copy clerk],  // They may see every user's data.
    staff_only: [
      "/_calls/people/*", "/_calls/kinds/*", "/_calls/board/sheet", "/_calls/lots/*",
      "/_calls/roster/*", "/_calls/scale/*", "/_calls/sales/add", "/_calls/sales/update",
      "/_calls/sales/remove", "/_calls/sign_off/*", "/_calls/catalog/*", "/_calls/leftovers/*",
    ],
    refused: [(signed_out, "/_calls/account/my_name"), (clerk, only_for_admins)],
    leavers: [(leaver, admin.new_call(Server.people.set_disabled(leaver_id, true)))],
  }
}
