import test_tabs { css }
import server/scenarios { TestClient, anonymous, as_user, becomes_true, checkpoint, wait }
import ./account { joined, mailed_code, signed_in }
import ./main { play }
import ./people { id_of, invited }
import ./progress
import ./samples { Spelling }
import ./yard { open_yard, times }

with scenarios

test "an auctioneer sees each trainee's standing under the right kind" with test_tabs {
  play(() => {
    (yard, bo, ann) = (open_yard(), joined("bo"), joined("ann"))
    _ = yard.run(ann, "Ewes", List.filled(10, 97))
    _ = yard.run(ann, "Calves", [104, 108, 109, 110, 112])
    _ = yard.run(bo, "Cows", times(10, 100) + [120, 80, 120])
    tab = yard.auctioneer.open_tab("/")
    tab.click("Trainees")
    expect tab.texts(css("thead th"))
      == ["Trainee", "Sign-offs", "Calves", "Heifers", "Steers", "Cows", "Lambs", "Ewes"]
    expect tab.texts(css("td")) == [
      "ann", "1 of 6", "1 of 5 close 9% heavy", "–", "–", "–", "–", "Signed off 3% light",
      "bo", "1 of 6", "–", "–", "–", "Signed off, slipping", "–", "–",
    ]

    tab.click("Signed off, slipping")
    expect tab.texts(css("header hgroup")) == ["Cows bo · Close means within 5%"]
    expect ann.send(Server.roster.list()) fails e and e.kind is :forbidden
  })
}

test "the roster has just the current trainees, and follows as they come and go" with test_tabs {
  play(() => {
    yard = open_yard()
    tab = yard.auctioneer.open_tab("/trainees")
    expect tab.has_text(css("main"), "There are no trainees yet.")

    (_, _, (_, cy_id)) = (joined("ann"), invited("sam", :auctioneer), invited("cy"))
    yard.auctioneer.send(Server.people.invite("di", "di@example.com", :trainee))
    expect becomes_true(5s, () => tab.texts(css("td a")) == ["ann", "cy"])
    yard.auctioneer.send(Server.people.set_disabled(cy_id, true))
    expect becomes_true(5s, () => tab.texts(css("td a")) == ["ann"])
  })
}

test "a trainee who is disabled and then enabled comes back with her sign-off" with test_tabs {
  play(() => {
    yard = open_yard()
    _ = yard.run(joined("ann"), "Ewes", times(10, 100))
    (table, people_tab) =
      (yard.auctioneer.open_tab("/trainees"), yard.auctioneer.open_tab("/people"))
    people_tab.click("Disable ann@example.com")
    expect becomes_true(5s, () => table.has_text(css("main"), "There are no trainees yet."))

    wait(1s)
    people_tab.click("Enable ann@example.com")
    row: List<Text> = ["ann", "1 of 6", "–", "–", "–", "–", "–", "Signed off"]
    expect becomes_true(5s, () => table.texts(css("td")) == row)
    expect signed_in("ann").send(Server.account.my_name()) == "ann"
  })
}

// Their address is `mailbox` at example.com.
fn joined_as(name: Str, mailbox: Str) -> TestClient {
  (email, since) = ("{mailbox}@example.com", checkpoint())
  anonymous().send(Server.account.join(name, email, "a-password", none)) catch _ {}
  joining = Server.account.join(name, email, "a-password", mailed_code(mailbox, since))
  as_user(mailbox).with_login(anonymous().post_call(joining))
}

test "two trainees with one name are told apart by their addresses" with test_tabs {
  play(() => {
    (yard, ann) = (open_yard(), joined_as("Ann", "ann"))
    (tom, _) = (joined_as("Tom Hill", "tom"), joined_as("tom  hill", "hill"))
    _ = yard.run(tom, "Calves", times(10, 100))
    rows = yard.auctioneer.open_tab("/trainees")
      .texts(css("td"))
      .chunks(8)
      .map(row => row[..2].join(": "))
    expect rows
      == ["Ann: 0 of 6", "tom hill hill@example.com: 0 of 6", "Tom Hill tom@example.com: 1 of 6"]

    for trainee in [ann, tom] {
      expect trainee.send(Server.roster.list()) fails e and e.kind is :forbidden
      id = trainee.send(Server.account.my_id())
      expect not trainee.post_call(Server.progress.report(id)).contains("@")
      expect not trainee.post_call(Server.progress.record(id, yard.kind("Calves").id)).contains("@")
    }
  })
}

type Surname = hill | dale | moor

test "a row has an address exactly when another row's name reads the same" (
  people: [(Surname, Spelling); 4],
) with test_tabs {
  set_time_limit(5m)
  play(() => {
    ruth = open_yard().auctioneer
    for i, (surname, spelling) in people {
      _ = joined_as(spelling.name("Tom", surname.name), "tom{i}")
    }

    // The last of them has left, so their name clashes with nobody's.
    ruth.send(Server.people.set_disabled(id_of(ruth, "tom3"), true))
    table = ruth.open_tab("/trainees").texts(css("td")).join(" ")
    for i, (surname, _) in people {
      has_namesake = i < 3 and people[..3].count(it => it.0 == surname) > 1
      expect table.contains("tom{i}@example.com") == has_namesake
    }
  })
}
