// What happens between people on a busy day, and when the network or the server lets them down.
import tasks
import test_tabs { browser_only, css }
import server/scenarios { TestClient, anonymous, becomes_true, kill, start, wait }
import ./account { joined }
import ./board
import ./main { play }
import ./people { invited }
import ./progress
import ./scale
import ./yard { guess, open_yard, times }

with scenarios

test "when trainees race the hammer, exactly those who were told yes have an estimate" {
  play(() => {
    yard = open_yard()
    lot = copy yard.list("Cows")[0]
    trainees = ["ann", "bo", "cy", "di"].map(name => joined(name))
    closing = Server.scale.close(yard.seen(lot))
    simulate(only: [], () => {
      replies = tasks.map_index(5, i => {
        if i == 4 {
          yard.auctioneer.post_call(closing)
        } else {
          trainees[i].post_call(guess(lot, 600))
        }
      })

      expect replies[4].status() == 200
      for i, trainee in trainees {
        is_saved = yard.estimates_of(trainee) == [some(600)]
        expect if is_saved { replies[i].status() == 200 } else { replies[i].contains("too late") }
      }
    })
  })
}

test "when two auctioneers weigh a lot at once, the one who was told yes is the one that's kept" {
  play(() => {
    (yard, (sam, _)) = (open_yard(), invited("sam", :auctioneer))
    lot = copy yard.list("Cows")[0]
    yard.close(lot)
    seen = yard.seen(lot)
    simulate(only: [], () => {
      replies = tasks.map_index(2, i => {
        if i == 0 {
          yard.auctioneer.post_call(Server.scale.weigh(seen, 612))
        } else {
          sam.post_call(Server.scale.weigh(seen, 621))
        }
      })

      expect replies.count(reply => reply.status() == 200) == 1
      expect yard.lines()[0].entry.stage is :weighed(reading)
        and reading.weight == if replies[0].status() == 200 { 612 } else { 621 }
    })
  })
}

test "one auctioneer can close lots while another types in the readings" with test_tabs {
  play(() => {
    (yard, (sam, _), ann) = (open_yard(), invited("sam", :auctioneer), joined("ann"))
    listed = yard.list("Cows", 2)
    tab = sam.open_tab(yard.sale_page())
    yard.close(listed[0])
    expect becomes_true(5s, () => tab.is_visible("Record lot 1"))

    tab.type("Reading for lot 1", "612")
    _ = ann.send(guess(listed[1], 600))
    yard.close(listed[1])
    wait(5s)
    tab.click("Record lot 1")
    expect tab.texts(css(".reading")) == ["Scale 612 kg"]
  })
}

test "an estimate that's being typed survives other lots closing" with test_tabs {
  play(() => {
    (yard, ann) = (open_yard(), joined("ann"))
    listed = yard.list("Ewes", 2)
    tab = ann.open_tab("{yard.sale_page()}?hide_finished=true")
    tab.type("Estimate for lot 2", "68")
    yard.close(listed[0])
    yard.weigh(listed[0], 70)
    expect becomes_true(5s, () => tab.texts(css(".ear-tag")) == ["Lot 2"])
    tab.press_in("Estimate for lot 2", "enter")
    expect yard.estimates_of(ann) == [none, some(68)]
  })
}

test "an estimate that's sent with no signal is never shown as saved" with test_tabs {
  play(() => {
    (yard, ann) = (open_yard(), joined("ann"))
    lot = copy yard.list("Ewes")[0]
    tab = ann.open_tab(yard.sale_page())
    tab.set_network(:offline)
    tab.type("Estimate for lot 1", "70")
    tab.click("Save lot 1")
    wait(5s)
    expect not tab.is_visible("Saved")

    yard.close(lot)
    yard.weigh(lot, 70)
    tab.set_network(:ok)
    expect becomes_true(1m, () => tab.has_text(css("body"), "came too late"))
    expect yard.estimates_of(ann) == [none]
  })
}

test "a screen that's open past midnight shows what a fresh one would" with test_tabs {
  play(() => {
    (yard, (ann, ann_id)) = (open_yard(), invited("ann"))
    _ = yard.run(ann, "Ewes", [100])
    record = "/trainees/{ann_id}/{yard.kind("Ewes").id}"
    addresses: List<Text> = ["/", yard.sale_page(), "/trainees/{ann_id}", record]
    wait(15h - 5m)  // A scene starts at 09:00.
    tab = ann.open_tab(each(addresses))
    wait(10m)
    left_open = tab.screen()
    tab.reload()
    expect left_open == tab.screen()
  })
}

test "a run of lots is listed once, whatever the network does" with test_tabs {
  play(() => {
    yard = open_yard()
    tab = yard.auctioneer.open_tab(yard.sale_page())
    tab.click("Add lots")
    tab.type("Kind", "Ewes")
    tab.type("How many lots", "3")
    tab.set_network(each(:lost_request(1), :lost_reply(1), :repeat(5s)))
    tab.click("Add to the sale")
    wait(45s)
    expect yard.lines().size == 3 and tab.is_visible("Added lots 1 to 3.")
  })
}

test "a lot is closed once, even if the server crashes or its disk fails" {
  play(() => {
    (yard, ann) = (open_yard(), joined("ann"))
    lot = copy yard.list("Ewes")[0]
    closing = Server.scale.close(yard.seen(lot))
    same_call = yard.auctioneer.with_header("idempotency-key", "the-hammer")
    _ = simulate(() => same_call.post_call(closing))
    same_call.send(closing)
    expect yard.lines()[0].turn == 1
    expect ann.send(guess(lot, 70)) fails e and e.message.contains("too late")
  })
}

test "a restart keeps the estimates, the order of closing and the sign-offs" {
  play(() => {
    (yard, (ann, ann_id)) = (open_yard(), invited("ann"))
    _ = yard.run(ann, "Ewes", times(10, 102))
    before = ann.send(Server.progress.report(ann_id))
    kill()
    start([])
    expect ann.send(Server.progress.report(ann_id)) == before
    expect before.standings[5].sign_off is not none

    _ = yard.run(ann, "Ewes", [102])
    expect ann.send(Server.progress.report(ann_id)).standings[5].latest[9].number == 11
  })
}

test "a visitor gets nothing from the server" {
  play(() => {
    (yard, (_, ann_id), visitor) = (open_yard(), invited("ann"), anonymous())
    lot = copy yard.list("Ewes")[0]
    expect visitor.send(Server.board.lines(yard.sale_id)) fails e and e.kind is :signed_out
    expect visitor.send(Server.progress.report(ann_id)) fails e and e.kind is :signed_out
    expect visitor.send(guess(lot, 70)) fails e and e.kind is :signed_out
    expect visitor.send(Server.scale.close(yard.seen(lot))) fails e and e.kind is :signed_out
  })
}
