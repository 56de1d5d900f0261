// What the scenes share: a yard with a sale under way, and ways to work it and read it back. They
// start the server with main.tests, and get their users from account.tests and people.tests.
import calls { Edit, ExportCall, Seen }
import test_tabs { BrowserTab, css, open_blank_tab }
import time
import server/scenarios { TestClient }
import ../share/figures { WeightFigure, of_margin, of_weight }
import ../share/measures { Head, Margin, Unit, Weight }
import ./account { sign_in_by_form, signed_in }
import ./board { Line }
import ./catalog { Plan }
import ./estimates
import ./kinds
import ./leftovers { Leftover }
import ./lots { Entry, Listing, Run }
import ./progress
import ./sales
import ./scale
import ./sign_off { Held }
import ./standings { Standing }
import ./state { KindName, Note, SaleTitle }

// One sale, and the auctioneer who is working it.
pub data Yard { auctioneer: TestClient, sale_id: Text }

// A scene starts on this day.
const today = "2027-03-01"

pub fn on_day(title: SaleTitle, day: Str = today) -> sales.Details {
  sales.Details { title, day: time.Date.parse(day) else panic("that isn't a date") }
}

// The yard has the usual kinds, each at 5%, and a sale in kilograms that has no lots yet. It's
// worked by the first admin, whom the scenes call Ruth.
pub fn open_yard() -> Yard {
  ruth = signed_in("admin")
  ruth.send(Server.kinds.add_usual())
  Yard { auctioneer: ruth, sale_id: ruth.send(Server.sales.add(on_day("Store sale"), :kg)) }
}

// The same sale, as another auctioneer works it.
pub fn Yard.worked_by(self, auctioneer: TestClient) -> Yard { Yard { ..self, auctioneer } }

// A new sale at the same yard, with no lots yet.
pub fn Yard.another_sale(
  self,
  title: SaleTitle = "Other sale",
  day: Str = today,
  unit: Unit = :kg,
) -> Yard {
  Yard { ..self, sale_id: @auctioneer.send(Server.sales.add(on_day(title, day), unit)) }
}

pub fn Yard.set_day(self, day: Str) {
  was = @auctioneer.send(Server.sales.one(@sale_id)).details
  _ = @auctioneer.send(Server.sales.update(@sale_id, Edit.of(was, on_day(was.title, day))))
}

pub fn Yard.sale_page(self) -> Text { "/sales/{@sale_id}" }

pub fn Yard.kind(self, name: Str) -> kinds.Kind {
  all = @auctioneer.send(Server.kinds.list())
  copy all.first_where(kind => kind.details.name == name) else panic("there's no such kind")
}

// Whatever isn't given stays as it is.
pub fn Yard.edit_kind(self, kind_name: Str, name: KindName? = none, margin: Margin? = none) {
  kinds.Kind { id, details } = @kind(kind_name)
  wanted = kinds.Details {
    name: name else details.name,
    margin: margin.map(of_margin) else details.margin,
  }

  _ = @auctioneer.send(Server.kinds.update(id, Edit.of(details, wanted)))
}

pub fn Yard.set_margin(self, kind_name: Str, margin: Margin) {
  @edit_kind(kind_name, margin: margin)
}

pub fn Yard.rename(self, kind_name: Str, name: KindName) { @edit_kind(kind_name, name: name) }

pub fn Yard.lines(self) -> List<Line> { @auctioneer.send(Server.board.lines(@sale_id)) }

// Lists more lots after the last, and returns them.
pub fn Yard.list(self, kind: Str, count: Int = 1, note: Str = "", head: Head = 1) -> List<Listing> {
  first = (@lines().last()?.entry.listing.number else 0) + 1
  @auctioneer.send(Server.lots.add(@sale_id, Run {
    kind_id: @kind(kind).id,
    first,
    count,
    head,
    note,
  }))

  @lines().map(line => line.entry.listing).filter(listing => listing.number >= first)
}

pub fn Yard.preview(self, text: Str) -> Plan {
  :ready(plan) =
    @auctioneer.send(Server.catalog.preview(@sale_id, text)) else panic("it has mistakes")
  plan
}

pub fn Yard.confirm(self, text: Str, shown: Plan) {
  @auctioneer.send(Server.catalog.confirm(@sale_id, text, Seen.of(shown)))
}

pub fn Yard.paste(self, text: Str) { @confirm(text, @preview(text)) }

// For the tests that copy a request and send it again. The second paste adds nothing, so it still
// works then.
pub fn Yard.paste_twice(self) {
  for _ in 0..2 { @paste("100, Lambs, 12") }
}

// The lot as an auctioneer's screen would have it now.
pub fn Yard.seen(self, lot: Listing) -> Seen<Entry> {
  line = copy @lines().first_where(it => it.entry.listing.id == lot.id) else panic("it has gone")
  Seen.of(line.entry)
}

pub fn Yard.close(self, lot: Listing) { @auctioneer.send(Server.scale.close(@seen(lot))) }

pub fn Yard.weigh(self, lot: Listing, weight: Weight) {
  @auctioneer.send(Server.scale.weigh(@seen(lot), weight))
}

// The call that a trainee's page makes, if it was showing the estimate `was`.
pub fn guess(lot: Listing, weight: Weight?, was: Weight? = none) -> ExportCall<WeightFigure?> {
  Server.estimates.save(Seen.of(lot), Edit.of(was.map(of_weight), weight.map(of_weight)))
}

// What a trainee is shown as their own estimate for each lot.
pub fn Yard.estimates_of(self, trainee: TestClient) -> List<Weight?> {
  trainee.send(Server.board.lines(@sale_id)).map(line => line.my_estimate)
}

pub fn Yard.withdraw(self, lot: Listing) { @auctioneer.send(Server.scale.withdraw(@seen(lot))) }

pub fn Yard.leftovers(self) -> List<Leftover> { @auctioneer.send(Server.leftovers.list(@sale_id)) }

// The call that an auctioneer's page makes, if it asked them about these lots.
pub fn Yard.finishing(self, shown: List<Leftover>) -> ExportCall<()> {
  Server.leftovers.withdraw(@sale_id, Seen.of(shown))
}

pub fn Yard.finish(self) { @auctioneer.send(@finishing(@leftovers())) }

pub fn Yard.correct(self, lot: Listing, was: Weight, weight: Weight) {
  change = Edit.of(of_weight(was), of_weight(weight))
  _ = @auctioneer.send(Server.scale.correct(lot.id, Seen.of(lot.head), change))
}

// The call that Edit this lot makes. Whatever isn't given stays as it is.
pub fn Yard.editing(
  self,
  lot: Listing,
  kind: Str? = none,
  head: Head? = none,
  note: Note? = none,
) -> ExportCall<lots.Details> {
  was = @auctioneer.send(Server.board.sheet(lot.id)).details
  kind_id = if kind is some(name) { @kind(name).id } else { was.kind_id }
  wanted = lots.Details { kind_id, head: head else was.head, note: note else was.note }
  Server.lots.update(lot.id, Edit.of(was, wanted))
}

// Returns the lot as it's then listed.
pub fn Yard.recount(self, lot: Listing, head: Head) -> Listing {
  Listing { ..lot, head: @auctioneer.send(@editing(lot, head: head)).head }
}

pub fn Yard.move(self, lot: Listing, kind: Str) { _ = @auctioneer.send(@editing(lot, kind: kind)) }

pub fn Yard.describe(self, lot: Listing, note: Note) {
  _ = @auctioneer.send(@editing(lot, note: note))
}

pub fn Yard.remove(self, lot: Listing) { @auctioneer.send(Server.lots.remove(@seen(lot))) }

pub fn Yard.revoke(self, held: Held?) {
  @auctioneer.send(Server.sign_off.revoke(Seen.of(held?.id else panic("there's no sign-off"))))
}

// Takes an open lot through the ring, with each of these estimates. If there's no reading, it's
// left waiting for the scale.
pub fn Yard.sell(self, lot: Listing, said: [(TestClient, Weight)], reading: Weight?) {
  for (trainee, estimate) in said { _ = trainee.send(guess(lot, estimate)) }
  @auctioneer.send(Server.scale.close(Seen.of(Entry { listing: lot, stage: :open })))
  if reading is some(weight) {
    @auctioneer.send(Server.scale.weigh(Seen.of(Entry { listing: lot, stage: :closed }), weight))
  }
}

// Lists and sells a lot for each of a trainee's estimates. At the usual reading, an estimate of 104
// is 4% heavy. Lots whose numbers are in `waiting` aren't weighed.
pub fn Yard.run(
  self,
  trainee: TestClient,
  kind: Str,
  estimates: [Weight],
  reading: Weight? = 100,
  waiting: [Int] = [],
) -> List<Listing> {
  listed = @list(kind, estimates.size)
  for i, lot in listed {
    @sell(lot, [(trainee, estimates[i])], if waiting.has(lot.number) { none } else { reading })
  }

  listed
}

// A run that's all left waiting for the scale.
pub fn Yard.queue(self, trainee: TestClient, kind: Str, estimates: [Weight]) -> List<Listing> {
  @run(trainee, kind, estimates, reading: none)
}

// Lists and sells a pen of lambs.
pub fn Yard.sell_pen(self, head: Head, total: Weight, said: [(TestClient, Weight)]) -> Listing {
  pen = copy @list("Lambs", head: head)[0]
  @sell(pen, said, total)
  pen
}

pub fn times(count: Int, estimate: Weight) -> List<Weight> { List.filled(count, estimate) }

pub fn standing_of(trainee: TestClient, kind: Str) -> Standing {
  all = trainee.send(Server.progress.report(trainee.send(Server.account.my_id()))).standings
  copy all.first_where(it => it.kind == kind) else panic("there's no such kind")
}

// The cells under one heading of a trainee's record.
pub fn column_of(tab: BrowserTab, heading: Str) -> List<Text> {
  at = tab.texts(css("th")).find_where(it => it.starts_with(heading)) else panic("no such column")
  tab.texts(css("td")).chunks(5).map(row => row[at])
}

// Signs in by the form, in a browser that's set to this language or time zone, and goes to
// `address`.
pub fn tab_abroad(name: Str, address: Str, language: Str? = none, zone: Str? = none) -> BrowserTab {
  tab = open_blank_tab()
  if language is some(tag) { tab.set_language(tag) }
  if zone is some(id) { tab.set_time_zone(id) }
  tab.visit(address)
  sign_in_by_form(tab, name, "a-password")
  tab
}
