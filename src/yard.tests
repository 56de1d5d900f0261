// What the scenes share: a yard with a sale under way.
import server/scenarios { TestClient }
import ./account { signed_in }
import ./board { Line }
import ./kinds
import ./lots { Run }
import ./sales { on_day }

// Ruth is the yard's first admin, and so an auctioneer.
pub data Yard { ruth: TestClient, sale_id: Text }

// The yard has the usual kinds, each at 5%, and a sale in kilograms that has no lots yet.
pub fn open_yard() -> Yard {
  ruth = signed_in("admin")
  ruth.send(Server.kinds.add_usual())
  sale_id = ruth.send(Server.sales.add(on_day("Store sale"), :kg))
  Yard { ruth, sale_id }
}

pub fn Yard.sale_page(self) -> Text { "/sales/{@sale_id}" }

pub fn Yard.kind(self, name: Str) -> kinds.Kind {
  all = @ruth.send(Server.kinds.list())
  copy all.first_where(kind => kind.details.name == name) else panic("there's no such kind")
}

pub fn Yard.lines(self) -> List<Line> { @ruth.send(Server.board.lines(@sale_id)) }

// Lists more lots after the last, and returns them.
pub fn Yard.list(self, kind: Str, count: Int = 1, note: Str = "") -> List<lots.Listing> {
  first = (@lines().last()?.listing.number else 0) + 1
  @ruth.send(Server.lots.add(@sale_id, Run { kind_id: @kind(kind).id, first, count, note }))
  @lines().map(line => line.listing).filter(listing => listing.number >= first)
}
