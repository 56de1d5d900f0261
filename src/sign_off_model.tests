// Plays untidy sales at random, and after each step compares a trainee's sign-offs with a plain
// model. That's written from the rules in NOTES.md, and shares no code with the server.
import random { Rng }
import server/scenarios { TestClient }
import ../share/measures { Percent, Weight }
import ./account { joined }
import ./lots { Listing }
import ./main { play }
import ./yard { Yard, guess, open_yard, standing_of }

with scenarios

const kind_names: List<Text> = ["Calves", "Cows"]
const heads = [1, 24, 25, 30]

// A lot that has closed. A kind is its place in `kind_names`, and a reading is the lot's total.
data Sold { listing: Listing, kind: Int, estimate: Int, reading: Int?, is_withdrawn: Bool = false }

// `ten` has places in the model's `lots`.
data Earned { ten: List<Int>, margin: Int }

data Model {
  lots: List<Sold> = [],  // In the order that they closed.
  margins: List<Int> = [5, 5],
  earned: List<Earned?> = [none, none],
}

fn Model.count_close(self, kind: Int, ten: [Int], margin: Int) -> Int {
  ten.map(i => @lots[i]).count(lot => {
    lot.kind == kind
      and not lot.is_withdrawn
      and lot.reading is some(reading)
      and (lot.estimate * lot.listing.head - reading).abs() * 100 <= margin * reading
  })
}

fn Model.sign_off(self, kind: Int) -> Earned? {
  earned = try @earned[kind]
  if @count_close(kind, earned.ten, earned.margin) >= 8 { earned } else { none }
}

fn Model.deciding_ten(self, kind: Int) -> List<Int> {
  var ten = List<Int>()
  for i, lot in reverse @lots {
    is_queued = ten.is_empty() and lot.reading is none
    if lot.kind == kind and not lot.is_withdrawn and not is_queued and ten.size < 10 {
      ten.insert(0, i)
    }
  }

  ten
}

fn Model.consider(edit self, kind: Int) {
  (ten, margin) = (@deciding_ten(kind), @margins[kind])
  if @sign_off(kind) is none and ten.size == 10 and @count_close(kind, ten, margin) >= 8 {
    @earned[kind] = Earned { ten, margin }
  }
}

fn kg(whole: Int) -> Weight { Weight.units(whole * 10) }

fn one_of(edit chance: Rng, choices: [Int]) -> Int { choices[chance.below(choices.size)] }

fn sell(edit model: Model, yard: Yard, ann: TestClient, edit chance: Rng) {
  kind = one_of(edit chance, [0, 0, 0, 0, 0, 1])
  estimate = one_of(edit chance, [100, 100, 100, 100, 100, 100, 95, 104, 107, 130])
  listing = copy yard.list(kind_names[kind], head: one_of(edit chance, heads))[0]
  yard.sell(listing, [(ann, kg(estimate))], none)
  model.lots.push(Sold { listing, kind, estimate, reading: none })
  if chance.chance(0.8) { weigh(edit model, yard, model.lots.size - 1, 100) }
}

// Corrects the reading if there is one.
fn weigh(edit model: Model, yard: Yard, i: Int, average: Int) {
  lot = copy model.lots[i]
  reading = average * lot.listing.head
  if lot.is_withdrawn { return }
  match lot.reading {
    none => yard.weigh(lot.listing, kg(reading))
    some(was) => yard.correct(lot.listing, kg(was), kg(reading))
  }

  model.lots[i].reading = reading
  if lot.reading != reading { model.consider(lot.kind) }
}

fn withdraw(edit model: Model, yard: Yard, i: Int) {
  lot = copy model.lots[i]
  yard.withdraw(lot.listing)
  model.lots[i].is_withdrawn = true
  if not lot.is_withdrawn { model.consider(lot.kind) }
}

// Every waiting lot goes at once, and only then is either kind considered.
fn finish(edit model: Model, yard: Yard) {
  var kinds = List<Int>()
  for edit lot in model.lots {
    if lot.reading is none and not lot.is_withdrawn {
      lot.is_withdrawn = true
      kinds.push(lot.kind)
    }
  }

  if not kinds.is_empty() { yard.finish() }
  for kind in kinds { model.consider(kind) }
}

fn move(edit model: Model, yard: Yard, i: Int, kind: Int) {
  lot = copy model.lots[i]
  yard.move(lot.listing, kind_names[kind])
  model.lots[i].kind = kind
  if lot.kind != kind and not lot.is_withdrawn {
    for either in [lot.kind, kind] { model.consider(either) }
  }
}

fn recount(edit model: Model, yard: Yard, i: Int, head: Int) {
  lot = copy model.lots[i]
  model.lots[i].listing = yard.recount(lot.listing, head)
  if head != lot.listing.head and lot.reading is not none and not lot.is_withdrawn {
    model.consider(lot.kind)
  }
}

test "a sign-off comes and goes just when the rules say" (seed: u16) {
  set_time_limit(5m)
  play(() => {
    (yard, ann) = (open_yard(), joined("ann"))
    var model = Model {}, chance = random.new(seed)
    for _ in 0..12 { sell(edit model, yard, ann, edit chance) }
    for _ in 0..102 {
      (lot, kind) = (chance.below(model.lots.size), chance.below(2))
      match chance.below(14) {
        0..=2 => sell(edit model, yard, ann, edit chance)
        3..=5 => weigh(edit model, yard, lot, one_of(edit chance, [100, 100, 120]))
        6 => withdraw(edit model, yard, lot)
        7 => move(edit model, yard, lot, kind)
        8 => if model.sign_off(kind) is not none {
          yard.revoke(standing_of(ann, kind_names[kind]).sign_off)
          model.earned[kind] = none
        }
        9 | 10 => recount(edit model, yard, lot, one_of(edit chance, heads))
        11 => finish(edit model, yard)
        else => {
          model.margins[kind] = one_of(edit chance, [3, 5, 7])
          yard.set_margin(kind_names[kind], Percent.units(model.margins[kind] * 10))
        }
      }

      for i, name in kind_names {
        (shown, expected) = (standing_of(ann, name).sign_off, model.sign_off(i))
        expect shown?.lot_ids == expected.map(it => it.ten.map(at => model.lots[at].listing.id))
        expect shown?.margin.units == expected.map(it => it.margin * 10)
      }
    }
  })
}
