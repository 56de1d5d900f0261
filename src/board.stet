// A sale's lots, as the person who is asking may see them.
import fields
import server/backend { Staff, User }
import ../share/measures { Head, Margin, Weight }
import ./access
import ./account
import ./find_lots
import ./kinds
import ./lots { Entry }
import ./marking { Mark }
import ./sales { Sale }
import ./state { Lot, State }

pub data Line {
  entry: Entry,
  turn: Int,  // Lots that closed later have higher turns.
  my_estimate: Weight?,
  my_mark: Mark?,
  estimate_count: Int,  // This is always 0 for a trainee.
}

// One trainee's go at a lot. It has no estimate or mark until the lot has been weighed.
pub data Attempt { trainee_id: Text, name: Text, estimate: Weight?, mark: Mark? }

pub Attempt is fields.Fields

// All that an auctioneer may see of one lot.
pub data Sheet {
  sale: Sale,
  entry: Entry,
  details: lots.Details,
  margin: Margin,
  attempts: List<Attempt>,
}

// Gives them in the order of their numbers.
export query lines(user: User, db: State, sale_id: Text) -> List<Line> {
  find_lots.in_sale(db.lots, sale_id).map(((id, lot)) => line(db, user, id, lot))
}

pub fn line(db: State, user: User, id: Str, lot: Lot) -> Line {
  claim if succeeds { result.my_estimate == access.saved_estimate(db, user.id, id) }
  claim if succeeds and user.role < 1 { result.estimate_count == 0 }

  my_estimate = access.estimate(db, user, user.id, id)
  Line {
    entry: lots.entry(db, id, lot),
    turn: lot.turn,
    my_estimate,
    my_mark: lots.mark(db, lot, my_estimate),
    estimate_count: access.estimators(db, user, id).size,
  }
}

// Puts the nearest estimate first, or goes by name while they're sealed.
export query sheet(staff: Staff, db: State, lot_id: Text) -> Sheet {
  // Nobody is listed above someone whose estimate was nearer to the unrounded weight per head.
  claim if succeeds and db.lots.row(lot_id) is some(sold) and sold.stage is :weighed(reading) {
    every i in 0..result.attempts.size {
      every j in 0..i {
        if result.attempts[j].estimate is some(above)
            and result.attempts[i].estimate is some(below) {
          (above.units * sold.head - reading.weight.units).abs()
            <= (below.units * sold.head - reading.weight.units).abs()
        }
      }
    }
  }

  (user, lot) = (User.of_staff(staff), lots.find(db, lot_id))
  attempts = access.estimators(db, user, lot_id).map(trainee_id => {
    estimate = access.estimate(db, user, trainee_id, lot_id)
    name = account.name_of(db, trainee_id)
    Attempt { trainee_id, name, estimate, mark: lots.mark(db, lot, estimate) }
  })

  Sheet {
    sale: sales.find(db, lot.sale_id),
    entry: lots.entry(db, lot_id, lot),
    details: lots.details(lot),
    margin: kinds.find(db, lot.kind_id).margin,
    attempts: attempts.sorted_by(it => (distance(it, lot.head), it.name[..])),
  }
}

// In tenths over the whole lot, or 0 while it's sealed. A mark's error is too rounded to rank by.
fn distance(attempt: Attempt, head: Head) -> Int {
  mark = attempt.mark else return 0
  estimate = attempt.estimate else return 0
  (estimate.units * head - mark.reading.units).abs()
}
