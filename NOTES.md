# Notes

## Open questions
The brief leaves these open. Each says what the app does today. Settle the first before a release.

- **May a sign-off first appear when the latest ten are poor?** Today it can, since any ten in a row
  will do. Loosening a percentage, or weighing, correcting, withdrawing or moving an old lot, can
  sign off someone who has missed all of their latest ten. It's dated by the old sale, and the app
  says that form has slipped. The alternatives are to go only by the latest ten, so that sign-offs
  lapse, or to save a sign-off at the moment that the latest ten pass, so that it outlasts a
  mistyped reading or percentage unless an auctioneer can revoke it.
- **Private from whom?** Other trainees never see an estimate. Auctioneers see it only once the lot
  has been weighed, so that it can't sway the first reading and they can still coach from it. They
  can correct the reading after that, and the only check is that everyone sees what was first typed.
- **Can someone be signed off with fewer than ten estimates?** No. Eight out of eight isn't enough.
- **Which are the latest ten?** They go in the order that their lots closed, whatever order the
  readings were typed in. A withdrawn lot is left out. A closed lot that has no reading yet keeps its
  place, and holds up any sign-off that would include it.
- **Does a sign-off lapse?** Not through later misses. The app says when recent form has slipped.
- **Who sets the percentage, and does a change reach back?** An auctioneer sets it for each kind.
  Every estimate is judged by today's percentage and the lot's corrected reading, so changing either
  can give or take away a sign-off, and changing it back undoes that. A trainee who has been
  promoted can change it too, even where that gives them a sign-off.

## Rules that always hold
Who may do what:
- A **visitor** can only sign in or join. Anyone who has an email address may join, under any name,
  and is then a trainee.
- A **trainee** sees the sales, their lots and the scale readings, and enters their own estimates.
  They see their own errors and sign-offs, and nobody else's. They're never sent another's address.
- An **auctioneer** sets up kinds and sales, lists lots, closes them and types in readings. They see
  who has estimated a lot, and every trainee's errors and sign-offs. They don't estimate.
- An **admin** is an auctioneer who can also give out roles.

Estimates:
- No other trainee can see my estimate, and no auctioneer can until the lot has been weighed.
- Nobody but me can enter, change or take back my estimate.
- Once a lot closes, its estimates can't be added to, changed or removed, even from an old screen.
- A lot that has closed never opens again, and keeps its place in the order of closing.
- A lot has no reading until it has closed, and once it's weighed it never goes back to waiting.
- Withdrawing a lot is final.
- Nobody weighs, withdraws or changes the kind of a lot that they estimated, even after a promotion.
- A lot that has an estimate is never deleted, and a lot never changes its number or its sale.

Sign-offs:
- I'm signed off on a kind when some ten of my estimates for it in a row have all been weighed, and
  eight are within today's percentage of the true weight, and never otherwise.
- Exactly on the percentage counts as within it.
- A later miss doesn't take a sign-off away.

## Other rules
- A lot stays open until an auctioneer closes it, even after its sale's day. That sale stays at the
  top of the list, with a warning, until every lot is weighed or withdrawn.
- A trainee can change an estimate while its lot is open, or take it back by saving a blank. A lot
  that they skip doesn't count against them.
- A sale is in kilograms or pounds, and that can't be changed. Weights run from 1 to 99,999, in tenths.
- A record's Estimate and Scale columns sort by real weight, so 500 lb comes before 400 kg.
- A kind's percentage is from 0.5 to 25, and the usual kinds start at 5. No two kinds share a name,
  whatever its capitals, extra spaces or invisible characters.
- A lot's number is from 1 to 9999, and is used once in its sale, even if the lot is withdrawn.
- A lot can be removed only while it's open and has no estimates. Any other can be withdrawn, which
  is final, seals its estimates from auctioneers, and can give or take away a sign-off.
- If a lot's kind is changed, its estimates count toward the new kind.
- A corrected reading shows everyone what was first typed.
- A sign-off is dated by the sale of the last of its ten lots.
- Errors are rounded to the nearest tenth of a percent, except that a miss is never rounded onto the
  set percentage: 5.04% against 5% shows as 5.1%.
- A trainee "guesses heavy" on a kind if at least five of their latest ten are weighed, at least 70%
  of those are heavy, and their median error is 2% or more. The same goes for light. This goes by
  the errors as they're shown, so five of 1.95% each count as 2%. A median that falls between two
  tenths is rounded toward zero, so halfway from 1.9% to 2% isn't a lean.
- With a sign-off, a trainee is "still up to the standard" if eight of their latest ten are close,
  and has "slipped" if three are misses. Otherwise it's too soon to say, until more are weighed.
- The table of trainees leaves out anyone who is disabled, promoted or yet to accept an invitation.
  Where names in it read the same, whatever their capitals, extra spaces or invisible characters,
  each has its email address too.
