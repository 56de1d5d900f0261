# Notes

## Open questions
The brief leaves these open. Each says what the app does today.

- **Private from whom?** Other trainees never see an estimate. Auctioneers see it only once the lot
  has been weighed, so that it can't sway the reading and they can still coach from it.
- **Can someone be signed off with fewer than ten estimates?** No. Eight out of eight isn't enough.
- **Which are the latest ten?** They go in the order that their lots closed, whatever order the
  readings were typed in. A withdrawn lot is left out. A closed lot that has no reading yet keeps its
  place, and holds up any sign-off that would include it.
- **Does a sign-off lapse?** Not through later misses. The app says when recent form has slipped.
- **Who sets the percentage, and does a change reach back?** An auctioneer sets it for each kind.
  Every estimate is judged by today's percentage and the lot's corrected reading, so changing either
  can give or take away a sign-off, and changing it back undoes that.

## Rules that always hold
Who may do what:
- A **visitor** can only sign in or join. Whoever joins is a trainee.
- A **trainee** sees the sales, their lots and the scale readings, and enters their own estimates.
  They see their own errors and sign-offs, and nobody else's.
- An **auctioneer** sets up kinds and sales, lists lots, closes them and types in readings. They see
  who has estimated a lot, and every trainee's errors and sign-offs. They don't estimate.
- An **admin** is an auctioneer who can also give out roles.

Estimates:
- No other trainee can see my estimate, and no auctioneer can until the lot has been weighed.
- Nobody but me can enter, change or take back my estimate.
- Once a lot closes, its estimates can't be added to, changed or removed, even from an old screen.
- A lot that has closed never opens again, and keeps its place in the order of closing.
- A lot has no reading until it has closed.
- Nobody types in the reading for a lot that they estimated, even after a promotion.
- A lot that has an estimate is never deleted, and a lot never changes its number or its sale.

Sign-offs:
- I'm signed off on a kind when eight of my latest ten estimates for it are within the set percentage
  of the true weight, and never otherwise.
- Exactly on the percentage counts as within it.
- A later miss doesn't take a sign-off away.
