# Notes

## Open questions
None.

## Rules that always hold
Who may do what:
- A **visitor** can only sign in or join. Anyone who has an email address may join, under any name,
  and is then a trainee.
- A **trainee** sees the sales, their lots and the scale readings, and can estimate any open lot of
  any sale that the limits allow. They see their own errors and sign-offs, and nobody else's. They're
  never sent another's address.
- An **auctioneer** sets up kinds and sales, lists lots, closes them and types in readings. They see
  who has estimated a lot, and every trainee's errors and sign-offs. They don't estimate.
- An **admin** is an auctioneer who can also give out roles. Nobody's role is changed from People
  without a question that names them.
- Nobody weighs, corrects, withdraws, recounts or changes the kind of a lot that they estimated, even
  after a promotion. Nor can they finish a sale in which that lot is left over.

Estimates:
- No other trainee can see my estimate, and an auctioneer can only while the lot is weighed. No
  recount or sign-off lets anyone learn one that they couldn't see before.
- Nobody but me can enter, change or take back my estimate, and a recount leaves it as it was.
- Once a lot closes, its estimates can't be added to, changed or removed, even from an old screen.
- My estimate is close exactly when it's within the percentage of the lot's total divided by its head
  count. Exactly on the percentage counts as within it.
- A lot closing never costs anyone what they're typing for another.

Lots:
- A lot that has closed never opens again, and keeps its place in the order of closing.
- A lot has no reading until it has closed, and once it's weighed it never goes back to waiting.
- Withdrawing a lot is final.
- A lot never changes its number or its sale, and a sale never changes its unit.
- A lot that has an estimate is never deleted, and nor is a sale or a kind that has a lot.
- No reading or count makes a lot's average less than 1.
- A paste adds exactly the lots that its preview showed, or none.
- Finishing a sale withdraws exactly the lots that the auctioneer confirmed, or none. It never changes
  a weighed lot, or a lot in another sale.

Sign-offs:
- I'm only ever given a sign-off at a moment when eight of my deciding ten are within the set
  percentage, apart from one carried over.
- I lose it only if an auctioneer revokes it, or fewer than eight of its own ten still stand.
- Once I'm signed off, I've "slipped" if three of my latest ten are misses. That's blamed on my form
  if three are also misses at my sign-off's own percentage, unrounded, and only otherwise on today's
  tighter standard. My card says which, and the table of trainees has "Signed off, slipping" or
  "Signed off, below today's standard" to match.

## Other rules
Sign-offs:
- **The deciding ten** are a trainee's latest ten for the kind, in the order that their lots closed,
  ending at their newest weighed lot. Withdrawn lots are left out. They pass if there are ten, and
  eight are weighed and within today's percentage. A waiting lot among them isn't close.
- **Earning it.** Whenever a closed lot that they estimated is weighed, corrected, withdrawn, or moved
  into or out of the kind, a trainee who then isn't signed off on it becomes so if the deciding ten
  pass. Recounting a weighed lot is a correction. Nothing else gives one: not a new percentage, a new
  description, a reading or a count that's saved unchanged, a recount of a lot that's waiting, or
  anything that's done to an open or withdrawn lot. When a sale is finished, this is decided once all
  of its leftovers have gone.
- **Keeping it.** It remembers its ten lots and the percentage that it was earned at, and is dated by
  the sale of the last of them. That percentage is shown wherever its date is.
- **Mistaken evidence.** While fewer than eight of its ten are weighed lots of that kind, within its
  own percentage, the trainee isn't signed off. It returns if that's put right, unless a new one has
  been earned, which replaces it.
- **Revoking it.** An auctioneer can revoke one from the trainee's record on that kind, after
  confirming. It's then gone for good, though another can be earned, even from the same ten lots. An
  old screen can't revoke a newer one. One that doesn't stand isn't shown, so it has no button.
- **Old data.** The first start on data from before sign-offs were saved carries over each one that
  the old program showed, at the kind's percentage at that time. Its lots are the first ten in a row
  that had all been weighed, with eight close.

Scores and charts:
- Scores, charts and leans go by today's percentage, and by each lot's kind, reading and count as
  they've been corrected. A lot that a trainee skips doesn't count against them.
- Errors are rounded to the nearest tenth of a percent, except that a miss is never rounded onto the
  set percentage: 5.04% against 5% shows as 5.1%.
- A trainee "guesses heavy" on a kind if at least five of their latest ten are weighed, at least 70%
  of those are heavy, and their median error is 2% or more. The same goes for light. This goes by
  the errors as they're shown, so five of 1.95% each count as 2%. A median that falls between two
  tenths is rounded toward zero, so halfway from 1.9% to 2% isn't a lean.
- With a sign-off, a trainee is "still up to the standard" if eight of their latest ten are close. If
  they're neither that nor slipped, it's too soon to say, until more are weighed.
- Without one, they're told how many close estimates in a row are sure to earn it, even if every
  waiting lot is a miss. That's at least one, unless one of their lots is waiting for the scale.
- A score with nothing weighed yet reads like "1 waiting for the scale".
- A chart runs to 10, 20, 30 or 40% each way: the least that fits its percentages and its errors of up
  to 40%. A larger error is drawn at the end as off the chart. A typical error's line stops there too.
- A record's chart gives the days of its first and last lots together, under its left end.
- A record's Estimate and Scale columns sort by real weight per head, so 500 lb comes before 400 kg.
- The table of trainees leaves out anyone who is disabled, promoted or yet to accept an invitation.
  Where names in it read the same, whatever their capitals, extra spaces or invisible characters,
  each has its email address too.

Kinds, sales and lots:
- A kind's percentage is from 0.5 to 25, and the usual kinds start at 5. Any auctioneer can set it,
  even one who was a trainee.
- No two kinds share a name, whatever its capitals, extra spaces or invisible characters.
- A sale is in kilograms or pounds. Weights run from 1 to 99,999, in tenths.
- A lot's number is from 1 to 9999, and is used once in its sale, even if the lot is withdrawn.
- A lot stays open until an auctioneer closes it, even after its sale's day. That sale stays at the
  top of the list, with a warning, until every lot is weighed or withdrawn.
- A trainee can change an estimate while its lot is open, or take it back by saving a blank.
- A lot can be removed only while it's open and has no estimates. Any other can be withdrawn.
- An auctioneer may correct a reading after seeing its estimates. Everyone sees what was first typed.

Pens:
- A lot has from 1 to 500 head, and 1 unless it's given, as every old lot has. One with more is a pen,
  and shows its count wherever it's listed. It's one estimate among the ten.
- Trainees estimate a pen's average per head. Auctioneers type the scale's total, and see its average
  as they type.
- Errors and who was nearest go by the unrounded average. Screens show the total, and the average to
  the nearest tenth with halves up.
- An auctioneer can recount a lot at any stage. A screen with the old count then can't estimate,
  close, weigh, correct, withdraw or remove it.
- While a weighed lot's count differs from the one that it was first weighed with, everyone sees both.
  Withdrawing it drops that first count along with its reading.

Pasting a catalog:
- An auctioneer can paste from 1 to 1,000 lots, counting any that are skipped. Each line has a number,
  a kind, a head count and a description, and the last two may be blank or missing.
- A line with a tab splits at tabs, and any other at commas. Fields are trimmed. The description is the
  rest of the line, with tabs as spaces. Quotation marks are ordinary text. Numbers are plain digits.
- Blank lines are skipped, and so is the first other line if its first field is "Lot" in any capitals.
  Both count toward line numbers. A line of only commas isn't blank.
- Kinds match whatever their capitals, extra spaces or invisible characters. An unknown kind is a
  mistake. So is each later line that repeats a number, even if the first was a mistake or is skipped.
- A lot that the sale already has, even a withdrawn one, is skipped if its kind, its count today and
  its description are the same, and is otherwise a mistake. The saved description is compared as if it
  had been pasted, so a space at its end makes no difference.
- With any mistake, nothing is added, the text stays, and each bad line is listed with its first fault.
- Otherwise a preview shows the lots and head to be added, and how many lots are skipped. Confirming is
  refused unless the same text would still give that preview, with the very same kinds.

Finishing a sale:
- A sale's **leftovers** are its lots that are open or waiting for the scale. While it has any, its
  screen offers auctioneers Finish sale, from its day onward by the reader's own calendar. The server
  doesn't check the day. Finishing withdraws them all, whatever the filter.
- It asks first, giving the sale's name and day, how many are open and how many are waiting, and
  saying that it can't be undone.
- Confirming is refused if a leftover has since been listed, removed, closed, weighed or withdrawn, or
  has another kind, count or description. The refusal names one such lot, and what happened to it.
- No other change stops it: not an estimate, a change to another lot or to the sale, a kind's new name
  or percentage, or a change that has been undone, such as a lot that was listed and then removed.
- A finished sale isn't locked. Lots can still be added, and readings corrected.

A large sale:
- If more than 200 lots pass the filter, a sale's screen shows 200 at a time, to auctioneers too. It
  then has buttons for the earlier and later ones, and Go to lot, which starts them at that lot.
- Go to lot refuses a number that the sale hasn't got, or that the filter hides.
- The filter and the tally cover the whole sale. Choosing a kind goes back to its first lot.
- A lot with unsaved typing stays on the screen beside those 200, so long as it passes the filter.

Roles:
- The question about a role gives the person's name, their address and the new role. For an admin, it
  adds that they could demote or disable any other admin. Cancelling changes nothing.
- Inviting someone again with another role is a change of role, so it asks too. From a screen that
  hasn't heard of the first invitation, it's refused, as it is while they're disabled. A first
  invitation doesn't ask, whatever its role.

Forms:
- A whole weight or percentage is shown without ".0", in a field or a notice too.
- If someone else changes what I've begun to edit, my next Save is refused, and says so. I only have to
  choose between mine and theirs for a field that we've both changed.
