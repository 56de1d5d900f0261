# Reviews

## 9 January 2027, at 507efdb

### Bug: a trainee's tab crashes on a sale with thousands of open lots
- **Input.** An auctioneer lists the sale from the ticket's case 6: 9,999 open lots of ewes, each with a description of 120 characters. A trainee signs in and presses that sale in the list.
- **Right answer.** The trainee sees the lots within seconds, and can enter an estimate. NOTES.md allows lots 1 to 9999 and says that a trainee sees a sale's lots, and the owner's own case has a sale of this size. An auctioneer's screen for the same sale opens in 4 s.
- **What it did.** After 17 s and about 3.5 GB, Chromium's tab crashed, with no lot shown. So no trainee can estimate anything in that sale, and the filter by kind is on the screen that won't open. A short description makes no difference. Once the sale has been finished, a trainee opens it in 4 s.

This was the built server and Chromium 156, on a machine with 8 cores and 24 GB. The wait grows much faster than the sale does:

| Open lots | A trainee's screen opens in | The tab's memory |
|-|-|-|
| 1,000 | 1.8 s, or 4.6 s with the processor slowed four times, as for a phone | 0.4 GB |
| 2,000 | 4.4 s | 0.7 GB |
| 3,000 | 9 s | 1.2 GB |
| 5,000 | 24 s | 2.6 GB |
| 6,000 | 76 s | 3.5 GB |
| 7,000 or 9,999 | It crashes | 3.5 GB |

### For the owner to decide
These follow NOTES.md, so they aren't counted as bugs.
1. **Should Finish sale be offered before a sale's day?** Next week's sale offers it, and the question gives neither the sale's name nor its day. One wrong confirmation withdraws its whole catalog. Pasting that again skips every lot, and the sale can't be removed, so it stays in trainees' list as coming up, beside the new sale that has to replace it.
2. **Should Finish sale say whom it signs off?** Ann is 20% heavy on ten ewes, has an eleventh waiting, and is promoted. She sets ewes to 25%, another auctioneer finishes the sale, and she puts it back to 5%. She's now "Signed off at 25%" with 0 of 10 close, and the question doesn't mention sign-offs.
3. **Should a sign-off that has stopped counting be shown to auctioneers?** Ann earns one at a mistyped 25%, and a wrong correction then hides it, along with its Revoke button. When the reading is put right, she's signed off at 25% again, and nobody is told.

### What else was tried, with no bug found
- **Finishing.** Sixty races between two confirmations, a reading and an estimate each saved one consistent outcome. Killing the server at seven moments during or just after finishing 9,999 lots left all of them withdrawn or none. Going Back before the question appears withdraws nothing. In Chromium, case 6 took 1.8 s to ask and 2.9 s to finish.
- **Privacy and roles.** A visitor and a trainee were refused the leftovers, and a trainee was refused another's progress and record. A trainee's open tab is sent nothing when another saves an estimate. Typing isn't shown to the next person who signs in on a device. An auctioneer can't take over an admin's invitation or a trainee's account by inviting the same address.
- **Old screens.** An estimate from two devices, a save that arrives 40 s late, and a recount, a move or a new percentage while a dialog is open overwrote nothing.
- **Odd input.** Weights such as "1,240", "42,5" and "1.240" in English, German and French were read rightly or refused. So were catalogs with bare carriage returns, empty cells and odd numbers, and sales in the years 27 and 9999.
- **A long day.** Two tabs followed 200 lots of a sale of 1,000 through the ring, and neither fell behind or grew.
- **Screens.** A sale's screen doesn't scroll sideways from 320 to 1,920 px. "1,240.5 lb a head" takes one line from 900 px up, and two in a trainee's list at 810 px. Changing the filter clears an estimate or a reading that hasn't been saved, and a notice quotes it.

## 9 January 2027, a second look, at 1a23570

This looked where the review above didn't, with the built server and Chromium. It found one small bug, which loses nothing. The code hasn't changed since that review, so its crash is still open.

### Small bug: a false conflict over a whole percentage, which then shows as "3.0"
- **Input.** Ewes are at 5%. An auctioneer opens Edit Ewes and changes only the name. Another sets ewes to 3%. The first presses Save, and then Use theirs.
- **Right answer.** They're told that the percentage has changed, and the next Save works, as it does when the other sets 7.5%. The percentage reads "3", since NOTES.md says that a whole weight or percentage is shown without ".0", in a field too.
- **What it did.** Under a field that they never touched, and that already read "3", it said "This changed to “3.0” while you were editing", and refused every Save until they chose Keep mine or Use theirs. Both of those save 3%, and Use theirs puts "3.0" in the field. A real conflict in Correct the reading likewise quotes "621.0".

### For the owner to decide
NOTES.md allows these, so they aren't counted as bugs.
1. **Should Make admin ask first?** It sits between Make auctioneer and Disable, and one press does it. Anyone may join, so a slip can make a stranger an admin, who can then disable the owner.
2. **Should a card always blame a tighter percentage?** Ann is signed off at 5%, and is then 50% heavy ten times running. Once ewes are set to 4.5%, her card says "0 of 10 close. That's below today's tighter standard", though she'd have missed all ten at 5% too.
3. **Should two trainees with one name be told apart everywhere?** Only the table of trainees and People give their addresses. A lot's sheet, a record and "Revoke ann's sign-off on Ewes?" read the same for both, and nobody can change their name after joining.
4. **Should Save work before the page has finished loading?** With an empty cache and a 240 kbit/s connection, a sale's fields show about three seconds before its script comes. Save, Record or Sign in does nothing if it's pressed then, and no notice says so. The typing stays, the button still says Save, and a second press works. A trainee who doesn't look again has no estimate when the lot closes. With the script cached, it saved.

### What else was tried, with no bug found
- **Screens left open.** Nine tabs followed about 600 random estimates, readings, corrections, recounts, moves, withdrawals, revokes and changes of kind, in two runs that each had a restart. At all 44 checks, each tab matched a fresh one, charts included.
- **A whole class.** Forty simulated trainees followed a sale of 1,000 lots and estimated together. With 400,000 earlier estimates, no save took over 40 ms, and a restart took 3 s and gave the same table of trainees. With 160,000, a reading reached them all within 0.4 s.
- **A slow connection.** Closing one lot while typing another's reading didn't move the focus. Typing during a save or a preview is refused, and quoted in a notice. Unsaved weights go back to the right lot after Back or a reload, and not into a lot that has become a pen.
- **Accounts.** Joining, a wrong code and a reset link all work from the page, and the link works once. A demoted auctioneer's open sheet isn't shown the estimates when its lot is weighed, and a disabled trainee's screen is hidden. Forty races between two admins demoting each other always left one. ADMIN_EMAIL doesn't promote a trainee or bring back a disabled admin.
- **Mail.** Addresses that the relay refuses, defers or hangs on don't hold up other invitations. With no mail settings, inviting is refused with the reason.
- **Saved data.** A second server on the same folder is refused, and so is a journal that's damaged, empty or missing. One that's cut short starts from the earlier state, and says so in the log. Backups weren't tried, since `stet deploy docker` doesn't run on this machine.
- **Sorting, dates and names.** A record's five columns sort rightly, with mixed units and several pages. "Today" follows the reader's time zone. The filter keeps kinds such as "Cows & calves", "A+B 100%" and "All" through a reload.
- **Looks.** On a phone 360 px wide, an admin's People screen scrolls sideways, with Disable cut off and Delete wholly off the screen. A sale's or a trainee's name that's one very long word makes some other screens scroll too.
