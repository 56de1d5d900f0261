# Reviews

## 9 January 2027, at 507efdb

### Bug: a trainee's tab crashes on a sale with thousands of open lots
- **Input.** An auctioneer lists the sale from the ticket's case 6: 9,999 open lots of ewes, each with a description of 120 characters. A trainee signs in and presses that sale in the list.
- **Right answer.** The trainee sees the lots within seconds, and can enter an estimate. NOTES.md allows lots 1 to 9999 and says that a trainee sees a sale's lots, and the owner's own case has a sale of this size. An auctioneer's screen for the same sale opens in 4 s.
- **What it did.** After 17 s and about 3.5 GB, Chromium's tab crashed, with no lot shown. So no trainee can estimate anything in that sale, and the filter by kind is on the screen that won't open. A short description makes no difference. Once the sale has been finished, a trainee opens it in 4 s.

This was the built server and Chromium 156, on a machine with 8 cores and 24 GB. The wait grows much faster than the sale does:

| Open lots | A trainee's screen opens in | The tab's memory |
|-|-|-|
| 1,000 | 1.8 s, or 4.6 s with the processor slowed four times, as for a phone | 0.4 GB |
| 2,000 | 4.4 s | 0.7 GB |
| 3,000 | 9 s | 1.2 GB |
| 5,000 | 24 s | 2.6 GB |
| 6,000 | 76 s | 3.5 GB |
| 7,000 or 9,999 | It crashes | 3.5 GB |

### For the owner to decide
These follow NOTES.md, so they aren't counted as bugs.
1. **Should Finish sale be offered before a sale's day?** Next week's sale offers it, and the question gives neither the sale's name nor its day. One wrong confirmation withdraws its whole catalog. Pasting that again skips every lot, and the sale can't be removed, so it stays in trainees' list as coming up, beside the new sale that has to replace it.
2. **Should Finish sale say whom it signs off?** Ann is 20% heavy on ten ewes, has an eleventh waiting, and is promoted. She sets ewes to 25%, another auctioneer finishes the sale, and she puts it back to 5%. She's now "Signed off at 25%" with 0 of 10 close, and the question doesn't mention sign-offs.
3. **Should a sign-off that has stopped counting be shown to auctioneers?** Ann earns one at a mistyped 25%, and a wrong correction then hides it, along with its Revoke button. When the reading is put right, she's signed off at 25% again, and nobody is told.

### What else was tried, with no bug found
- **Finishing.** Sixty races between two confirmations, a reading and an estimate each saved one consistent outcome. Killing the server at seven moments during or just after finishing 9,999 lots left all of them withdrawn or none. Going Back before the question appears withdraws nothing. In Chromium, case 6 took 1.8 s to ask and 2.9 s to finish.
- **Privacy and roles.** A visitor and a trainee were refused the leftovers, and a trainee was refused another's progress and record. A trainee's open tab is sent nothing when another saves an estimate. Typing isn't shown to the next person who signs in on a device. An auctioneer can't take over an admin's invitation or a trainee's account by inviting the same address.
- **Old screens.** An estimate from two devices, a save that arrives 40 s late, and a recount, a move or a new percentage while a dialog is open overwrote nothing.
- **Odd input.** Weights such as "1,240", "42,5" and "1.240" in English, German and French were read rightly or refused. So were catalogs with bare carriage returns, empty cells and odd numbers, and sales in the years 27 and 9999.
- **A long day.** Two tabs followed 200 lots of a sale of 1,000 through the ring, and neither fell behind or grew.
- **Screens.** A sale's screen doesn't scroll sideways from 320 to 1,920 px. "1,240.5 lb a head" takes one line from 900 px up, and two in a trainee's list at 810 px. Changing the filter clears an estimate or a reading that hasn't been saved, and a notice quotes it.
