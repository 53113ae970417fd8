# Reviews

## 2027-01-07, at b61825d
One bug, which only shows in a very large lot. Days below are in December 2026, at 08:00:00 UTC, in a
near lot at 2,400 cents a day. The airline has no spaces and no rent, unless it's said otherwise.

### Bug: in a very large lot, an old sweep can't be withdrawn, and a late one can't be sent
**Input,** all within the limits, on 2027-01-07:
1. 50,000 cars enter `north` at 2026-10-23T02:00:00Z, and stay.
2. Each night at 02:00, from October 24 to January 6, a sweep lists them all, in 25 parts of 2,000.
3. Two empty sweeps are sent by mistake, for October 24 at 03:00 and 04:00. Every car is `found_gone`.
4. The operator withdraws either one: `DELETE /lots/north/sweeps/:id`.

**The right answer** is 204, and then 74,400 cents for each car's December. README.md says that a
mistaken sweep can be withdrawn, and only that an old one "takes longer". NOTES.md says that sweeps
aren't held to the limits on stays, and its rule 5 allows them to be late.

**What it did:** 422 `over_cpu` after 10 seconds, on each of three tries, saying "ask for less at once",
which a withdrawal can't do. A gate event for another lot waited 9.8 seconds each time. December stayed
`ready` at 0 cents, and its bill was issued for 0.

It's the same with 20,000 cars and 360 nights. With 2,000 cars and 360 nights, it works in 0.35 seconds.
Sending is hit too: with 50,000 parked cars and no mistaken sweeps, one that was 30 nights late took
6 seconds, and one that was 44 nights late got the same 422. These are times of a `stet build`.

### For the owner to decide
Each of these is as README.md or NOTES.md says, and each was seen.
1. **A car that every sweep lists can park for nothing.** B enters on day 1. On day 2, two parts of a
   sweep are timed a minute apart, and neither has B. Every nightly sweep from day 3 on lists it. B
   stays `found_gone`, isn't doubtful, and December is billed at 0. Only `unmatched` shows it, until
   an exit or a check comes. Should later sweeps reopen the stay, or hold up the bill?
2. **Two airlines can pay for one car.** C enters for one airline on day 1, and its exit is missed. It
   parks for another from day 3 to day 13, and nightly sweeps list it. The second owes 24,000, and the
   first 28,200, mostly for the same days. Should another airline's entry end the first stay?
3. **A stray exit in a trip's own lot makes it free, and isn't listed.** A enters on day 1, is read at
   the exit 10 seconds later, and leaves on day 11. It costs 0 and not 24,000, with no disputed trip.
   A stray `absent` also makes it free, and is listed, but the bill is still issued.
4. **The read that's timed earlier counts, where the ticket says that the one we already have does.**
   This is the open question in NOTES.md. In the ticket's case 5, with E1's two entries sent in the
   other order and a bill between them, a double read turned a bill of 2,400 into a credit of 1,200.
5. **A withdrawal can't be undone.** If a true exit is withdrawn by mistake, sending it again gets 200
   and changes nothing. The car stays parked, and the reply doesn't say that the report is withdrawn.
   A withdrawn sweep that's sent again also gets 200.
6. **One unreadable plate refuses a whole sweep,** with a 400 that names it. Plates with a typeset
   dash (`AB–12`), Arabic digits or a Japanese dot (`・`) are refused, at gates too.
7. **A car with 10,000 reports then parks for nothing,** since both its entries and exits get 409.
8. **A parked car that an old build saved with `ẞ` holds up its airline's bills.** A check for it gets
   201 and doesn't settle it. Two sweeps that leave it out do.

### What else was tried, with nothing found
- 800 drawn histories of 70 steps around a month's end, against a new model written from NOTES.md:
  stays, sweeps, withdrawals, double reads, disputed trips, unmatched plates, totals and bills. Those
  and 400 more with tied reports read the same after a restart.
- Times with offsets, leap seconds and nanoseconds, the years 0 and 9999, and plates in many scripts.
- A stranger and each kind of key, on their own, another's and an unknown lot or airline. A revoked key.
- 64 copies of an event and of a bill at once, 60 reads of one exit at once, and a kill under load.
- A journal cut short, and a second server on the same data. Both refuse to start.
- Data from the builds at cab9284 and 796da42. Their issued bills read the same.
- A year of bills for 50,000 cars with the longest plates and names, and a car with 10,000 reports.
