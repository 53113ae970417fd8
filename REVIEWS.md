# Reviews

## 2027-01-07, at b61825d
One bug, which only shows in a very large lot. Days below are in December 2026, at 08:00:00 UTC, in a
near lot at 2,400 cents a day. The airline has no spaces and no rent, unless it's said otherwise.

### Bug: in a very large lot, an old sweep can't be withdrawn, and a late one can't be sent
**Input,** all within the limits, on 2027-01-07:
1. 50,000 cars enter `north` at 2026-10-23T02:00:00Z, and stay.
2. Each night at 02:00, from October 24 to January 6, a sweep lists them all, in 25 parts of 2,000.
3. Two empty sweeps are sent by mistake, for October 24 at 03:00 and 04:00. Every car is `found_gone`.
4. The operator withdraws either one: `DELETE /lots/north/sweeps/:id`.

**The right answer** is 204, and then 74,400 cents for each car's December. README.md says that a
mistaken sweep can be withdrawn, and only that an old one "takes longer". NOTES.md says that sweeps
aren't held to the limits on stays, and its rule 5 allows them to be late.

**What it did:** 422 `over_cpu` after 10 seconds, on each of three tries, saying "ask for less at once",
which a withdrawal can't do. A gate event for another lot waited 9.8 seconds each time. December stayed
`ready` at 0 cents, and its bill was issued for 0.

It's the same with 20,000 cars and 360 nights. With 2,000 cars and 360 nights, it works in 0.35 seconds.
Sending is hit too: with 50,000 parked cars and no mistaken sweeps, one that was 30 nights late took
6 seconds, and one that was 44 nights late got the same 422. These are times of a `stet build`.

### For the owner to decide
Each of these is as README.md or NOTES.md says, and each was seen.
1. **A car that every sweep lists can park for nothing.** B enters on day 1. On day 2, two parts of a
   sweep are timed a minute apart, and neither has B. Every nightly sweep from day 3 on lists it. B
   stays `found_gone`, isn't doubtful, and December is billed at 0. Only `unmatched` shows it, until
   an exit or a check comes. Should later sweeps reopen the stay, or hold up the bill?
2. **Two airlines can pay for one car.** C enters for one airline on day 1, and its exit is missed. It
   parks for another from day 3 to day 13, and nightly sweeps list it. The second owes 24,000, and the
   first 28,200, mostly for the same days. Should another airline's entry end the first stay?
3. **A stray exit in a trip's own lot makes it free, and isn't listed.** A enters on day 1, is read at
   the exit 10 seconds later, and leaves on day 11. It costs 0 and not 24,000, with no disputed trip.
   A stray `absent` also makes it free, and is listed, but the bill is still issued.
4. **The read that's timed earlier counts, where the ticket says that the one we already have does.**
   This is the open question in NOTES.md. In the ticket's case 5, with E1's two entries sent in the
   other order and a bill between them, a double read turned a bill of 2,400 into a credit of 1,200.
5. **A withdrawal can't be undone.** If a true exit is withdrawn by mistake, sending it again gets 200
   and changes nothing. The car stays parked, and the reply doesn't say that the report is withdrawn.
   A withdrawn sweep that's sent again also gets 200.
6. **One unreadable plate refuses a whole sweep,** with a 400 that names it. Plates with a typeset
   dash (`AB–12`), Arabic digits or a Japanese dot (`・`) are refused, at gates too.
7. **A car with 10,000 reports then parks for nothing,** since both its entries and exits get 409.
8. **A parked car that an old build saved with `ẞ` holds up its airline's bills.** A check for it gets
   201 and doesn't settle it. Two sweeps that leave it out do.

### What else was tried, with nothing found
- 800 drawn histories of 70 steps around a month's end, against a new model written from NOTES.md:
  stays, sweeps, withdrawals, double reads, disputed trips, unmatched plates, totals and bills. Those
  and 400 more with tied reports read the same after a restart.
- Times with offsets, leap seconds and nanoseconds, the years 0 and 9999, and plates in many scripts.
- A stranger and each kind of key, on their own, another's and an unknown lot or airline. A revoked key.
- 64 copies of an event and of a bill at once, 60 reads of one exit at once, and a kill under load.
- A journal cut short, and a second server on the same data. Both refuse to start.
- Data from the builds at cab9284 and 796da42. Their issued bills read the same.
- A year of bills for 50,000 cars with the longest plates and names, and a car with 10,000 reports.

## 2027-01-07, at be366df
A second look, where the review above didn't. Two bugs, which both need a very large lot. No wrong bill
was found that NOTES.md rules out. Days, rates and times are as above.

### Bug 1: no sweep can be sent, even on time, once many long-parked cars have no entry
**Input,** all within the limits, as when a lot is already full before its gates begin to report:
1. Each night at 02:00, from 2026-01-13 to 2026-12-28, a sweep of `north` lists the same 20,000 plates,
   in 10 parts of 2,000. No gate has reported those cars.
2. A check finds each one `present` on day 28. Each stay now begins on January 13, as it should.
3. The attendant sends the first part of the next sweep, timed on day 29, on January 1, or now.

**The right answer** is 201, and soon. README.md says that a sweep takes "about 10 ms for 2,000 parked
cars, however many sweeps came before it, and under a second if it changes 50,000 stays". Only one that's
sent long after its time may take longer. If the same cars have entries, that part takes 0.07 seconds, and
December is then billed.

**What it did:** 422 `over_cpu` after 10 seconds, at each of those times, and for a second part too. A gate
event for another lot waited 9.9 seconds each time. December's bill got 409 `doubtful_stays`, which no
sweep could then settle.

It's the same with 50,000 cars and 60 nights. With 2,000 cars and 350 nights it works, but every new sweep
takes 260 ms, against 15 ms if the cars have entries. Unlike the bug in the review above, this needs no
late or withdrawn sweep, so try both after mending either.

### Bug 2: a month with millions of unmatched plates can't have its sweeps listed
**Input:** `north` is swept 9 times a day through December, in 10 parts of 2,000. The 20,000 plates, such as
`AB00001`, belong to no airline's car, as in a lot that's shared with the public. Then
`GET /lots/north/sweeps?month=2026-12`.

**The right answer** is 200 and the list. Neither README.md nor NOTES.md limits the sweeps in a month, and
only this list shows the unmatched plates, or the id of a sweep to withdraw if its reply wasn't kept.

**What it did:** 507 `over_memory`, saying "ask for less at a time", though a month is the least that can
be asked for. With 8 sweeps a day it works, and sends 50 MB in half a second.

### For the owner to decide
Each of these was seen, and none breaks a rule in NOTES.md.
1. **An airline pays for weeks in which every sweep shows that its car was away.** A enters on day 1, and
   its exit on day 3 is missed. So is its return on day 28, and it exits on day 30. The 25 nightly sweeps
   from day 4 to day 28 leave it out. It's billed 69,600 for one stay, with no flag and no disputed trip.
   One `absent` check on day 15 cuts that to 7,200. In a drawn year with 3% of gate events missed, 14 of
   30,625 stays joined two trips in this way, and none was flagged. Should two sweeps in a row that leave
   a car out dispute its trip?
2. **Terms that are set for the wrong month can't be removed.** An airline has 10 spaces at 9,000. Terms
   for December are sent by mistake, and put right by sending the old ones for December. Later, it goes to
   20 spaces "from that month on", in November. December and January are still priced at 10 spaces, for
   90,000 and not 180,000. Should the operator be able to remove a month's terms?
3. **A month can become outdated after it has left the list of months.** Reports may be 366 days old, but
   the list has this month and the 11 before. A trip from 2026-01-20 to 25 that was sent on 2027-01-07 added
   12,000 to a billed month, which only showed with `?through=`.
4. **A gate whose clock is 6 minutes fast loses its events,** unless it sends them again later. An entry
   got 422 `in_the_future`, and the car's page got 404.
5. **`/healthz` says `ok` while nothing can be saved.** That's so when memory or the disk is full (507), and
   when the data folder was replaced under the server (503). A monitor wouldn't see that gate events are
   being refused.

### What else was tried, with nothing found
- A drawn year of 900 cars, 3 airlines and 2 lots, with missed events, nightly sweeps in parts, and contracts
  that shrink and grow. One server got it in order. Another got it shuffled, from 16 callers at once, with
  repeats and 5% of the reads doubled. Their statements for all 12 months were the same.
- In that year, each stay lay within a trip that the car really made, apart from the 14 above. Each ended
  stay's minutes added up across months, and occupancy agreed with the statements at about 850 minutes.
- 130 revisions of a bill of 50,000 stays, 48 callers reading it at once, and then a kill.
- An upgrade from e888206 with 30,000 double reads, killed four times as it started. The issued bill read
  the same, and the statement matched that of an upgrade that wasn't killed.
- A limit on the size of files, standing in for a full disk: just what got 201 was there after a kill.
  A full memory, data behind a link, a data folder replaced in use, and a flipped bit in the journal.
- Each of 131,756 Unicode letters as a plate: every spelling that's shown reads back as itself.
- Idempotency keys shared between gates and reused after a revocation, paths and queries that name another
  airline or lot, odd queries and JSON, withdrawing twice, and a plate of a megabyte.
