# Notes

## Open questions about the spec
- **When did a car leave, if its exit was never reported?** We end the stay when the car was last
  seen, so an airline never pays for a guess. The airport loses the time after that, and limits the
  loss by checking its lots often.
- **Does a flag hold up a bill?** We say yes wherever a lot check could settle it: a car that should
  still be parked has to be seen, or found gone, after the month's end.
- **What if an event arrives after its month was billed?** We never change an issued bill. The month
  is issued again, and the new revision charges or credits only the difference.
- **What is a billing period?** We use calendar months in UTC, not the airport's local time.
  A contract's spaces and rates change only as a month begins.
- **How is a car tied to an airline?** We assume that the gate reads the crew's pass, and reports
  the airline with the plate.
- **Who has waited longest after a contract shrinks?** We count from arrival, so a car that lost its
  cover gets the next space ahead of one that has paid overflow for longer. Counting from the loss
  of cover would make each month depend on all of those before it.
- **Should one stray sighting outweigh both gates?** We say yes. A mistaken "absent", or a misread
  plate in another lot, splits a stay into flagged parts that may cost nothing, until the operator
  withdraws it. Of two entries at the very same moment, the lot whose name is last keeps the car.
  We could instead trust a matching entry and exit, or hold up the bill.
- **Must a lot check have a time?** We say no. But one that's retried with neither a time nor an
  `Idempotency-Key` is a new check, and can park a car that has just left, until the next check.
- **Should a car's limit of reports start again each year?** It's for life, and counts withdrawn
  reports, so a car that reaches it parks for nothing from then on.
- **How far are gate and attendant keys trusted?** They have no quota. One could use up an airline's
  stays for a month, or fill the store with "absent" checks of made-up plates.
- **Who pays for a car before its airline's contract begins?** Nobody: that month can't be billed.

## Rules that must always hold
1. Covered cars never outnumber the contracted spaces.
2. A freed space goes to the overflow car that has waited longest since it arrived, and no car pays
   overflow while a space is free.
3. Each stay's covered and overflow minutes add up to its length.
4. A stay with no exit is flagged before it's billed, and is billed only for as long as the car was
   seen.
5. The same gate events and lot checks give the same stays, however late, often or out of order they
   arrive.
6. Nobody is charged twice: an issued bill never changes, and a month's bills add up to its latest
   total.
7. An airline's manager sees only that airline's cars and bills, and can change nothing.

## Other rules
- An airline's spaces are shared by all lots. A car is covered for the same rent in any of them.
- Seconds are dropped from both ends of a stay. Cars line up by their exact times, and then by plate.
- When a contract shrinks, the covered cars that arrived last go back to the front of the line.
- Overflow is priced by the minute from a daily rate, and rounded down to a cent for each stay in
  each month. Rent is for the whole month, used or not.
- Terms may be set for a past month. If it was billed, it's then outdated.
- A stay with no entry begins when the car was first seen, so an exit alone costs nothing.
- A car with no exit keeps its place in line until it's found gone or seen again. Its stay then ends
  at its last sighting, and the cars behind it are covered as if it had left then.
- A stay is doubtful while its car should be parked, and hasn't been seen in this month or for a
  week. A stay that was ended by the car's return is flagged, but doesn't hold up a bill.
- A check that finds a car absent only affects a stay in that lot.
- Sightings of a car at the very same moment are read as present, exit, absent and then entry, and
  those of one kind by their lots' names. But a parked car's present and exit in its own lot come
  first, an entry and an exit of a car that wasn't parked in that lot make a stay of no minutes, and
  an entry that ties with the first check to find the car is that stay's entry.
- A report with the same car, lot, kind and time as an earlier one is a repeat, and isn't saved
  again, even if the first was withdrawn. A lot check with no time is made now, so it's a new check
  each time that it's sent.
- A report is refused if it's over 5 minutes ahead of the server's clock, or over 366 days old.
- Plates ignore case, spaces, hyphens and dots, and have up to 16 letters and digits. The same plate
  under two airlines is two cars.
- Stays are rebuilt from the reports when the server starts, so an upgrade can make a billed month
  outdated.
- A revision is issued only if the terms, or some stay's minutes or zone, have changed. Nothing is
  issued until the operator asks.
- A car may have 10,000 reports. Past that, a report is only taken if it supplies a missing exit, ends
  a parked car's stay, or finds a doubtful car present.
- An airline may have 50,000 stays in a month. A report is refused if it would add a stay to any full
  month, even by making one longer. A withdrawal isn't held to that limit.
