# Notes

## Open questions about the spec
- **Should a stray gate event in a trip's own lot be listed too?** By the rule below it isn't, though
  it can also make parking free. An exit at the very moment of the entry makes the whole trip cost
  nothing, and an entry or exit between the two leaves a shorter trip that nothing disputes. Only the
  stays' flags show it.

## Rules that must always hold
1. Covered cars never outnumber the contracted spaces.
2. A freed space goes to the overflow car that has waited longest since it arrived, and no car pays
   overflow while a space is free.
3. Each stay's covered and overflow minutes add up to its length.
4. A stay with no exit is flagged before it's billed, and is billed only for as long as the car was
   seen.
5. The same gate events and lot checks give the same stays, however late, often or out of order they
   arrive. Sending any of them again never changes a stay.
6. Nobody is charged twice: an issued bill never changes, and a month's bills add up to its latest
   total.
7. An airline's manager sees only that airline's cars and bills, and can change nothing.
8. A month's list has every disputed trip of that airline once, and nothing else, in whatever order
   the reports arrived.

## Other rules
- Bills are for calendar months in UTC. A contract's spaces and rates change only as a month begins.
- Nobody pays for parking before the airline's contract begins.
- A gate names the car's airline along with its plate.
- An airline's spaces are shared by all lots. A car is covered for the same rent in any of them.
- Seconds are dropped from both ends of a stay. Cars line up by their exact times, and then by plate.
- When a contract shrinks, the covered cars that arrived last go back to the front of the line,
  since their waiting still counts from arrival.
- Overflow is priced by the minute from a daily rate, and rounded down to a cent for each stay in
  each month. Rent is for the whole month, used or not.
- Terms may be set for a past month. If it was billed, it's then outdated.
- Late news about a billed month calls for a revision, which charges or credits only the difference.
- A stay with no entry begins when the car was first seen, so an exit alone costs nothing.
- A car with no exit keeps its place in line until it's found gone or seen again. Its stay then ends
  at its last sighting, and the cars behind it are covered as if it had left then.
- A stay is doubtful while its car should be parked, and hasn't been seen in this month or for a
  week. A month's bill waits until each car that should be parked has been seen since the month
  ended, or is known to have left. A stay that was ended by the car's return is flagged, but doesn't
  hold up a bill.
- A check that finds a car absent only affects a stay in that lot.
- One stray report outweighs both gates, and splits a stay into parts that may cost nothing, until
  it's withdrawn. Of two entries at the very same moment, the lot whose name is last keeps the car.
- A trip is a car's entry to a lot and a later exit from it, with no gate event of that car in that
  lot strictly between. It's disputed by an absent in that lot, or an entry, exit or present in
  another, strictly between the two, and by an entry to another lot at the very moment of its own.
  Withdrawn reports count for nothing.
- A disputed trip is listed in each month from its entry's to its exit's, and doesn't hold up a bill.
- Sightings of a car at the very same moment are read as present, exit, absent and then entry, and
  those of one kind by their lots' names. But a parked car's present and exit in its own lot come
  first, an entry and an exit of a car that wasn't parked in that lot make a stay of no minutes, and
  an entry that ties with the first check to find the car is that stay's entry.
- A report with the same car, lot, kind and time as an earlier one is a repeat, and isn't saved
  again, even if the first was withdrawn.
- A report is refused if it's over 5 minutes ahead of the server's clock, or over 366 days old.
- Plates ignore case, spaces, hyphens and dots, and have up to 16 letters and digits. The same plate
  under two airlines is two cars. Plates are shown in upper case, but ß and ẞ are both shown as ß.
- Stays are rebuilt from the reports when the server starts, so an upgrade can make a billed month
  outdated.
- A revision is issued only if the terms, or some stay's minutes or zone, have changed. Nothing is
  issued until the operator asks.
- A car may have 10,000 reports in its life, counting withdrawn ones. Past that, a report is only
  taken if it supplies a missing exit, ends a parked car's stay, or finds a doubtful car present.
- Gate and attendant keys have no quota.
- An airline may have 50,000 stays in a month. A report is refused if it would add a stay to any full
  month, even by making one longer. A withdrawal isn't held to that limit.
