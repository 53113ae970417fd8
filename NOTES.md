# Notes

## Open questions about the spec
None.

## Rules that must always hold
1. Covered cars never outnumber the contracted spaces.
2. A freed space goes to the overflow car that has waited longest since it arrived, and no car pays
   overflow while a space is free.
3. Each stay's covered and overflow minutes add up to its length.
4. A stay with no exit is flagged before it's billed, and is billed only for as long as the car was
   seen.
5. The same gate events, lot checks and sweeps give the same stays, however late, often or out of
   order they arrive, and after a restart. Sending any of them again never changes a stay.
6. Nobody is charged twice: an issued bill never changes, and a month's bills add up to its latest
   total.
7. An airline's manager sees only that airline's cars and bills, and can change nothing.
8. A month's list has every trip of that airline that a report or two sweeps dispute, once, and nothing
   else, in whatever order they arrived or were withdrawn.
9. A sweep never adds or removes a stay, moves an end that a gate reported, or makes a car's stays
   overlap.
10. A sweep moves an end only outward, and only to a standing sweep of that lot that lists the plate.
11. A double read makes no stay, flag or charge, and disputes no trip.
12. Every double read is kept, and its car's page names the event that counts for it.
13. Removing terms never changes an issued bill, or leaves a billed month without terms.

## Other rules
- Bills are for calendar months in UTC. A contract's spaces and rates change only as a month begins.
- Nobody pays for parking before the airline's contract begins.
- A gate names the car's airline along with its plate.
- An airline's spaces are shared by all lots. A car is covered for the same rent in any of them.
- Seconds are dropped from both ends of a stay. Cars line up by their exact times, and then by plate.
- When a contract shrinks, the covered cars that arrived last go back to the front of the line,
  since their waiting still counts from arrival.
- Overflow is priced by the minute from a daily rate, and rounded down to a cent for each stay in
  each month. Rent is for the whole month, used or not.
- Terms may be set or removed for a past month. A billed month whose terms change is then outdated.
- When a month's terms are removed, those before them run on. An airline's earliest can't be removed.
- Late news about a billed month calls for a revision, which charges or credits only the difference.
- A stay with no entry begins when the car was first seen, by a report or a sweep, so an exit alone
  costs nothing.
- A car with no exit keeps its place in line until it's found gone or seen again. Its stay then ends
  at its last sighting, by a report or a sweep, and the cars behind it are covered as if it had left
  then.
- A stay is doubtful while its car should be parked, and hasn't been seen in this month or for a
  week. A month's bill waits until each car that should be parked has been seen since the month
  ended, or is known to have left. A stay that was ended by the car's return is flagged, but doesn't
  hold up a bill.
- A check that finds a car absent only affects a stay in that lot.
- One stray report outweighs both gates, and splits a stay into parts that may cost nothing, until
  it's withdrawn. Of two entries at the very same moment, the lot whose name is last keeps the car.
- A trip is a car's entry to a lot and a later exit from it, with no gate event of that car in that
  lot strictly between. It's disputed by an absent in that lot, or an entry, exit or present in
  another, strictly between the two, and by an entry to another lot at the very moment of its own.
  Withdrawn reports count for nothing.
- A trip is also disputed if two standing sweeps of its lot in a row, both strictly between its entry
  and exit, don't list the plate. Its `missed_at` is the first sweep of the earliest such pair. That
  changes no stay or charge.
- A stray gate event in a trip's own lot doesn't dispute it, and isn't listed, though it can cut the
  charge. Only the stays' flags show it.
- A disputed trip is listed in each month from its entry's to its exit's, and doesn't hold up a bill.
- Sightings of a car at the very same moment are read as present, exit, absent and then entry, and
  those of one kind by their lots' names. But a parked car's present and exit in its own lot come
  first, an entry and an exit of a car that wasn't parked in that lot make a stay of no minutes, and
  an entry that ties with the first check to find the car is that stay's entry.
- A report with the same car, lot, kind and time as an earlier one is a repeat, and isn't saved
  again, even if the first was withdrawn.
- A gate event is a double read if its car has an event that counts, in the same lot and direction,
  timed up to 60 seconds before it. Exactly 60 is within, and the seconds are never measured from
  another double read. It isn't one if another standing report of that car, apart from double reads,
  is timed from the one to the other, both ends included. Lot checks are never double reads. Of a
  gate's two reads, the one that's timed earlier counts, whichever arrives first.
- Stays, the line for spaces, trips and bills are worked out without double reads. Which events those
  are follows from the standing reports, so a late report or a withdrawal can change it.
- A report or a sweep is refused if it's over 5 minutes ahead of the server's clock, or over 366 days
  old, unless it's a repeat.
- Plates ignore case, spaces, hyphens and dots, and have up to 16 letters and digits. The same plate
  under two airlines is two cars. Plates are shown in upper case, but ß and ẞ are both shown as ß.
- Stays are rebuilt from the reports and sweeps when the server starts, so an upgrade can make a
  billed month outdated.
- A revision is issued only if the terms, or some stay's minutes or zone, have changed. Nothing is
  issued until the operator asks.
- A car may have 10,000 reports in its life, counting withdrawn ones and double reads. Past that, a
  report is only taken if it supplies a missing exit, ends a parked car's stay, or finds a doubtful
  car present.
- Gate and attendant keys have no quota.
- An airline may have 50,000 stays in a month. A report is refused if it would add a stay to any full
  month, even by making one longer. A withdrawal isn't held to that limit.
- A sweep lists 0 to 2,000 different plates, and each counts for every airline that has it. Sweeps
  with the same lot and time count as one. One with the same lot, time and set of plates as an earlier
  one is a repeat, even if the first was withdrawn. A withdrawn sweep is kept, and counts for nothing.
- Stays are worked out from the reports first. Then, taking a car's stays in order, the sweeps of each
  stay's lot fill in its missing ends, and it gains the flag `swept` if either time moved.
  - No exit: go forward through the sweeps strictly after the last sighting, and strictly before the
    report that ended the stay, if any. Each that lists the plate moves `last_seen` to its time. At
    two in a row that don't, stop, and the ending becomes `found_gone`.
  - No entry: go backward through the sweeps strictly before the stay began. Each that lists the plate
    moves `began` to its time. Stop at two in a row that don't. Use only sweeps strictly after the
    previous stay's `last_seen`, as filled in, and strictly after every absent of that car in that lot
    that's earlier than the stay.
- Sweeps aren't among a car's reports, and aren't held to the limits on reports or stays. Those limits
  judge a report by the stays as filled in.
- A sweep's plate is unmatched if no airline's car with that plate has a stay in that lot at that
  time, on what's known now. A stay runs from `began` through `last_seen`, or onward if still parked.
- A month's sweeps are listed 200 at a time, each part counting as one. `after` may be any sweep of the
  lot, even a withdrawn one or one of another month, and only the month's sweeps that follow it are listed.
