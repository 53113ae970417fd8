# Notes

## Open questions about the spec
None.

## Rules that must always hold
1. Covered cars never outnumber the contracted spaces.
2. A freed space goes to the overflow car that has waited longest since it arrived, and no car pays
   overflow while a space is free.
3. Each stay's covered and overflow minutes add up to its length.
4. A stay with no exit is flagged before it's billed, and is billed only for as long as the car was
   seen.
5. The same gate events, lot checks and sweeps give the same stays, however late, often or out of
   order they arrive, and after a restart. Sending any of them again never changes a stay.
6. Nobody is charged twice: an issued bill never changes, and a month's bills add up to its latest
   total.
7. A billed month always has terms.
8. An airline's manager sees only that airline's cars and bills, and can change nothing.
9. A month's list has every trip of that airline that a report or two sweeps dispute, once, and nothing
   else, in whatever order they arrived or were withdrawn.
10. A sweep never adds or removes a stay, or makes a car's stays overlap. It moves only an end that no
    gate reported, only outward, and only to a standing sweep of that lot that lists the plate.
11. A double read makes no stay, flag or charge, and disputes no trip. It's kept, and its car's page
    names the event that counts for it.

## Other rules
These are the rules that neither SPEC.md nor README.md gives.

### Bills
- Bills are for calendar months in UTC, and nobody pays for parking before the airline's contract begins.
- An airline's spaces are shared by all lots. A car is covered for the same rent in any of them.
- Seconds are dropped from both ends of a stay. Cars line up by their exact times, and then by plate.
- When a contract shrinks, the covered cars that arrived last go back to the front of the line,
  since their waiting still counts from arrival.
- Overflow is priced by the minute from a daily rate, and rounded down to a cent for each stay in
  each month. Rent is for the whole month, used or not.
- A stay that was ended by its car's return is flagged, but doesn't hold up a bill.
- A billed month is outdated, and gets a revision, only if its terms or some stay's minutes or zone have
  changed. Terms may be set for a past month.

### Stays
- Stays are worked out from the reports first. One with no entry begins when the car was first seen, so
  an exit alone costs nothing. A car with no exit keeps its place in line until it's found gone or seen
  again. Its stay then ends when it was last seen, and the cars behind it are covered as if it had left
  then. A check that finds a car absent only affects a stay in that lot.
- Then, taking a car's stays in order, the standing sweeps of each stay's lot fill in its missing ends,
  and it gains the flag `swept` if either time moved. A plate in a sweep counts for every airline that
  has it.
  - No exit: go forward through the sweeps strictly after the last sighting, and strictly before the
    report that ended the stay, if any. Each that lists the plate moves `last_seen` to its time. At
    two in a row that don't, stop, and the ending becomes `found_gone`.
  - No entry: go backward through the sweeps strictly before the stay began. Each that lists the plate
    moves `began` to its time. Stop at two in a row that don't. Use only sweeps strictly after the
    previous stay's `last_seen`, as filled in, and strictly after every absent of that car in that lot
    that's earlier than the stay.
- Sightings of a car at the very same moment are read as present, exit, absent and then entry, and
  those of one kind by their lots' names. So of two entries, the lot whose name is last keeps the car.
  There are three exceptions:
  - A parked car's present and exit in its own lot come first.
  - An entry and an exit of a car that wasn't parked in that lot make a stay of no minutes.
  - An entry that ties with the first check to find the car is that stay's entry. But if the tie has
    already ended that stay with no exit, as an absent in that lot does, the entry begins a new stay.
- A trip is a car's entry to a lot and a later exit from it, with no gate event of that car in that
  lot strictly between. A report disputes it if it's an absent in that lot, or an entry, exit or present
  in another, strictly between the two. So does an entry to another lot at the very moment of its own.
- For a sweep's unmatched plates, a stay of any airline's car counts, on what's known now. It runs from
  `began` through `last_seen`, or onward if the car is still parked.

### What's taken
- Plates ignore case, spaces, hyphens and dots, and have up to 16 letters and digits. They're shown in
  upper case, but ß and ẞ are both shown as ß.
- A report with the same car, lot, kind and time as an earlier one is a repeat, and so is a sweep with
  the same lot, time and set of plates. A repeat isn't saved again, even if the first was withdrawn. A
  withdrawn report or sweep is kept, and counts for nothing.
- A report or a sweep is refused if it's over 5 minutes ahead of the server's clock, or over 366 days
  old, unless it's a repeat.
- A car may have 10,000 reports in its life, counting withdrawn ones and double reads. Past that, a
  report is only taken if it supplies a missing exit, ends a parked car's stay, or finds a doubtful
  car present.
- An airline may have 50,000 stays in a month. A report is refused if it would add a stay to any full
  month, even by making one longer. A withdrawal isn't held to that limit.
- Those two limits judge a report by the stays as filled in. A sweep isn't among a car's reports, and is
  held to neither.
- A sweep may list no plates, and a plate that it lists twice counts once.

### Lists
- The `after` of a month's list of sweeps may be a sweep of another month in that lot. Only the month's
  own sweeps that follow it are listed.
