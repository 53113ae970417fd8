# Notes

## Open questions about the spec
- **When did a car leave, if its exit was never reported?** We end the stay when the car was last
  seen, so an airline never pays for a guess. The airport loses the time after that, and limits the
  loss by checking its lots often.
- **Does a flag hold up a bill?** We say yes wherever a lot check could settle it: a car that should
  still be parked has to be seen, or found gone, after the month's end.
- **What if an event arrives after its month was billed?** We never change an issued bill. The month
  is issued again, and the new revision charges or credits only the difference.
- **What is a billing period?** We use calendar months in UTC, not the airport's local time.
  A contract's spaces and rates change only as a month begins.
- **How is a car tied to an airline?** We assume that the gate reads the crew's pass, and reports
  the airline with the plate.

## Rules that must always hold
1. Covered cars never outnumber the contracted spaces.
2. A freed space goes to the overflow car that has waited longest, and no car pays overflow while
   a space is free.
3. Each stay's covered and overflow minutes add up to its length.
4. A stay with no exit is flagged before it's billed, and is billed only for as long as the car was
   seen.
5. The same gate events and lot checks give the same stays, however late, often or out of order they
   arrive.
6. Nobody is charged twice: an issued bill never changes, and a month's bills add up to its latest
   total.
7. An airline's manager sees only that airline's cars and bills, and can change nothing.
