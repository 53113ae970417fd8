# Shared Parking Allowance

An HTTP service that meters each airline's cars against its contracted number of airport spaces.
Gates report entries and exits, in any order. Cars beyond the contracted number pay a near or remote
overflow rate until a space is freed. Attendants settle doubtful stays with lot checks, and sweep whole
lots to fill in what the gates missed. Managers get a monthly bill that explains each car's minutes.
NOTES.md has the rules that must always hold, and the details that this page leaves out.

## Running it

    stet build
    export OPERATOR_TOKEN=a-long-secret-of-your-own
    tmp/main &

It listens on `HOST` (127.0.0.1) and `PORT` (8080), and saves its data in `DATA` (data/). All of the
data is also kept in memory. This bills two cars that shared one space last month:

    api() { curl -s "127.0.0.1:8080$1" -H "Authorization: Bearer $OPERATOR_TOKEN" "${@:2}"; echo; }
    month=$(date -u -d "$(date -u +%Y-%m-01) -1 day" +%Y-%m)
    gate() {
      api /lots/north/events --json \
        '{"airline":"kite","plate":"'$1'","direction":"'$2'","at":"'$month-$3':00:00Z"}'
    }

    api /lots --json '{"lot":"north","zone":"near"}'
    api /airlines --json '{"airline":"kite","title":"Kite Air"}'
    api /airlines/kite/contract/$month -X PUT --json \
      '{"spaces":1,"rent_cents_per_space":9000,"near_cents_per_day":2400,"remote_cents_per_day":1200}'
    gate AB1 entry 01T08; gate CD2 entry 02T08; gate CD2 exit 05T08; gate AB1 exit 03T08
    api /airlines/kite/bills/$month -X POST   # 11400 cents: the rent, and a day's overflow for CD2
    api /airlines/kite/bills/$month
    api /keys --json '{"holder":"Ann","grant":{"manager":"kite"}}'

## Upgrading

Settle any car saved with `ẞ` in its plate before upgrading. That letter is read as `ß`, and saved
plates aren't renamed, so no event, check or withdrawal can reach such a car afterwards. One of its
reports that's sent again would count for the plate with `ß`.

Trips are found in older data when the server starts, along with the reports and sweeps that dispute
them. An older build then refuses that data, so take a backup first. The same goes for the stays that
sweeps may fill in. Finding those adds to the first start: up to about 16 seconds for 50,000 cars.

Double reads are found in older data at startup too, which can make a billed month outdated. The bills
that were issued read as before.

## Routes

Callers send a bearer token. The operator may use every route, and gives out the other keys. A
`gate` or `attendant` key is for one lot, and a `manager` key for one airline. Times are RFC 3339,
months are like 2027-03, and money is in cents. A failure has an `error` code and a `message`.
Every gate event, lot check and sweep needs its `at`, so it's safe to send one again.

| Route | Who | What |
|-|-|-|
| `POST /lots` | operator | Adds `{lot, zone}`, where the zone is `near` or `remote` |
| `POST /airlines` | operator | Adds `{airline, title}` |
| `PUT /airlines/:airline/contract/:month` | operator | Sets the terms from that month on |
| `DELETE /airlines/:airline/contract/:month` | operator | Removes the terms that begin in that month |
| `POST /keys`, `GET /keys`, `DELETE /keys/:id` | operator | Issues, lists and revokes keys |
| `POST /airlines/:airline/bills/:month` | operator | Issues the month's bill, or a revision |
| `DELETE /airlines/:airline/cars/:plate/reports/:id` | operator | Withdraws a mistaken event or check |
| `DELETE /lots/:lot/sweeps/:id` | operator | Withdraws a mistaken sweep |
| `POST /lots/:lot/events` | gate | Reports `{airline, plate, direction, at}`: an `entry` or `exit` |
| `GET /lots/:lot/doubtful-stays` | attendant | Lists the cars to look for |
| `POST /lots/:lot/checks` | attendant | Reports `{airline, plate, found, at}`: `present` or `absent` |
| `POST /lots/:lot/sweeps` | attendant | Reports `{at, plates}`: all of the plates in the lot |
| `GET /lots/:lot/sweeps?month=` | attendant | The month's first 200 sweeps, or the next `&after=` one |
| `GET /airlines/:airline` | manager | The contract |
| `GET /airlines/:airline/occupancy` | manager | The parked cars in line, now or `?at=` a time |
| `GET /airlines/:airline/cars/:plate` | manager | A car's stays, and the reports behind them |
| `GET /airlines/:airline/statements/:month` | manager | The month's charges on what's known now |
| `GET /airlines/:airline/disputed-trips/:month` | manager | The month's trips that a report or two sweeps dispute |
| `GET /airlines/:airline/bills` | manager | The status of the last 12 months, or those `?through=` one |
| `GET /airlines/:airline/bills/:month` | manager | The latest bill, or `?revision=` an earlier one |
| `GET /healthz` | anyone | Whether the server is up |

A stay's `ending` is `exited`, `still_parked`, `found_gone` or `seen_again`, and its `flags` may have
`no_entry`, `no_exit` and `swept`. A month's `status` is `month_not_over`, `doubtful_stays`, `ready`,
`billed` or `outdated`.

When a month's terms are removed, those before them run on, which can make billed months outdated.
That gets 404 if no terms begin then, and 409 `first_terms` for the airline's earliest.

## Double reads

A gate's camera sometimes reads a car twice at the barrier. A gate event is a **double read** if its
car has an event that counts, in the same lot and direction, up to 60 seconds earlier. The seconds are
measured from the event that counts, so of entries at 08:00:00, 08:00:40 and 08:01:20, only the second
is one. It isn't one if another standing report of that car, apart from double reads, is timed from the
one to the other, both ends included. Lot checks are never double reads.

A double read is saved and answered like any event, and is held to the same limit on reports. But
stays, the line for spaces, disputed trips and bills are worked out without it. The car's page lists it
with `double_of`, the id of the event that counts. Other reports, and withdrawn ones, have no such field.

**The read that's timed earlier counts, even if it arrives second,** so that a bill never depends on
the order of arrival. If the event that counts is withdrawn, or a late report falls between the two,
the double read may count after all. Any of those can make a billed month outdated.

## Sweeps

A sweep lists the plates in a lot at one time, whatever their airlines. Here the gate missed EF3's
entry, so its stay would cost nothing. With the sweep it runs from the 6th, and is flagged `swept`:

    gate EF3 exit 08T08
    api /lots/north/sweeps --json '{"at":"'$month'-06T02:00:00Z","plates":["EF3","ZZ9"]}'
    api /airlines/kite/cars/EF3
    api "/lots/north/sweeps?month=$month"   # ZZ9 is unmatched

**A sweep should cover the whole lot,** since leaving a plate out counts too: a parked car that two
sweeps in a row don't list is `found_gone`. One request takes up to 2,000 plates, in up to 1 MiB. Send
a larger lot in parts that all have the same `at`, and they count as one sweep.

Sweeps only move the ends of a stay that no gate saw, and never make a stay. A late or withdrawn one
can make a billed month outdated. The list is `{"sweeps": [...]}`, with each standing sweep as
`{id, at, plates, unmatched}`, by time and then arrival. `plates` is how many different plates it has.
`unmatched` has those with no stay in that lot at that time, which are the cars to look into.

A reply has 200 sweeps at most, each part counting as one. If more remain, it also has `next`, the last
one's id. Add `&after=` and that id for the sweeps that follow, even if that one has since been
withdrawn. An id that the lot doesn't have gets 404.

Gate events wait while a sweep is saved or withdrawn. These are the times of one request, on a
`stet build` with 4 cores, where every night's sweep lists all of the cars in parts of 2,000:

| Cars | Nights | Request | Time |
|-|-|-|-|
| 2,000 | 365 | A sweep that's on time, or an old one's withdrawal | 0.02 s |
| 20,000 | 350 | A part that's on time, where no car has an entry | 0.1 s for the first, then 0.02 s |
| 20,000 | 360 | A late part or a withdrawal that changes no stay or trip | 0.1 s |
| 20,000 | 360 | One that changes every car's stay or trip | 0.4 to 1.5 s |
| 50,000 | 75 | A late part or a withdrawal that changes no stay or trip | 0.2 s |
| 50,000 | 75 | One that changes every car's stay or trip | 0.8 to 1.5 s |
| 50,000 | 360 | One that changes every car's stay or trip | 2 to 5 s |

A request is refused with 422 `over_cpu` after 10 seconds, which none of these came to.

## Disputed trips

**One stray report can make a trip free.** A mistaken `absent`, or a plate that's misread in another
lot, outweighs both of the trip's gates, since the reports can't settle who is right. That doesn't
hold up the bill. So before billing a month, look at its `disputed_trips` in the list of months, which
is the length of its list of disputed trips, and withdraw the reports that are wrong.

**Two trips can be billed as one,** if the gates miss a car's exit and its return. So a trip is also
disputed if two sweeps of its lot in a row, both strictly between its entry and exit, don't list the
plate. It then has `missed_at`, the time of the first sweep of the earliest such pair. That changes no
stay or charge, and holds up no bill. **A shorter absence, which misses only one sweep or none, goes
unnoticed,** and is billed. To settle such a trip:
- If the car was away and you know when, send the missing exit and entry.
- If you don't know when, send an `absent` check timed at `missed_at`. The airline then pays only for
  as far as the sweeps follow the car from each gate. The trip stays listed, with that check.
- If the car was there, send another part for one of the two sweeps, with the same `at`, that lists the
  plate. Or withdraw a sweep that was a mistake. Any later pair then shows as `missed_at`.

The list is `{"trips": [...]}`, with each disputed trip that entered in or before the month and left
in or after it. A trip is `{plate, lot, entry, exit, reports}`, and they go by entry, plate and lot.
`reports` has each `{id, at, lot, seen}` that disputes it, in any month, by time, lot and `seen`. It's
empty if only sweeps do, and there's no `missed_at` if only reports do.

A stray gate event in the trip's own lot doesn't dispute it, though it can also cut the charge. Look
for those by the stays' flags.

## What's proved, and what isn't

A **sighting** is a gate event or a lot check. One **counts** unless it's withdrawn or a double read.

The proofs take Stet's store and calendar as right. They say that an answer is right, and not that
there will be one: a request may still panic or run out of time, and then it fails and saves nothing.

**Proved** of double reads (src/doubles.stet):
- The events that are left out as double reads are exactly those that the rule above describes.
- The same sightings count, in whatever order and however often each is given.

**Proved** of a car's stays, from the sightings that count and before any sweep (src/stays.stet):
- The same sightings give the same stays, in whatever order and however often each is given.
- Each stay begins and ends with a sighting of the car in that lot, and is flagged `no_exit` unless
  a gate saw it leave then. The same goes for `no_entry`.
- A car's stays don't overlap, and every sighting but an `absent` is in one. None runs through a gate
  event, a check that found the car missing or a sighting of it in another lot.
- An entry and a later exit from that lot are the ends of one unflagged stay, if nothing from the one
  to the other says that the car was missing, was elsewhere or passed a gate. If a check found the car
  in place of either gate, the stay reaches at least to that check.
- A car stays parked until something says that it left, and a sighting backs each stay's `ending`.

How sightings at the very same moment are read is only tested.

**Proved** of sweeps (src/gaps.stet, trails.stet, sweep.stet and parking.stet):
- Sending or withdrawing a sweep adds or removes no stay or trip. It changes no report, nor which trips
  the reports dispute.
- A sweep is only taken for a repeat if that lot and time already have one with just those plates.

**Partly proved** of sweeps. These rules are proved when a report is added or withdrawn, and at startup,
which work out a car's stays afresh. **When a sweep is sent or withdrawn, they're only tested,**
since other code then updates the stays.
- No end that a gate reported moves, and a car's stays don't overlap.
- An end moves only outward, to a standing sweep of that lot that lists the plate, and never to or past
  a check that found the car absent there.
- A stay is flagged `swept` exactly when an end moved.

That an end moves as far as it should, when sweeps find a car gone, and that their order of arrival
makes no difference, are only tested.

**Proved** of disputed trips (src/trips.stet):
- Each trip is found once, and nothing else is, in whatever order the sightings are given. It's marked
  as disputed by a report exactly when one of them disputes it. Deciding whether a given sighting does
  is only tested.

**Which trips the sweeps dispute, and their `missed_at`, are only tested.**

**Proved** of what's stored (src/parking.stet, state.stet and calendar.stet):
- A report is only taken for a repeat if the car already has that very sighting.
- Once a report is added or withdrawn, the car's stays, its trips and which of those a report disputes
  are worked out from all of its sightings that count, and its stays from the sweeps too. No other
  report changes, and no other car.
- Looking up a month finds each of the airline's stays and disputed trips in it once, and no others.
  Each stay has its lot's zone, and each minute belongs to the month that it falls in.
- Looking up a car finds no other car's reports or stays. That it finds all of its own is only tested.

**Proved** of a statement or a bill, given the month's stays and terms (src/cover.stet, meter.stet,
statement.stet, bill.stet and explanation.stet):
- In every minute, covered cars never outnumber the spaces, and none overflows while a space is free.
- No car is covered while one that arrived earlier is waiting. Cars that tie go by their plates.
- Each stay appears once, and its covered and overflow minutes add up to its length in that period.
- Only overflow minutes are charged, at their zone's rate, rounded down to a cent for each stay. The
  total is those charges plus the rent.
- A bill is refused if its month isn't over, or a car that should be parked hasn't been seen since it
  ended, and not otherwise. A bill has no minute after a stay's `last_seen`, which a sweep may have set.
- The explanation has each stay under its car, with its own flags, minutes and cents, and the cars'
  cents add up to the stays'. Its JSON, its `start` and `end`, and that a car with no charge is listed
  only once, are only tested.

**Proved** of every route, and checked again on every change (src/state.stet):
- An issued bill never changes, and a lot keeps its zone.
- Terms are only removed if the airline has earlier ones, so a month that had terms still has some.
  Looking those up is only tested.
- A report or a sweep is never edited or removed, but only withdrawn.
- Each bill asks only for the change in its month's total, so a month's bills add up to the total on
  the last of them. That's proved from an empty store, and an older build's bills aren't checked again.

**Checked on every change,** and not proved: a manager's key changes nothing.

**Only tested:**
- That each route passes the right airline, car, month and time to the proved code, and sends back its
  answer. That a valid report or sweep is accepted, and the limits on them.
- Finding a month's terms, how much of this month has passed, the occupancy reply, which stays
  attendants are shown, and when a bill needs revising.
- Who may call what, and that nothing a manager is sent depends on another airline. One scene is run
  with and without a second airline, and the manager's replies have to be the same.
- That a plate has one spelling, and that sending a report again changes nothing.
- The `double_of` ids on a car's page.
- The reports that are listed with a disputed trip, which leave out double reads, the list's order, and
  each month's count.
- A month's list of sweeps, its pages, and which plates are unmatched. How long a sweep takes.
- That an older build's stays are rebuilt, and its disputed trips and double reads found, when the
  server starts.
- Races and crashes.

src/history.tests compares the server with a plain model through drawn histories, in which events go
missing, come late, come again and are read twice, lots are checked and swept, reports and sweeps are
withdrawn, terms are set and removed, and months are billed. src/parking.tests compares the stored
stays and disputed trips with the model after every step. src/stays.tests tries every tie in two lots.

The scripts run the built server:
- test/largest.stet has a month of 50,000 stays, and test/most_disputed.stet 25,000 disputed trips.
- test/most_swept.stet has a year of nightly sweeps of 2,000 plates, and test/most_unmatched.stet a
  month of 5.6 million unmatched plates. test/any_sweep.stet times each kind of change to the sweeps.
- Those in slow/ are run by hand. most_doubled.stet has a month in which every event is read twice.
  old_sweeps.stet and no_entries.stet time sweeps of 20,000 and 50,000 cars.
