# Shared Parking Allowance

Airlines rent long-term parking spaces at an airport for their crews. This HTTP service works out what
each airline owes for a month. A car is **covered** while it has one of its airline's spaces. Any car
beyond that number pays an **overflow** rate, which depends on whether its lot is near or remote, until
a space is freed for it. The bill has the rent and the overflow, and explains each car's minutes.

The service learns where the cars are in three ways, and each may come late or out of order:
- A gate sends a **gate event** when a car enters or leaves its lot.
- An attendant looks for one car, and sends a **lot check** that says whether it's present or absent.
- An attendant sends a **sweep**, which lists all of the plates in a lot at one time.

Gate events and lot checks are called **reports**. The **operator**, who runs the service, may withdraw
a report or a sweep that was a mistake, and the others are said to be **standing**. From those, the
service works out each car's **stays**, which are the times that it spent in a lot, and bills them. A
**trip** is an entry and the exit that follows it, both of which a gate saw.

NOTES.md has the rules that must always hold, and the details that this page leaves out.

## Running it

The examples on this page follow on from each other in one bash shell, starting with no data. They need
curl 7.82 or later, and GNU date. This builds the server, starts it and waits until it's up:

    stet build
    export OPERATOR_TOKEN=a-long-secret-of-your-own
    tmp/main &
    until curl -s 127.0.0.1:8080/healthz; do sleep 1; done

It listens on `HOST` (127.0.0.1) and `PORT` (8080), and saves its data in `DATA` (data/). All of the
data is also kept in memory.

## From gate events to a bill

This example bills last month. It acts as the operator, who may use every route, through three helpers:

    month=$(date -u -d "$(date -u +%Y-%m-01) -1 day" +%Y-%m)
    api() { curl -s "127.0.0.1:8080$1" -H "Authorization: Bearer $OPERATOR_TOKEN" "${@:2}"; echo; }
    gate() {
      api /lots/north/events --json '{"airline":"kite","plate":"'$1'","direction":"'$2'","at":"'$3'"}'
    }
    check() {
      api /lots/north/checks --json '{"airline":"kite","plate":"'$1'","found":"'$2'","at":"'$3'"}'
    }

**1. Add a lot, an airline and its terms.** Kite Air rents one space for 9,000 cents a month. The last
line issues a key with which its manager can read its cars and bills.

    api /lots --json '{"lot":"north","zone":"near"}'
    api /airlines --json '{"airline":"kite","title":"Kite Air"}'
    api /airlines/kite/contract/$month -X PUT --json \
      '{"spaces":1,"rent_cents_per_space":9000,"near_cents_per_day":2400,"remote_cents_per_day":1200}'
    api /keys --json '{"holder":"Ann","grant":{"manager":"kite"}}'

**2. Send the reports.** AB1 takes the space, so CD2 overflows for a day, until AB1 leaves. Two things
go wrong: the gate misses EF3's exit, and an attendant overlooks CD2. Each reply has the report's id.

    gate AB1 entry $month-01T08:00:00Z
    gate CD2 entry $month-02T08:00:00Z
    gate AB1 exit $month-03T08:00:00Z
    gate CD2 exit $month-05T08:00:00Z
    gate EF3 entry $month-10T08:00:00Z
    mistake=$(check CD2 absent $month-04T08:00:00Z | cut -d '"' -f 4)

**3. Settle the doubtful stays.** A stay is **doubtful** while its car should be parked, and hasn't been
seen in this month or for a week. A month's bill waits until each car that should be parked has been seen
since the month ended, or is known to have left. So the first line below is refused with
`doubtful_stays`, and the second lists EF3. An attendant looks for it, and finds it gone. Its stay is
flagged `no_exit`, and is billed only until the car was last seen.

    api /airlines/kite/bills/$month -X POST
    api /lots/north/doubtful-stays
    check EF3 absent $(date -u +%FT%TZ)

**4. Settle the disputed trips.** A trip is **disputed** if a report or two sweeps say that the car
wasn't there in the middle of it. That doesn't hold up the bill, so look before you issue one. Here the
list of months shows last month as `ready` for 9,000 cents, with one disputed trip, since the mistaken
check has made CD2's trip free. The second line lists that trip and its check, and the third withdraws
the check.

    api /airlines/kite/bills
    api /airlines/kite/disputed-trips/$month
    api /airlines/kite/cars/CD2/reports/$mistake -X DELETE

**5. Issue the bill, and read it.** It's for 11,400 cents, which is the rent and CD2's day of overflow.

    api /airlines/kite/bills/$month -X POST
    api /airlines/kite/bills/$month

An issued bill never changes. If later news changes a billed month, the list of months shows it as
`outdated`. Nothing is issued until the operator asks again, and that **revision** then charges or
credits only the difference.

## Sweeps

A sweep lists plates whatever their airlines, and fills in what the gates missed. Here the gate missed
GH4's entry, so its stay would cost nothing. With the sweep it runs from the 6th, and is flagged `swept`.
The last line lists the month's sweeps, and shows that no stay accounts for ZZ9.

    gate GH4 exit $month-08T08:00:00Z
    api /lots/north/sweeps --json '{"at":"'$month'-06T02:00:00Z","plates":["GH4","ZZ9"]}'
    api /airlines/kite/cars/GH4
    api "/lots/north/sweeps?month=$month"

**A sweep should cover the whole lot,** since leaving a plate out counts too: a parked car that two
sweeps in a row don't list is `found_gone`. One request takes up to 2,000 plates, in up to 1 MiB. Send
a larger lot in parts that all have the same `at`, and they count as one sweep.

Sweeps only move the ends of a stay that no gate saw, and never make a stay. A late or withdrawn one
can make a billed month outdated. The list is `{"sweeps": [...]}`, with each standing sweep as
`{id, at, plates, unmatched}`, by time and then arrival. `plates` is how many different plates it has.
`unmatched` has those with no stay in that lot at that time, which are the cars to look into.

A reply has 200 sweeps at most, each part counting as one. If more remain, it also has `next`, the last
one's id. Add `&after=` and that id for the sweeps that follow, even if that one has since been
withdrawn. An id that the lot doesn't have gets 404.

Gate events wait while a sweep is saved or withdrawn. These are the times of one request, on a
`stet build` with 4 cores, where every night's sweep lists all of the cars in parts of 2,000:

| Cars | Nights | Request | Time |
|-|-|-|-|
| 2,000 | 365 | A sweep that's on time, or an old one's withdrawal | 0.02 s |
| 20,000 | 350 | A part that's on time, where no car has an entry | 0.1 s for the first, then 0.02 s |
| 20,000 | 360 | A late part or a withdrawal that changes no stay or trip | 0.1 s |
| 20,000 | 360 | One that changes every car's stay or trip | 0.4 to 1.5 s |
| 50,000 | 75 | A late part or a withdrawal that changes no stay or trip | 0.2 s |
| 50,000 | 75 | One that changes every car's stay or trip | 0.8 to 1.5 s |
| 50,000 | 360 | One that changes every car's stay or trip | 2 to 5 s |

A request is refused with 422 `over_cpu` after 10 seconds, which none of these came to.

## Disputed trips

**One stray report can make a trip free.** A mistaken `absent`, or a plate that's misread in another
lot, outweighs both of the trip's gates, since the reports can't settle who is right. It splits the stay
into parts that may cost nothing, until it's withdrawn. In the list of months, `disputed_trips` is the
length of each month's list of disputed trips.

**Two trips can be billed as one,** if the gates miss a car's exit and its return. So a trip is also
disputed if two standing sweeps of its lot in a row, both strictly between its entry and exit, don't
list the plate. It then has `missed_at`, the time of the first sweep of the earliest such pair. That
changes no stay or charge, and holds up no bill. **A shorter absence, which misses only one sweep or
none, goes unnoticed,** and is billed. To settle such a trip:
- If the car was away and you know when, send the missing exit and entry.
- If you don't know when, send an `absent` check timed at `missed_at`. The airline then pays only for
  as far as the sweeps follow the car from each gate. The trip stays listed, with that check.
- If the car was there, send another part for one of the two sweeps, with the same `at`, that lists the
  plate. Or withdraw a sweep that was a mistake. Any later pair then shows as `missed_at`.

The list is `{"trips": [...]}`, with each disputed trip that entered in or before the month and left
in or after it. A trip is `{plate, lot, entry, exit, reports}`, and they go by entry, plate and lot.
`reports` has each `{id, at, lot, seen}` that disputes it, in any month, by time, lot and `seen`. It's
empty if only sweeps do, and there's no `missed_at` if only reports do.

A stray gate event in the trip's own lot doesn't dispute it, though it can also cut the charge. Look
for those by the stays' flags.

## Double reads

A gate's camera sometimes reads a car twice at the barrier. A gate event is a **double read** if its
car has an event that counts, in the same lot and direction, up to and including 60 seconds earlier. The
seconds are measured from the event that counts, so of entries at 08:00:00, 08:00:40 and 08:01:20, only
the second is one. It isn't one if another standing report of that car, apart from double reads, is timed
from the one to the other, both ends included. Lot checks are never double reads.

A double read is saved and answered like any event, and is held to the same limit on reports. But
stays, the line for spaces, disputed trips and bills are worked out without it. The car's page lists it
with `double_of`, the id of the event that counts. Other reports, and withdrawn ones, have no such field.

**The read that's timed earlier counts, even if it arrives second,** so that a bill never depends on
the order of arrival. If the event that counts is withdrawn, or a late report falls between the two,
the double read may count after all. Any of those can make a billed month outdated.

## Routes

Callers send a bearer token. The operator may use every route, and gives out the other keys. A
`gate` or `attendant` key is for one lot, and a `manager` key for one airline. Times are RFC 3339,
months are like 2027-03, and money is in cents. A failure has an `error` code and a `message`.
Every gate event, lot check and sweep needs its `at`, so it's safe to send one again.

| Route | Who | What |
|-|-|-|
| `POST /lots` | operator | Adds `{lot, zone}`, where the zone is `near` or `remote` |
| `POST /airlines` | operator | Adds `{airline, title}` |
| `PUT /airlines/:airline/contract/:month` | operator | Sets the terms from that month on |
| `DELETE /airlines/:airline/contract/:month` | operator | Removes the terms that begin in that month |
| `POST /keys`, `GET /keys`, `DELETE /keys/:id` | operator | Issues, lists and revokes keys |
| `POST /airlines/:airline/bills/:month` | operator | Issues the month's bill, or a revision |
| `DELETE /airlines/:airline/cars/:plate/reports/:id` | operator | Withdraws a mistaken event or check |
| `DELETE /lots/:lot/sweeps/:id` | operator | Withdraws a mistaken sweep |
| `POST /lots/:lot/events` | gate | Reports `{airline, plate, direction, at}`: an `entry` or `exit` |
| `GET /lots/:lot/doubtful-stays` | attendant | Lists the cars to look for |
| `POST /lots/:lot/checks` | attendant | Reports `{airline, plate, found, at}`: `present` or `absent` |
| `POST /lots/:lot/sweeps` | attendant | Reports `{at, plates}`: all of the plates in the lot |
| `GET /lots/:lot/sweeps?month=` | attendant | The month's first 200 sweeps, or the next `&after=` one |
| `GET /airlines/:airline` | manager | The contract |
| `GET /airlines/:airline/occupancy` | manager | The parked cars in line, now or `?at=` a time |
| `GET /airlines/:airline/cars/:plate` | manager | A car's stays, and the reports behind them |
| `GET /airlines/:airline/statements/:month` | manager | The month's charges on what's known now |
| `GET /airlines/:airline/disputed-trips/:month` | manager | The month's trips that a report or two sweeps dispute |
| `GET /airlines/:airline/bills` | manager | The status of the last 12 months, or those `?through=` one |
| `GET /airlines/:airline/bills/:month` | manager | The latest bill, or `?revision=` an earlier one |
| `GET /healthz` | anyone | Whether the server is up |

A stay's `ending` is `exited`, `still_parked`, `found_gone` or `seen_again`, and its `flags` may have
`no_entry`, `no_exit` and `swept`. A month's `status` is `month_not_over`, `doubtful_stays`, `ready`,
`billed` or `outdated`.

When a month's terms are removed, those before them run on, which can make billed months outdated.
That gets 404 if no terms begin then, and 409 `first_terms` for the airline's earliest.

## Limits to know about

- A car that two sweeps in a row miss stays `found_gone` until its next report, even if later sweeps
  list it. It isn't doubtful or charged for that time, and those sweeps show its plate as unmatched.
- The same plate under two airlines is two cars, so it can be billed to both if an exit was missed. The
  sweeps then keep the first airline's stay going while the car is parked for the second.
- A withdrawal can't be undone, and sending the very same event again changes nothing. But the event
  can be sent again, timed a second later.
- The list of months has this month and the 11 before it. An outdated month that's further back only
  shows with `?through=`.
- Terms that are sent for a month before the contract began become its earliest, so they can be
  overwritten but not removed.
- `/healthz` says that the server is up. It doesn't say whether saving works.

## What's proved

`stet prove` proves the rules below for every input. The proofs take Stet's store and calendar as right.
They say that an answer is right, and not that there will be one: a request may still panic or run out of
time, and then it fails and saves nothing. A report **counts** unless it's withdrawn or a double read.

**Double reads** (src/doubles.stet):
- The events that are left out as double reads are exactly those that the rule above describes.
- The same reports count, in whatever order and however often each is given.

**A car's stays,** from the reports that count and before any sweep (src/stays.stet):
- The same reports give the same stays, in whatever order and however often each is given.
- Each stay begins and ends with a report of the car in that lot, and is flagged `no_exit` unless a gate
  saw it leave then. The same goes for `no_entry`.
- A car's stays don't overlap, and every report but an `absent` is in one. None runs through a gate
  event, a check that found the car missing or a report of it in another lot.
- An entry and a later exit from that lot are the ends of one unflagged stay, if nothing from the one
  to the other says that the car was missing, was elsewhere or passed a gate. If a check found the car
  in place of either gate, the stay reaches at least to that check.
- A car stays parked until something says that it left, and a report backs each stay's `ending`.

**A car's trips** (src/trips.stet):
- Each trip is found once, and nothing else is, in whatever order the reports are given.
- A trip is marked as disputed by a report exactly when `Trip.is_disputed_by` says so of one of them.

**Rebuilding a car,** which happens when one of its reports is added or withdrawn, and when startup finds
its stays out of date (src/gaps.stet, trails.stet and parking/rebuilding.stet):
- The stays that are stored, the trips and which of those a report disputes are worked out from all of
  the car's reports that count, and the stays from the sweeps too. No other report changes, and no
  other car's stays or trips.
- The sweeps add or remove no stay, move no end that a gate reported, and make no stays overlap.
- An end moves only outward, to a standing sweep of that lot that lists the plate, and never to or past
  a check that found the car absent there.
- A stay is flagged `swept` exactly when an end moved.

**Storing and looking up** (src/parking.stet and its parts, sweep.stet, state.stet and calendar.stet):
- A report is only taken for a repeat if the car already has one with that lot, kind and time, and a
  sweep only if that lot and time already have one with just those plates.
- Sending or withdrawing a sweep adds or removes no stay or trip. It changes no report, nor which trips
  the reports dispute.
- Looking up a month finds each of the airline's stays and disputed trips in it once, and no others.
  Each stay has its lot's zone, and each minute belongs to the month that it falls in.
- Looking up a car finds no other car's reports or stays.

**A statement or a bill,** given the month's stays and terms (src/cover.stet, meter.stet, statement.stet,
bill.stet and explanation.stet):
- In every minute, covered cars never outnumber the spaces, and none overflows while a space is free.
- No car is covered while one that arrived earlier is waiting. Cars that tie go by their plates.
- Each stay appears once, and its covered and overflow minutes add up to its length in that period.
- Only overflow minutes are charged, at their zone's rate, rounded down to a cent for each stay. The
  total is those charges plus the rent.
- A bill is refused if its month isn't over, or a car that should be parked hasn't been seen since it
  ended, and not otherwise. A bill has no minute after a stay's `last_seen`, which a sweep may have set.
- The explanation has each stay under its car, with its own flags, minutes and cents, and the cars'
  cents add up to the stays'.

**Every route** keeps these rules, which are also checked on every change (src/state.stet):
- An issued bill never changes, and a lot keeps its zone.
- Terms are only removed if a lookup finds earlier ones for that airline.
- A report or a sweep is never edited or removed, but only withdrawn.
- Each bill asks only for the change in its month's total, so a month's bills add up to the total on
  the last of them. That's proved from an empty store, and an older build's bills aren't checked again.

## What's only tested

Everything else is only tested, by `stet test --scripts`. These are the main things:
- **The stays after a sweep is sent or withdrawn.** Other code then updates the ends in place, so what's
  proved above of where an end may move is only tested until the car is next rebuilt.
- **Sweeps in general.** The tests check that an end moves as far as it should, when sweeps find a car
  gone, and that their order of arrival makes no difference. They also check a month's list of sweeps,
  its pages, its unmatched plates, and how long a sweep takes.
- **Disputes.** The tests check which trips the sweeps dispute, their `missed_at`, and whether a given
  report disputes a trip. They also check the reports that are listed with a trip, the list's order and
  each month's count.
- **Reports.** The tests check how reports at the very same moment are read, that a plate has one
  spelling, that sending a report again changes nothing, and the `double_of` ids on a car's page. They
  also check that a valid report or sweep is accepted, and the limits on them.
- **Startup.** The tests check that it finds and rebuilds each car that an older build left out of date.
- **Lookups.** The tests check that all of a car's own reports and stays are found, and a month's terms,
  so that a month that had terms still has some. They also check how much of this month has passed,
  the occupancy reply, which stays attendants are shown, and when a bill needs revising.
- **Routes.** The tests check that each passes the right airline, car, month and time to the proved
  code, and sends back its answer. That includes an explanation's JSON, its `start` and `end`, and that
  a car with no charge is listed only once.
- **Access.** The tests check who may call what, and that a manager's replies are the same with and
  without a second airline. That a manager's key changes nothing is also checked on every change.
- **Races and crashes.** The tests have callers act at once, and kill the server as it saves.

src/history.tests compares the server with a plain model through drawn histories, in which events go
missing, come late, come again and are read twice, lots are checked and swept, reports and sweeps are
withdrawn, terms are set and removed, and months are billed. src/parking.tests compares the stored
stays and disputed trips with the model after every step. src/stays.tests tries every tie in two lots.

The scripts run the built server:
- test/largest.stet has a month of 50,000 stays, and test/most_disputed.stet 25,000 disputed trips.
- test/most_swept.stet has a year of nightly sweeps of 2,000 plates, and test/most_unmatched.stet a
  month of 5.6 million unmatched plates. test/any_sweep.stet times each kind of change to the sweeps.
- Those in slow/ are run by hand. most_doubled.stet has a month in which every event is read twice.
  old_sweeps.stet and no_entries.stet time sweeps of 20,000 and 50,000 cars.

## Upgrading from an older build

Take a backup first, since an older build may refuse the data once this one has opened it.

When the server starts, it works out every car's stays and trips again from the reports and sweeps. So it
finds the double reads and disputed trips in older data, and an upgrade can make a billed month outdated.
The bills that were issued read as before. Storing what it finds can add a few seconds to the first
start, with 50,000 cars.

Settle any car saved with `ẞ` in its plate before upgrading. That letter is read as `ß`, and saved
plates aren't renamed, so no event, check or withdrawal can reach such a car afterwards. One of its
reports that's sent again would count for the plate with `ß`.
