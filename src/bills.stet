// The routes for an airline's statements and bills.
import error
import json { Json }
import time { YearMonth }
import server/http { Request, Response }
import server/verbs { Verbs }
import ./access { Manager, Operator }
import ./bill { Bill }
import ./calendar
import ./contract { Terms }
import ./cover { Span }
import ./explanation { Explanation, explain }
import ./state { database, State }
import ./statement { Statement }

pub fn add_routes(edit router: http.Router<Text>) {
  router.read("GET /airlines/:airline/statements/:month", show_statement)
  router.write("POST /airlines/:airline/bills/:month", issue)
  router.read("GET /airlines/:airline/bills/:month", show_bill)

  // This meters a whole year, which takes half a second for the largest airline.
  router.with(http.Options { cpu: 3s }, group => {
    group.read("GET /airlines/:airline/bills", list_months)
  })
}

// Fails if the month has no statement.
pub fn period_and_terms(
  state: State,
  airline: Str,
  month: YearMonth,
  now: Moment,
) -> (Span, Terms) {
  period = calendar.passed_of(month, now)
    else fail error.new(422, "That month hasn't begun.", code: "in_the_future")
  (period, state.terms_in(airline, month))
}

fn statement_for(state: State, airline: Str, month: YearMonth, now: Moment) -> Statement {
  (period, terms) = period_and_terms(state, airline, month, now)
  statement.draw_up(state.stays_in(airline, month), period, terms)
}

fn show_statement(manager: Manager, request: Request, month: YearMonth) -> Explanation {
  now = Clock.now()
  database.read(request, state => explain(statement_for(state, manager.airline, month, now)))
}

data BillSummary is Json {
  month: YearMonth,
  revision: Int,
  issued: Moment,
  total_cents: Int,
  due_cents: Int,
}

fn summarize(month: YearMonth, revision: Int, issued: Bill) -> BillSummary {
  BillSummary {
    month,
    revision,
    issued: issued.issued,
    total_cents: issued.statement.total_cents,
    due_cents: issued.due_cents,
  }
}

// If the month's last bill is still right, this answers 200 with that one, and issues nothing.
fn issue(operator: Operator, request: Request, airline: Str, month: YearMonth) -> Response {
  database.write(request, operator, (state, tx) => {
    _ = error.found(state.airlines.get(airline))
    latest = state.latest_bill(airline, month)
    billed_cents = latest?.1.statement.total_cents else 0
    terms = state.terms_in(airline, month)
    issued = bill.issue(
      state.stays_in(airline, month),
      calendar.span_of(month),
      terms,
      billed_cents,
      tx.now,
    ) catch reason {
      fail refused(reason)
    }

    if latest is some((revision, last)) and last.statement.has_same_charges(issued.statement) {
      return http.json_of(200, summarize(month, revision, last))
    }

    next_revision = (latest?.0 else 0) + 1
    summary = summarize(month, next_revision, issued)
    state.bills.insert((airline, month, next_revision), issued)
    http.json_of(201, summary)
  })
}

fn refused(reason: bill.Refusal) -> error.Error {
  match reason {
    :month_not_over => error.conflict("That month isn't over.", code: "month_not_over")
    :doubtful_stays =>
      error.conflict("Some stays with no exit need a lot check first.", code: "doubtful_stays")
  }
}

data Which is http.Query { revision: Int? = none }
data BillReply is Json { bill: BillSummary, statement: Explanation }

fn show_bill(manager: Manager, request: Request, month: YearMonth, which: Which) -> BillReply {
  database.read(request, state => {
    revision = which.revision else state.bills.count_under((manager.airline, month))
    issued = error.found(state.bills.get((manager.airline, month, revision)))
    BillReply { bill: summarize(month, revision, issued), statement: explain(issued.statement) }
  })
}

const months_listed = 12

// A month is `ready` for its first bill, and `outdated` if it needs another.
type Status = month_not_over | doubtful_stays | ready | billed | outdated

data Through is http.Query { through: YearMonth? = none }

data MonthReply is Json {
  month: YearMonth,
  status: Status,
  total_cents: Int,
  billed_cents: Int,
  revisions: Int,
  disputed_trips: Int,
}

data MonthsReply is Json { months: List<MonthReply> }

// Says where each month's billing stands, latest first.
fn list_months(manager: Manager, request: Request, wanted: Through) -> MonthsReply {
  now = Clock.now()
  this_month = calendar.month_of(now)
  through = min(wanted.through else this_month, this_month)
  database.read(request, state => {
    var months = List<MonthReply>()
    for back in 0..months_listed {
      month = through.plus_months(-back) else break
      if not state.has_contract_in(manager.airline, month) { break }
      months.push(describe_month(state, manager.airline, month, now))
    }

    MonthsReply { months }
  })
}

fn describe_month(state: State, airline: Str, month: YearMonth, now: Moment) -> MonthReply {
  current = statement_for(state, airline, month, now)
  latest = state.latest_bill(airline, month)
  cars = current.lines.map(it => it.usage.car)
  status: Status = match (bill.refusal(cars, calendar.span_of(month), now), latest) {
    (some(:month_not_over), _) => :month_not_over
    (some(:doubtful_stays), _) => :doubtful_stays
    (none, none) => :ready
    (none, some((_, last))) => if last.statement.has_same_charges(current) {
      :billed
    } else {
      :outdated
    }
  }

  MonthReply {
    month,
    status,
    total_cents: current.total_cents,
    billed_cents: latest?.1.statement.total_cents else 0,
    revisions: latest?.0 else 0,
    disputed_trips: state.parking.count_disputed_in(airline, month),
  }
}
