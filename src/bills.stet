// The routes for an airline's statements and bills.
import error
import time { YearMonth }
import server/http { Request }
import server/verbs { Verbs }
import ./access { Manager }
import ./calendar
import ./explanation { Explanation, explain }
import ./state { database, State }
import ./statement { Statement }

pub fn add_routes(edit router: http.Router<Text>) {
  router.read("GET /airlines/:airline/statements/:month", show_statement)
}

fn statement_for(state: State, airline: Str, month: YearMonth, now: Moment) -> Statement {
  period = calendar.passed_of(month, now)
    else fail error.new(422, "That month hasn't begun.", code: "in_the_future")
  statement.draw_up(state.stays_in(airline, month), period, state.terms_in(airline, month))
}

fn show_statement(manager: Manager, request: Request, month: YearMonth) -> Explanation {
  now = Clock.now()
  database.read(request, state => explain(statement_for(state, manager.airline, month, now)))
}
