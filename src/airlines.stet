// The routes for airlines and their contracts.
import error
import json { Json }
import time { YearMonth }
import server/http { Created, Request, Response }
import server/verbs { Verbs }
import ./access { Manager, Operator }
import ./contract { Terms }
import ./names { Name }
import ./state { Airline, database, Title }

pub fn add_routes(edit router: http.Router<Text>) {
  router.write("POST /airlines", add)
  router.read("GET /airlines/:airline", show)

  // allow(mass-assignment): The operator sets every one of the terms.
  router.write("PUT /airlines/:airline/contract/:month", set_terms)
  router.write("DELETE /airlines/:airline/contract/:month", remove_terms)
}

data NewAirline is Json { airline: Name, title: Title }

fn add(operator: Operator, request: Request, new: NewAirline) -> Response {
  database.write(request, operator, (state, _) => {
    if state.airlines.has(new.airline) {
      fail error.conflict("An airline has that name.", code: "taken")
    }

    state.airlines.insert(new.airline, Airline { title: new.title })
    Created(new).respond()
  })
}

data DatedTerms is Json { from_month: YearMonth, terms: Terms }
data AirlineReply is Json { airline: Text, title: Text, contract: List<DatedTerms> }

fn show(manager: Manager, request: Request) -> AirlineReply {
  airline = manager.airline
  database.read(request, state => {
    title = error.found(state.airlines.get(airline)).title
    contract = state.terms.all()
      .under(airline)
      .to_list()
      .map((((_, from_month), terms)) => DatedTerms { from_month, terms })
    AirlineReply { airline, title, contract }
  })
}

// The terms apply from that month until the next one that has terms of its own.
fn set_terms(
  operator: Operator,
  request: Request,
  airline: Str,
  month: YearMonth,
  terms: Terms,
) -> Response {
  database.write(request, operator, (state, _) => {
    _ = error.found(state.airlines.get(airline))
    state.terms.put((airline, month), terms)
    http.json_of(200, DatedTerms { from_month: month, terms })
  })
}

// The terms before them then run on, so an airline's earliest can't be removed.
fn remove_terms(operator: Operator, request: Request, airline: Str, month: YearMonth) -> Response {
  database.write(request, operator, (state, _) => {
    if not state.terms.has((airline, month)) { fail error.not_found() }
    state.terms.remove((airline, month))
    if not state.has_contract_in(airline, month) {
      fail error.conflict("An airline's earliest terms can't be removed.", code: "first_terms")
    }

    http.empty(204)
  })
}
