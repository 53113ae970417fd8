// The stored data, and the rules that every change to it has to pass.
import error
import json { Json }
import time { YearMonth }
import server/saved_state { Tx }
import server/store
import ./bill { Bill }
import ./contract { Terms, Zone }
import ./meter { CarStay }
import ./parking { Parking }

pub data Lot { zone: Zone }

pub type Title = Text where 1 <= it.char_count() <= 200
pub data Airline { title: Title }

// What a key is for. A gate or an attendant has one lot, and a manager has one airline.
pub type Grant = gate(Text) | attendant(Text) | manager(Text)
pub Grant is Json

pub data AccessKey { hash: Text, holder: Title, grant: Grant }
pub data KeyIndexes { pub hash: store.Index<Text> }

KeyIndexes is store.Indexes<Text, AccessKey> {
  fn add_keys(edit self, _id: Text, key: AccessKey) { @hash.add_unique(key.hash) }
}

pub type State {
  pub lots: store.Table<Text, Lot> = store.Table(),
  pub airlines: store.Table<Text, Airline> = store.Table(),
  pub terms: store.Table<(Text, YearMonth), Terms> = store.Table(),  // by airline and first month
  pub keys: store.Table<Text, AccessKey, store.InMemory, KeyIndexes> = store.Table(),  // by id
  pub parking: Parking = Parking(),

  // By airline, month and revision. A month's first bill is revision 1.
  pub bills: store.Table<(Text, YearMonth, Int), Bill> = store.Table(),
}

pub State is store.Tables

pub const database = saved_state.Database<State>.new()

pub fn State.has_contract_in(self, airline: Str, month: YearMonth) -> Bool {
  @terms.all().under(airline).through((airline, month)).limit(1).count() > 0
}

// Fails if the airline's contract hadn't begun by then.
pub fn State.terms_in(self, airline: Str, month: YearMonth) -> Terms {
  latest = @terms.all().under(airline).through((airline, month)).reversed().limit(1).values()
  latest.first()
    else fail error.conflict("There's no contract for that month.", code: "no_contract")
}

// The airline's stays that are at least partly in the month.
pub fn State.stays_in(self, airline: Str, month: YearMonth) -> List<CarStay> {
  claim is_permutation(
    result.map(it => (it.plate, it.stay)),
    @parking.search(airline, month).map(row => (row.0.1, row.1)),
  )
  claim every car in result { @lots.row(car.stay.lot)?.zone == car.zone }

  @parking.stays_in(airline, month).map(((plate, stay)) => {
    lot = @lots.get(stay.lot) else panic("a lot is never removed")
    CarStay { plate, zone: lot.zone, stay }
  })
}

// Returns the month's last bill, with its revision.
pub fn State.latest_bill(self, airline: Str, month: YearMonth) -> (Int, Bill)? {
  revision = @bills.count_under((airline, month))
  (revision, try @bills.get((airline, month, revision)))
}

pub State is saved_state.Stored {
  // A key may be revoked while a request that used it is still running.
  fn check_caller(self, user: saved_state.AppUser, _now: Moment) {
    if user.key_hash is not none and not @keys.has(user.id) {
      fail error.new(401, code: "key_revoked")
    }
  }

  fn rules(before: State, after: State, edit tx: Tx) {
    // A new table won't compile until it's listed here.
    State { lots, airlines: _, terms, keys: _, parking, bills } = after

    is_by_manager = before.keys.get(tx.user_id)?.grant is some(:manager(_))
    tx.guard_rule("a manager changes nothing", not is_by_manager)

    // A lot's zone sets the price of every stay that was ever in it.
    kept_lots = tx.keeps_rule("a lot never changes", lots.all_old_rows(before.lots, _ => false))
    proved require kept_lots

    // So a month that was billed can always be worked out again.
    kept_terms = tx.keeps_rule(
      "a month that had terms still has some",
      terms.all_changes(before.terms, ((airline, month), _, new_terms) => {
        new_terms is not none or after.has_contract_in(airline, month)
      }),
    )
    proved require kept_terms

    kept_reports =
      tx.keeps_rule("a report can only be withdrawn", parking.keeps_reports_of(before.parking))
    proved require kept_reports

    kept_sweeps = tx.keeps_rule(
      "a sweep can only be withdrawn",
      parking.sweeps.keeps_all_of(before.parking.sweeps),
    )
    proved require kept_sweeps

    kept_bills =
      tx.keeps_rule("an issued bill never changes", bills.all_old_rows(before.bills, _ => false))
    proved require kept_bills

    bills_follow_on = bills.all_changes(before.bills, ((airline, month, revision), _, new_bill) => {
      issued = new_bill else return true
      if revision == 1 { return issued.due_cents == issued.statement.total_cents }
      previous = bills.get((airline, month, revision - 1)) else return false
      revision > 1
        and issued.due_cents == issued.statement.total_cents - previous.statement.total_cents
    })

    kept_bills_follow_on = tx.keeps_rule("a bill asks only for the difference", bills_follow_on)
    proved require kept_bills_follow_on

    bills_add_up = bills.all_changes(before.bills, ((airline, month, _), _, _) => {
      // A bill has every stay of its month, so it's read in place and not copied.
      amounts = bills.all()
        .under((airline, month))
        .map(row => row.read(it => (it.due_cents, it.statement.total_cents)))
      amounts.last() is some((_, total)) and amounts.sum(((due, _)) => due) == total
    })

    tx.guard_rule("a month's bills add up to its latest total", bills_add_up)
    if not tx.skips_proof {
      proved require if before.has_sound_bills() { after.has_sound_bills() }
    }
  }
}

// A month's revisions have no gaps, and each asks for the change in the total. A new server starts
// that way, and `rules` shows that every change keeps it so.
spec fn State.has_sound_bills(self) -> Bool {
  every airline: Text {
    every month: YearMonth {
      every revision: Int {
        if @bills.row((airline, month, revision)) is some(issued) {
          if revision == 1 {
            issued.due_cents == issued.statement.total_cents
          } else {
            revision > 1
              and @bills.row((airline, month, revision - 1)) is some(previous)
              and issued.due_cents == issued.statement.total_cents - previous.statement.total_cents
          }
        }
      }
    }
  }
}

pub proof fn a_new_server_has_sound_bills() { claim State {}.has_sound_bills() }

// Nobody is charged twice: any bill and those before it in its month add up to its total.
pub proof fn nothing_is_charged_twice(
  state: State,
  airline: Text,
  month: YearMonth,
  revision: Int,
) {
  require state.has_sound_bills()
  claim if state.bills.row((airline, month, revision)) is some(issued) {
    state.due_through(airline, month, revision) == issued.statement.total_cents
  }

  if revision > 1 {
    nothing_is_charged_twice(state, airline, month, revision - 1)
  }
}

spec fn State.due_through(self, airline: Text, month: YearMonth, revision: Int) -> Int {
  decreases revision

  if not (1 <= revision <= Int.max_value()) { return 0 }
  due_cents = @bills.row((airline, month, revision))?.due_cents else 0
  due_cents + @due_through(airline, month, revision - 1)
}
