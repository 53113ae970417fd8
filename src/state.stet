// The stored data, and the rules that every change to it has to pass.
import error
import json { Json }
import time { YearMonth }
import server/saved_state { Tx }
import server/store
import ./bill { Bill }
import ./contract { Terms, Zone }
import ./meter { CarStay }
import ./parking { Parking }

pub data Lot { zone: Zone }

pub type Title = Text where 1 <= it.char_count() <= 200
pub data Airline { title: Title }

// What a key is for. A gate or an attendant has one lot, and a manager has one airline.
pub type Grant = gate(Text) | attendant(Text) | manager(Text)
pub Grant is Json

pub data AccessKey { hash: Text, holder: Title, grant: Grant }
pub data KeyIndexes { pub hash: store.Index<Text> }

KeyIndexes is store.Indexes<Text, AccessKey> {
  fn add_keys(edit self, _id: Text, key: AccessKey) { @hash.add_unique(key.hash) }
}

pub type State {
  pub lots: store.Table<Text, Lot> = store.Table(),
  pub airlines: store.Table<Text, Airline> = store.Table(),
  pub terms: store.Table<(Text, YearMonth), Terms> = store.Table(),  // by airline and first month
  pub keys: store.Table<Text, AccessKey, store.InMemory, KeyIndexes> = store.Table(),  // by id
  pub parking: Parking = Parking(),

  // By airline, month and revision. A month's first bill is revision 1.
  pub bills: store.Table<(Text, YearMonth, Int), Bill> = store.Table(),
}

pub State is store.Tables

pub const database = saved_state.Database<State>.new()

pub fn State.has_contract_in(self, airline: Str, month: YearMonth) -> Bool {
  @terms.all().under(airline).through((airline, month)).limit(1).count() > 0
}

// Fails if the airline's contract hadn't begun by then.
pub fn State.terms_in(self, airline: Str, month: YearMonth) -> Terms {
  latest = @terms.all().under(airline).through((airline, month)).reversed().limit(1).values()
  latest.first()
    else fail error.conflict("There's no contract for that month.", code: "no_contract")
}

// The airline's stays that are at least partly in the month.
pub fn State.stays_in(self, airline: Str, month: YearMonth) -> List<CarStay> {
  @parking.stays_in(airline, month).map(((plate, stay)) => {
    lot = @lots.get(stay.lot) else panic("a lot is never removed")
    CarStay { plate, zone: lot.zone, stay }
  })
}

// Returns the month's last bill, with its revision.
pub fn State.latest_bill(self, airline: Str, month: YearMonth) -> (Int, Bill)? {
  revision = @bills.count_under((airline, month))
  (revision, try @bills.get((airline, month, revision)))
}

pub State is saved_state.Stored {
  // A key may be revoked while a request that used it is still running.
  fn check_caller(self, user: saved_state.AppUser, _now: Moment) {
    if user.key_hash is not none and not @keys.has(user.id) {
      fail error.new(401, code: "key_revoked")
    }
  }

  fn rules(before: State, after: State, edit tx: Tx) {
    // A new table won't compile until it's listed here.
    State { lots, airlines: _, terms: _, keys: _, parking, bills } = after

    // A lot's zone sets the price of every stay that was ever in it.
    tx.guard_rule("a lot never changes", lots.all_old_rows(before.lots, _ => false))
    tx.guard_rule("a report can only be withdrawn", parking.keeps_reports_of(before.parking))
    tx.guard_rule("an issued bill never changes", bills.all_old_rows(before.bills, _ => false))

    bills_add_up = bills.all_changes(before.bills, ((airline, month, _), _, _) => {
      revisions = bills.all().under((airline, month)).values()
      revisions.sum(it => it.due_cents) == revisions.last()?.statement.total_cents
    })

    tx.guard_rule("a month's bills add up to its latest total", bills_add_up)
  }
}
