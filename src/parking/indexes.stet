// The indexes on the stays, the trips and the open stays.
part of parking

data StayIndexes {
  parked: store.Index<Text>,                     // by airline
  parked_in: store.Index<Text>,                  // by lot
  ended: store.Index<(Text, YearMonth)>,         // by airline, and each month that the stay touches
  parked_since: store.Index<(Text, YearMonth)>,  // by airline and first month
}

StayIndexes is store.Indexes<RowKey, Stay> {
  fn add_keys(edit self, key: RowKey, stay: Stay) {
    claim every airline: Text {
      @parked.has(airline)
        == ((old @parked).has(airline) or (airline == key.0 and stay.ending is :still_parked))
    }

    claim every entry: (Text, YearMonth) {
      @ended.has(entry)
        == ((old @ended).has(entry)
          or (entry.0 == key.0 and stay.ending is not :still_parked and touches(stay, entry.1)))
    }

    if stay.ending is :still_parked {
      @parked.add(key.0)
      @parked_in.add(stay.lot)
      @parked_since.add((key.0, month_of(stay.began)))
      return
    }

    months = calendar.months_between(month_of(stay.began), month_of(stay.last_seen))
    for done, month in months {
      invariant every entry: (Text, YearMonth) {
        @ended.has(entry)
          == ((old @ended).has(entry) or (entry.0 == key.0 and months[..done].has(entry.1)))
      }

      @ended.add((key.0, month))
    }
  }
}

data TripIndexes {
  disputed: store.Index<(Text, YearMonth)>,      // by airline, and each month that the trip touches
  span: store.Index<(Text, YearMonth, Moment)>,  // by lot, first month and exit
}

TripIndexes is store.Indexes<RowKey, JudgedTrip> {
  fn add_keys(edit self, key: RowKey, judged: JudgedTrip) {
    claim every entry: (Text, YearMonth) {
      @disputed.has(entry)
        == ((old @disputed).has(entry) or is_disputed_in((key, judged), entry.0, entry.1))
    }

    trip = judged.trip
    @span.add((trip.lot, month_of(trip.entry), trip.exit))
    if not judged.is_disputed() { return }

    months = calendar.months_between(month_of(trip.entry), month_of(trip.exit))
    for done, month in months {
      invariant every entry: (Text, YearMonth) {
        @disputed.has(entry)
          == ((old @disputed).has(entry) or (entry.0 == key.0 and months[..done].has(entry.1)))
      }

      @disputed.add((key.0, month))
    }
  }
}

data OpenIndexes {
  until: store.Index<(Text, Moment)>,  // by lot, and the time from which no sweep affects the stay
}

OpenIndexes is store.Indexes<RowKey, OpenStay> {
  fn add_keys(edit self, _key: RowKey, open: OpenStay) {
    @until.add((open.reported.lot, open.open_until()))
  }
}
