// A lemma about lists, for showing that a lookup by an index is as good as a search of every row.
spec fn has_no_repeats<T: Exact>(items: [T]) -> Bool {
  every later in 0..items.size {
    every earlier in 0..later { not identical(items[earlier], items[later]) }
  }
}

proof fn counts_once<T: Exact>(items: [T], item: T) {
  require has_no_repeats(items)
  claim items.count_of(item) == if items.has(item) { 1 } else { 0 }
}

pub proof fn finds_each_once<T: Exact>(found: [T], rows: [T], is_wanted: fn(T) -> Bool) {
  require has_no_repeats(found), has_no_repeats(rows)
  require every row in found { rows.has(row) and is_wanted(row) }
  require every row in rows {
    if is_wanted(row) { found.has(row) }
  }

  claim is_permutation(found, rows.filter(is_wanted))

  prove every row in found + rows {
    found.count_of(row) == rows.filter(is_wanted).count_of(row)
  } by {
    counts_once(found, row)
  }
}
