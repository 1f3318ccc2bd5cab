// Each puzzle's secret. Any code that holds a saved row can test a guess at it with `==`, so no
// row leaves this file. main.stet says who may call what's here.
import server/private_rows { Private }
import server/store
import ../share/dealing { Tangle }

// By street id and puzzle number.
pub type Tangles { rows: store.Table<(Text, Int), Private<Tangle>> = store.Table() }

pub Tangles is store.Tables { rows as "tangles" }

pub fn empty() -> Tangles { Tangles {} }

pub fn Tangles.read(self, street_id: Str, number: Int) -> Tangle? {
  claim identical(result, @saved(street_id, number))

  stored = try @rows.get((street_id, number))
  stored.read(private_rows.read_as(street_id))
}

pub fn Tangles.add(edit self, street_id: Str, number: Int, tangle: Tangle) {
  @rows.insert((street_id, number), Private(street_id, tangle))
}

// The rules refuse this, so it's only for proofs and tests.
pub fn Tangles.replace(edit self, street_id: Str, number: Int, tangle: Tangle) {
  @rows.put((street_id, number), Private(street_id, tangle))
}

pub fn Tangles.remove_street(edit self, street_id: Str) {
  _ = @rows.remove_range(:under(street_id))
}

// Whether each of `before`'s rows is still here and unchanged, unless its street has gone.
pub fn Tangles.keeps_all(self, before: Tangles, is_gone: fn(Str) -> Bool) -> Bool {
  @rows.all_changes(before.rows, ((street_id, _), previous, latest) => {
    previous is none or (latest is none and is_gone(street_id))
  })
}

// These two are only for claims, so they aren't a way to the secret.
pub spec fn Tangles.saved(self, street_id: Str, number: Int) -> Tangle? {
  stored = try @rows.row((street_id, number))
  stored.read(private_rows.read_as(street_id))
}

pub spec fn Tangles.has_street(self, street_id: Str) -> Bool {
  @rows.count_in(:under(street_id)) > 0
}
