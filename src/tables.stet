// The installer's own tables of pipe sizes, friction, fittings and stands. None are built in.
import ./friction { Curve, table_reading }
import ./refusal { Refusal }
import ./units { Bore, Distance, Price }

const max_sizes = 16
const max_fittings = 32
const max_stands = 16

// What has no price can be found in a house, but isn't bought for a remedy.
pub data Fitting { equivalent_length: Distance, price: Price? }

pub data PipeSize {
  bore: Bore,
  price_per_metre: Price?,
  friction: Curve = Curve(),
  fittings: Map<Text, Fitting> = Map(),
}

pub data Stand { height: Distance, price: Price }

// An entry can be replaced but not removed, so a name that the plumbing uses stays valid.
pub type Tables {
  pub readonly sizes: Map<Text, PipeSize> = Map(),
  pub readonly stands: List<Stand> = [],  // lowest first
}

pub type Entry =
  | size(name: Text, bore: Bore, price_per_metre: Price?)
  | friction(size: Text, curve: Curve)
  | fitting(size: Text, kind: Text, fitting: Fitting)
  | stand(Stand)

pub fn Tables.new() -> Tables { Tables {} }

pub fn Tables.fitting(self, size: Str, kind: Str) -> Fitting? {
  (try @sizes.get(size)).fittings.get(kind)
}

pub fn Tables.pipe_price(self, size: Str) -> Price? { @sizes.get(size)?.price_per_metre }

pub fn Tables.bore(self, size: Str) -> Bore {
  @sizes.get(size)?.bore else panic("a pipe's size is in the tables")
}

pub fn Tables.wider_than(self, size: Str) -> List<Text> {
  bore = @bore(size)
  @sizes.filter_map((name, other) => if other.bore > bore { some(name) } else { none })
}

// Whether `after` has the entry, and is otherwise the same as `before`.
pub spec fn is_entered(before: Tables, entry: Entry, after: Tables) -> Bool {
  match entry {
    :size(name, bore, price_per_metre) => {
      size = before.sizes.get(name) else PipeSize { bore, price_per_metre }
      is_size_set(before, name, PipeSize { ..size, bore, price_per_metre }, after)
    }
    :friction(name, curve) => before.sizes.get(name) is some(size)
      and is_size_set(before, name, PipeSize { ..size, friction: curve }, after)
    :fitting(name, kind, fitting) => before.sizes.get(name) is some(size)
      and after.sizes.get(name) is some(changed)
      and is_size_set(before, name, PipeSize { ..size, fittings: changed.fittings }, after)
      and every other: Text {
        changed.fittings.get(other)
          == if other == kind { some(fitting) } else { size.fittings.get(other) }
      }
    :stand(stand) => identical(after.sizes, before.sizes) and every other: Stand {
      after.stands.has(other)
        == if other.height == stand.height { other == stand } else { before.stands.has(other) }
    }
  }
}

spec fn is_size_set(before: Tables, name: Text, size: PipeSize, after: Tables) -> Bool {
  identical(after.sizes.get(name), some(size))
    and after.stands == before.stands
    and every other: Text {
      other == name or identical(after.sizes.get(other), before.sizes.get(other))
    }
}

pub fn Tables.enter(edit self, entry: Entry) {
  claim if succeeds { is_entered(old self, entry, self) } else { identical(self, old self) }

  // A table is only given up for one that goes back over a flow that it reached. Any such table is
  // accepted, and so is a size's first.
  claim if entry is :friction(name, new) and (old @sizes).get(name) is some(size) {
    kept = size.friction.rows
    succeeds
      == (kept.is_empty()
        or new.rows.is_empty()
        or any row in new.rows { table_reading(kept, row.flow.units) is not none })
  }

  match entry {
    :size(name, bore, price_per_metre) => {
      if @sizes.size >= max_sizes and not @sizes.has(name) {
        fail Refusal.too_many("sizes", max_sizes)
      }

      edit size = @sizes.get_or_insert(name, PipeSize { bore, price_per_metre })
      size.bore = bore
      size.price_per_metre = price_per_metre
    }
    :friction(name, curve) => {
      edit size = @sizes.get(name) else fail Refusal.unknown_size(name)
      if size.friction.rows.last() is some(last)
          and curve.rows.first() is some(first)
          and first.flow > last.flow {
        fail Refusal.table_continued(name, last.flow)
      }

      size.friction = curve
    }
    :fitting(name, kind, fitting) => {
      edit size = @sizes.get(name) else fail Refusal.unknown_size(name)
      if size.fittings.size >= max_fittings and not size.fittings.has(kind) {
        fail Refusal.too_many("fittings of one size", max_fittings)
      }

      size.fittings[kind] = fitting
    }
    :stand(stand) => {
      others = @stands.filter(other => other.height != stand.height)
      if others.size >= max_stands { fail Refusal.too_many("stands", max_stands) }
      @stands = (others + [stand]).sorted_by(each => each.height)
    }
  }
}
