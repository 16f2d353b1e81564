// What a flip of the rows `low..=high` should do to one zoom setting's rules. Only claims use this.
// It goes by where things are along the axis, while the code goes by ids.

import /core/rules { CurvatureRule, Entry, GapRule, Length, MaterialRule, Slide, place_in }

pub spec data Turn { before: List<Entry>, after: List<Entry>, low: Int, high: Int }

pub spec fn Turn.turns(self, row: Int) -> Bool { @low <= row <= @high }

// Where a row's surface goes.
pub spec fn Turn.surface_row(self, row: Int) -> Int {
  if @turns(row) { @low + @high - row } else { row }
}

// Where a row's gap and material go.
pub spec fn Turn.gap_row(self, row: Int) -> Int {
  if @low <= row < @high { @low + @high - 1 - row } else { row }
}

pub spec fn signed(is_negated: Bool, number: F64) -> F64 {
  if is_negated { 0.0 - number } else { number }
}

pub spec fn Turn.keeps_the_glass(self) -> Bool {
  0 <= @low <= @high < @before.size
    and @after.size == @before.size
    and every row, entry in @before {
      (face, space) = (@after[@surface_row(row)], @after[@gap_row(row)])
      face.id == entry.id
        and face.name == entry.name
        and @keeps_curvature(@turns(row), entry.curvature, face.curvature)
        and @keeps_gap(entry.gap, space.gap)
        and @keeps_material(entry.material, space.material)
        and face.has_own_curvature == entry.has_own_curvature
        and space.has_own_gap == entry.has_own_gap
        and space.has_own_material == entry.has_own_material
    }
}

pub spec fn Turn.keeps_curvature(
  self,
  is_turned: Bool,
  was: CurvatureRule,
  now: CurvatureRule,
) -> Bool {
  match (was, now) {
    (:fixed(a), :fixed(b)) => identical(b, signed(is_turned, a))
    (:pickup(a), :pickup(b)) => b.source == a.source
      and identical(b.scale, signed(is_turned != @turns(place_in(@before, a.source)), a.scale))
      and identical(b.offset, signed(is_turned, a.offset))
    else => false
  }
}

pub spec fn Turn.keeps_gap(self, was: GapRule, now: GapRule) -> Bool {
  match (was, now) {
    (:pickup(a), :pickup(b)) => place_in(@after, b.source) == @gap_row(place_in(@before, a.source))
      and identical((b.scale, b.offset), (a.scale, a.offset))
    (:length(a), :length(b)) if not leaves_from_inside(@before, a, @low, @high) => identical(
      b.total, a.total,
    )
      and every row in 0..@before.size {
        covers(@before, a, row) == covers(@after, b, @gap_row(row))
      }
    else => identical(now, was)
  }
}

pub spec fn Turn.keeps_material(self, was: MaterialRule, now: MaterialRule) -> Bool {
  match (was, now) {
    (:pickup(a), :pickup(b)) => place_in(@after, b) == @gap_row(place_in(@before, a))
    else => identical(now, was)
  }
}

// Whether a length is between an inner surface of the run and a surface outside it.
spec fn leaves_from_inside(entries: [Entry], length: Length, low: Int, high: Int) -> Bool {
  (from, to) = (place_in(entries, length.from), place_in(entries, length.to))
  from < low < to < high or low < from < high < to
}

// Whether a row's gap is inside the run, and couldn't be solved once that's turned.
pub spec fn is_stranded(entries: [Entry], row: Int, low: Int, high: Int) -> Bool {
  entry = entries.get(row) else return false
  low <= row < high and match entry.gap {
    :fixed(_) | :infinite | :pickup(_) => false
    :length(length) => leaves_from_inside(entries, length, low, high)
    :focus(target) | :slide(Slide { target, .. }) => place_in(entries, target) <= high
  }
}

spec fn covers(entries: [Entry], length: Length, row: Int) -> Bool {
  place_in(entries, length.from) <= row < place_in(entries, length.to)
}
