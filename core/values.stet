// Resolved values. One that couldn't be worked out has no number, so it can't show a stale one.

import ./rules { Column, SurfaceId }

// One value of one surface.
pub data CellId { surface: SurfaceId, column: Column }

pub type Cause =
  // The cell depends on itself, directly or through others.
  | circular
  // The gap can't set the focus, because the light in it is parallel, or would have to be. For a
  // slide, no position in its travel focuses.
  | no_focus
  // The number overflows, or is worked out from an infinite object distance.
  | out_of_range

// A few words to show in place of the number.
export fn Cause.message(self) -> Str {
  match self {
    :circular => "circular"
    :no_focus => "can't focus"
    :out_of_range => "out of range"
  }
}

// Why a value has no number. `origin` is the cell to mend, which may be one that the value depends
// on. It's none if the cells are sound, and only a position or a focal length overflowed.
pub data Fault { cause: Cause, origin: CellId? }

pub const unblamed_overflow = Fault { cause: :out_of_range, origin: none }
pub const unblamed_no_focus = Fault { cause: :no_focus, origin: none }

pub type Finite = F64 where it.is_finite()

// `infinite` is an answer and not a fault, as for a telescope's focal length.
pub type Value = known(Finite) | infinite | unresolved(Fault)

// The value for the result of some arithmetic, which may have overflowed.
pub fn Value.of(number: F64) -> Value {
  if number.is_finite() { :known(number) } else { :unresolved(unblamed_overflow) }
}

// Makes a cell the origin of a fault that hasn't one yet.
pub fn Value.blaming(self, origin: CellId) -> Value {
  if self is :unresolved(fault) and fault.origin is none {
    :unresolved(Fault { ..fault, origin })
  } else {
    self
  }
}

// Fails if there's no number, so that whatever is worked out from this value inherits its fault.
pub fn Value.number(self) -> F64 fails Fault {
  match self {
    :known(number) => number
    :infinite => F64.infinity()
    :unresolved(fault) => fail fault
  }
}

// Cells are numbered row by row.
pub fn cell_at(row: Size, column: Column) -> Int { row * Column.all.size + Int(column) }

// The row and the column of a cell's number.
pub fn locate(cell: Size) -> (Size, Column) {
  (cell / Column.all.size, Column.all[cell % Column.all.size])
}

// The values of a table's cells, as far as they've been worked out. A material's is its index.
// Beside each value is the noise that's hidden in it, which noise.stet explains.
pub data Sheet { cells: List<Value?>, hidden_noise: List<F64> }
  where hidden_noise.size == cells.size

pub fn Sheet.new(row_count: Size) -> Sheet {
  size = row_count * Column.all.size
  Sheet { cells: List.filled(size, none), hidden_noise: List.filled(size, 0.0) }
}

pub fn Sheet.row_count(self) -> Size { @cells.size / Column.all.size }

// A cell is only filled once, so nothing that was worked out from it can go stale. A slide's circle
// may still trade its numbers for a fault, before any other cell has read them.
pub fn Sheet.fill(edit self, cell: Size, value: Value) {
  proved require cell < @cells.size and @cells[cell] is none

  @cells[cell] = value
}

pub spec fn Sheet.has(self, row: Int, column: Column) -> Bool {
  @cells.get(3 * row + Int(column)) is some(some(_))
}

// A cell's value. No claim depends on what this gives for a cell that has none.
pub spec fn Sheet.at(self, row: Int, column: Column) -> Value {
  if @cells.get(3 * row + Int(column)) is some(some(value)) { value } else { :infinite }
}

pub spec fn Sheet.is_full(self) -> Bool {
  @cells.size >= 3 and every cell in @cells { cell is not none }
}

pub fn Sheet.value(self, row: Size, column: Column) -> Value {
  proved require @has(row, column)

  @cells[cell_at(row, column)] else panic("a cell is worked out before those that read it")
}

pub fn Sheet.number(self, row: Size, column: Column) -> F64 fails Fault {
  proved require @has(row, column)

  @value(row, column).number()
}
