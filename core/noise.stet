// How far off the numbers may be that a slide is worked out from.
//
// A typed number may be off by a small share of itself. But a copy or a held length may be what's
// left of much larger numbers, and then has their errors too. That's its hidden noise, since the
// value itself doesn't show it. The solver notes it in the sheet, for a slide to allow for.

import ./rules { Column, Pickup }
import ./values { Fault, Sheet, cell_at }

// The share of itself that a typed number may be off by.
pub const tolerance = 1e-14

// A curvature or a gap, and how much more it may be off by than if it had been typed.
pub data Noisy { number: F64, hidden_noise: F64 }

pub fn Noisy.typed(number: F64) -> Noisy { Noisy { number, hidden_noise: 0.0 } }

pub fn Noisy.at(sheet: Sheet, row: Size, column: Column) -> Noisy fails Fault {
  proved require sheet.has(row, column)

  Noisy {
    number: sheet.number(row, column),
    hidden_noise: sheet.hidden_noise[cell_at(row, column)],
  }
}

// The hidden noise of a copy, whose source has `inherited`.
pub fn hidden_in_copy(value: F64, pickup: Pickup, inherited: F64) -> F64 {
  size = (value - pickup.offset).abs() + pickup.offset.abs()
  hidden_in_sum(value, size, 2) + pickup.scale.abs() * inherited
}

// The hidden noise of a row's gap, whose value is what the others in `from..to` leave of a total.
pub fn hidden_in_remainder(
  sheet: Sheet,
  row: Size,
  value: F64,
  total: F64,
  from: Size,
  to: Size,
) -> F64 {
  proved require to <= sheet.row_count()

  var size = total.abs(), inherited = 0.0
  for other in from..to {
    if other != row and sheet.cells[cell_at(other, :gap)] is some(:known(gap)) {
      size += gap.abs()
      inherited = max(inherited, sheet.hidden_noise[cell_at(other, :gap)])
    }
  }

  // The errors of lengths that overlap mostly cancel. Their sum would double with each, until a
  // long table always focused.
  max(hidden_in_sum(value, size, to - from), inherited)
}

// The hidden noise of a sum of typed parts, whose sizes add up to `size`.
fn hidden_in_sum(sum: F64, size: F64, part_count: Int) -> F64 {
  (tolerance + F64(part_count) * F64.epsilon()) * max(size - sum.abs(), 0.0)
}
