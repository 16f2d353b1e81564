// A copy or a held length may be what's left of much larger numbers, and then has their errors. A
// slide has to allow for that, though the value itself doesn't show it.

part of solver

// Notes a cell's hidden noise, once it and those that it needs are worked out.
fn Table.note_noise(self, edit hidden: [F64], sheet: Sheet, row: Size, column: Column) {
  proved require row < @entries.size, sheet.cells.size == 3 * @entries.size
  proved require hidden.size == sheet.cells.size

  if not @has_slide { return }

  cell = cell_at(row, column)
  some(:known(value)) = sheet.cells[cell] else return
  match @entries[row].rule(column) {
    :curvature(:pickup(pickup)) | :gap(:pickup(pickup)) => {
      size = (value - pickup.offset).abs() + pickup.offset.abs()
      inherited = pickup.scale.abs() * hidden[cell_at(@place(pickup.source), column)]
      hidden[cell] = hidden_noise(value, size, 2) + inherited
    }
    :gap(:length(length)) => {
      (from, to) = (@place(length.from), @place(length.to))
      var size = length.total.abs(), inherited = 0.0
      for other in from..to {
        if other != row and sheet.cells[cell_at(other, :gap)] is some(:known(gap)) {
          size += gap.abs()
          inherited = max(inherited, hidden[cell_at(other, :gap)])
        }
      }

      // The errors of lengths that overlap mostly cancel. Their sum would double with each, until
      // a long table always focused.
      hidden[cell] = max(hidden_noise(value, size, to - from), inherited)
    }
    else => {}
  }
}
