// Works out the value of every cell in a table.

import ./rules { Entry }
import ./values { Sheet, Value, cell_at }

pub fn solve(entries: [Entry]) -> Sheet {
  var sheet = Sheet.new(entries.size)
  for row, entry in entries {
    :fixed(curvature) = entry.curvature
    :fixed(material) = entry.material
    sheet.cells[cell_at(row, :curvature)] = Value.of(curvature)
    sheet.cells[cell_at(row, :material)] = Value.of(material.index)
    sheet.cells[cell_at(row, :gap)] = match entry.gap {
      :fixed(gap) => Value.of(gap)
      :infinite => Value.infinite
    }
  }

  sheet
}
