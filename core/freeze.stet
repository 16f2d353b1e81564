// Replaces one cell's rules with the values that they now give.

import ./prescription { Prescription, ResolvedSurface }
import ./refusal { Refusal }
import ./rows { Row }
import ./rules { Column, Material, Rule }
import ./values { Fault }
import ./zooms { ZoomId }

// Returns the rows with one cell fixed at what it shows in each zoom setting.
pub fn frozen(rows: [Row], zooms: [ZoomId], at: Size, column: Column) -> List<Row> {
  var shown = List<Rule>()
  for zoom in zooms {
    rule = as_typed(resolved(rows, zoom).surfaces[at], column) catch fault {
      fail Refusal.no_number(zoom, fault.cause)
    }

    shown.push(rule)
  }

  var after = copy rows
  after[at] = fixed_at(rows[at], column, zooms, shown)
  after
}

fn resolved(rows: [Row], zoom: ZoomId) -> Prescription {
  Prescription.of(rows.map(row => row.entry(:zoom(zoom))))
}

// The rule that a designer would type to get what a cell shows.
fn as_typed(surface: ResolvedSurface, column: Column) -> Rule fails Fault {
  match column {
    :curvature => :curvature(:fixed(surface.curvature.number()))
    :gap => :gap(if surface.gap is :infinite { :infinite } else { :fixed(surface.gap.number()) })
    :material => {
      index = surface.index.number()
      name = surface.material else panic("a material that has an index has a name")
      :material(:fixed(Material { name, index }))
    }
  }
}

// Gives each zoom setting its rule in `shown`, by way of the shared rule where it can.
fn fixed_at(before: Row, column: Column, zooms: [ZoomId], shown: [Rule]) -> Row {
  var row = copy before
  if not before.entry(:shared).rule(column).is_fixed() {
    first_user = zooms.find_where(zoom => not before.entry(:zoom(zoom)).has_own(column))
    row.set(:shared, shown[first_user else 0])
  }

  shared = row.entry(:shared).rule(column)
  for at, zoom in zooms {
    if before.entry(:zoom(zoom)).has_own(column) or shown[at] != shared {
      row.set(:zoom(zoom), shown[at])
    }
  }

  row
}
