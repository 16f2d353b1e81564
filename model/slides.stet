// Which circles a slide solves, and what their cells may then be. Only claims use this.

import /core/rules { Entry }
import /core/values { Cause, CellId, Fault, Sheet }
import ./cells { Spot, by_rule, depends, is_circular, needs }

pub spec fn gap_at(row: Int) -> Spot { Spot { row, column: :gap } }

// Whether two cells are the same, or each depends on the other.
pub spec fn go_together(entries: [Entry], a: Spot, b: Spot) -> Bool {
  a == b or (depends(entries, a, b) and depends(entries, b, a))
}

// Whether a cell is a follower of the slide in a row.
pub spec fn follows(entries: [Entry], row: Int, spot: Spot) -> Bool {
  spot != gap_at(row) and go_together(entries, gap_at(row), spot)
}

pub spec fn has_few_followers(entries: [Entry], row: Int) -> Bool {
  opaque

  any a: Spot {
    any b: Spot {
      any c: Spot {
        every spot: Spot {
          not follows(entries, row, spot) or spot == a or spot == b or spot == c
        }
      }
    }
  }
}

pub spec fn is_slide(entries: [Entry], spot: Spot) -> Bool {
  entry = entries.get(spot.row) else return false
  spot.column is :gap and entry.gap is :slide(_)
}

pub spec fn may_follow(entries: [Entry], spot: Spot) -> Bool {
  entry = entries.get(spot.row) else return false
  spot.column is :gap and entry.gap is :pickup(_) | :length(_)
}

// The table with a number typed for a row's gap.
pub spec fn typed(entries: [Entry], row: Int) -> [Entry] {
  entry = entries.get(row) else return entries
  entries.with_item_at(row, Entry { ..entry, gap: :fixed(0.0) })
}

// Whether a row has a slide whose circle is solved, and not reported as circular.
pub spec fn is_solved(entries: [Entry], row: Int) -> Bool {
  opaque

  claim if result { is_slide(entries, gap_at(row)) }

  is_slide(entries, gap_at(row)) and has_few_followers(entries, row) and every spot: Spot {
    if follows(entries, row, spot) {
      may_follow(entries, spot) and not is_circular(typed(entries, row), spot)
    }
  }
}

// Whether a cell is such a slide, or follows one.
pub spec fn is_moved(entries: [Entry], spot: Spot) -> Bool {
  opaque

  claim if result { is_slide(entries, spot) or may_follow(entries, spot) }

  any row in 0..entries.size {
    is_solved(entries, row) and go_together(entries, gap_at(row), spot)
  }
}

// Whether a cell is outside a slide's circle, and needed inside it.
pub spec fn feeds(entries: [Entry], row: Int, input: Spot) -> Bool {
  not go_together(entries, gap_at(row), input) and any spot: Spot {
    go_together(entries, gap_at(row), spot) and needs(entries, spot, input)
  }
}

pub spec fn has_sound_inputs(entries: [Entry], sheet: Sheet, row: Int) -> Bool {
  every input: Spot {
    not feeds(entries, row, input) or sheet.at(input.row, input.column) is not :unresolved(_)
  }
}

pub spec fn blames(entries: [Entry], fault: Fault, cause: Cause, row: Int) -> Bool {
  entry = entries.get(row) else return false
  fault == Fault { cause, origin: CellId { surface: entry.id, column: :gap } }
}

// A circle has the fault of an input, if any has one. Otherwise its slide can't focus, or one of
// its gaps is out of range.
pub spec fn may_have_fault(entries: [Entry], sheet: Sheet, row: Int, fault: Fault) -> Bool {
  if has_sound_inputs(entries, sheet, row) {
    blames(entries, fault, :no_focus, row) or any other in 0..entries.size {
      go_together(entries, gap_at(row), gap_at(other))
        and blames(entries, fault, :out_of_range, other)
    }
  } else {
    any input: Spot {
      feeds(entries, row, input) and sheet.at(input.row, input.column) == :unresolved(fault)
    }
  }
}

// A slide is within its travel, and each follower has just the number that its rule gives. Or else
// they all have one fault.
pub spec fn is_settled(entries: [Entry], sheet: Sheet, row: Int) -> Bool {
  opaque

  entry = entries.get(row) else return false
  :slide(slide) = entry.gap else return false
  match sheet.at(row, :gap) {
    :known(position) => slide.least <= position <= slide.most
      and has_sound_inputs(entries, sheet, row)
      and every other in 0..entries.size {
        if follows(entries, row, gap_at(other)) {
          sheet.at(other, :gap) is :known(_)
            and identical(sheet.at(other, :gap), by_rule(entries, sheet, gap_at(other)))
        }
      }
    :infinite => false
    :unresolved(fault) => may_have_fault(entries, sheet, row, fault)
      and every other in 0..entries.size {
        if follows(entries, row, gap_at(other)) { sheet.at(other, :gap) == :unresolved(fault) }
      }
  }
}
