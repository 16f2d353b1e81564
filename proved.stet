// What a designer can count on, in terms of the numbers that are shown. `Lens.resolve` and
// `Lens.flip` claim what these require, so they're a check on the definitions in model/ too.

part proofs/lemmas

import ./core/prescription { Prescription, value_at }
import ./core/rules { Column, Entry, Pickup, is_table, links_are_placed, place_in }
import ./core/values { Sheet, Value }
import ./core/paraxial { Ray }
import ./model/cells { Spot, is_circular, needs, needs_through }
import ./model/flips { Turn, signed }
import ./model/optics
import ./model/slides { follows, gap_at, go_together, is_moved, is_settled, is_solved }
import ./core/solver { followers_depend_on_themselves }
import ./core/order { Hops }

// A fixed value is shown as it was typed, whatever is wrong with the rest of the table.
pub proof fn fixed_values_are_shown(entries: [Entry], shown: Prescription, spot: Spot) {
  require is_table(entries), shown.follows_from(entries), 0 <= spot.row < entries.size

  spec value = value_at(shown, spot)
  claim match entries[spot.row].rule(spot.column) {
    :curvature(:fixed(typed)) | :gap(:fixed(typed)) => value is :known(number) and number == typed
    :material(:fixed(typed)) => value is :known(index)
      and index == typed.index
      and shown.surfaces[spot.row].material == typed.name
    :gap(:infinite) => value is :infinite
    else => true
  }

  unfold cells.depends(entries, spot, spot)
}

// **Solves hold.** A copied curvature or gap, even a slide's follower, shows exactly
// scale * source + offset. It has a fault just when its source has no number, or that overflows.
pub proof fn copies_match_their_sources(entries: [Entry], shown: Prescription, spot: Spot) {
  require is_table(entries), shown.follows_from(entries), 0 <= spot.row < entries.size

  claim matches_its_source(entries, shown, spot)

  prove every sheet: Sheet {
    if shown.shows(sheet) and cells.solves(entries, sheet) {
      matches_its_source(entries, shown, spot)
    }
  } by {
    copy_is_shown(entries, shown, sheet, spot)
  }
}

spec fn matches_its_source(entries: [Entry], shown: Prescription, spot: Spot) -> Bool {
  require shown.surfaces.size == entries.size, 0 <= spot.row < entries.size

  rule = entries[spot.row].rule(spot.column)
  :curvature(:pickup(pickup)) | :gap(:pickup(pickup)) = rule else return true
  source = Spot { ..spot, row: place_in(entries, pickup.source) }
  if source.row >= entries.size { return false }

  value = value_at(shown, spot)
  :known(original) = value_at(shown, source) else return value is :unresolved(_)
  expected = pickup.scale * original + pickup.offset
  if expected.is_finite() { identical(value, :known(expected)) } else { value is :unresolved(_) }
}

// **No stale numbers.** A cell in a circle has no number, unless a slide solves that circle. Nor
// has one that needs an unresolved cell.
pub proof fn faults_spread(entries: [Entry], shown: Prescription, spot: Spot, input: Spot) {
  require is_table(entries), shown.follows_from(entries), needs(entries, spot, input)

  claim if (is_circular(entries, spot) and not is_moved(entries, spot))
      or value_at(shown, input) is :unresolved(_) {
    value_at(shown, spot) is :unresolved(_)
  }

  prove every sheet: Sheet {
    if cells.solves(entries, sheet) and sheet.at(input.row, input.column) is :unresolved(_) {
      sheet.at(spot.row, spot.column) is :unresolved(_)
    }
  } by {
    fault_spreads_in_sheet(entries, sheet, spot, input)
  }
}

// **Solves hold.** A slide's number is within its travel. Each follower has a number too, or else
// they have the same fault.
pub proof fn slides_stay_in_their_travel(
  entries: [Entry],
  shown: Prescription,
  row: Int,
  other: Spot,
) {
  require shown.follows_from(entries), slides.is_slide(entries, gap_at(row))

  claim is_shown_settled(entries, shown, row, other)

  prove every sheet: Sheet {
    if shown.shows(sheet) and cells.solves(entries, sheet) {
      is_shown_settled(entries, shown, row, other)
    }
  } by {
    slide_is_shown(entries, shown, sheet, row, other)
  }
}

spec fn is_shown_settled(entries: [Entry], shown: Prescription, row: Int, other: Spot) -> Bool {
  require shown.surfaces.size == entries.size, 0 <= row < entries.size

  :slide(slide) = entries[row].gap else return false
  is_follower = is_solved(entries, row) and follows(entries, row, other)
  match shown.surfaces[row].gap {
    :known(position) => slide.least <= position <= slide.most
      and is_solved(entries, row)
      and (not is_follower or value_at(shown, other) is :known(_))
    :infinite => false
    :unresolved(fault) => not is_follower or value_at(shown, other) == :unresolved(fault)
  }
}

// A table with no slide has no exception to what `cells.value_of` says of each cell.
pub proof fn only_slides_move_cells(entries: [Entry], spot: Spot) {
  require every entry in entries { entry.gap is not :slide(_) }

  claim not is_moved(entries, spot)
}

// The cell that one copies, if it's a copy.
spec fn source_of(entries: [Entry], spot: Spot) -> Spot? {
  match (try entries.get(spot.row)).rule(spot.column) {
    :curvature(:pickup(pickup)) | :gap(:pickup(pickup)) => Spot {
      ..spot,
      row: place_in(entries, pickup.source),
    }
    :material(:pickup(source)) => Spot { ..spot, row: place_in(entries, source) }
    else => none
  }
}

// Whether a cell is fixed, or leads to a fixed one through at most this many copies.
spec fn comes_from_fixed(entries: [Entry], spot: Spot, copies: Int) -> Bool {
  decreases max(copies, 0)

  entry = entries.get(spot.row) else return false
  source = source_of(entries, spot)
    else return entry.rule(spot.column) is not :gap(:length(_) | :focus(_) | :slide(_))
  copies > 0 and comes_from_fixed(entries, source, copies - 1)
}

// Whether a chain of copies has a turned curvature with an offset. That case is only tested, since
// the prover doesn't know that -a + -b rounds to -(a + b).
spec fn turns_an_offset(turn: Turn, spot: Spot, copies: Int) -> Bool {
  decreases max(copies, 0)

  source = source_of(turn.before, spot) else return false
  (negates(turn, spot)
      and turn.before[spot.row].curvature is :pickup(pickup)
      and pickup.offset != 0.0)
    or (copies > 0 and turns_an_offset(turn, source, copies - 1))
}

spec fn is_same_number(was: Value, now: Value, is_negated: Bool) -> Bool {
  match was {
    :known(a) => now is :known(b) and b == if is_negated { -a } else { a }
    else => now is not :known(_)
  }
}

// **A flip keeps the glass.** A value that's fixed, or copied from a fixed one through any chain,
// has the same number in its new place. A turned surface's curvature has the opposite sign.
pub proof fn flips_keep_numbers(
  turn: Turn,
  before: Prescription,
  after: Prescription,
  spot: Spot,
  copies: Int,
) {
  require turn.keeps_the_glass(), is_table(turn.before), is_table(turn.after)
  require before.follows_from(turn.before), after.follows_from(turn.after)
  require comes_from_fixed(turn.before, spot, copies), not turns_an_offset(turn, spot, copies)
  decreases max(copies, 0)

  claim is_same_number(
    value_at(before, spot),
    value_at(after, moved(turn, spot)),
    negates(turn, spot),
  )

  chain_is_moved(turn, spot, copies)
  chain_is_not_circular(turn.before, spot, copies)
  source_is_moved(turn, spot)

  // On both sides of the flip, the cell shows what its rule gives.
  rule_is_shown(turn.before, before, spot)
  rule_is_shown(turn.after, after, moved(turn, spot))
  copies_match_their_sources(turn.before, before, spot)
  copies_match_their_sources(turn.after, after, moved(turn, spot))
  if turn.before[spot.row].curvature is :fixed(typed) {
    signing_negates(typed, turn.turns(spot.row))
  }

  if source_of(turn.before, spot) is some(source) {
    flips_keep_numbers(turn, before, after, source, copies - 1)
    if turn.before[spot.row].rule(spot.column) is :curvature(:pickup(pickup))
          | :gap(:pickup(pickup))
        and value_at(before, source) is :known(was)
        and value_at(after, moved(turn, source)) is :known(now) {
      signs_cancel(
        pickup.scale,
        pickup.offset,
        was,
        now,
        negates(turn, spot),
        negates(turn, source),
      )
    }
  }
}

spec fn moved(turn: Turn, spot: Spot) -> Spot {
  Spot {
    ..spot,
    row: if spot.column is :curvature {
      turn.surface_row(spot.row)
    } else {
      turn.gap_row(spot.row)
    },
  }
}

spec fn negates(turn: Turn, spot: Spot) -> Bool {
  spot.column is :curvature and turn.turns(spot.row)
}
