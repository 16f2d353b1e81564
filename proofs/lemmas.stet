// The steps behind proved.stet.

part of proved

proof fn rule_is_shown(entries: [Entry], shown: Prescription, spot: Spot) {
  require is_table(entries), shown.follows_from(entries), 0 <= spot.row < entries.size
  require not is_circular(entries, spot)

  spec value = value_at(shown, spot)
  claim match entries[spot.row].rule(spot.column) {
    :curvature(:fixed(typed)) | :gap(:fixed(typed)) =>
      value is :known(number) and identical(number, typed)
    :material(:fixed(typed)) => value is :known(index) and identical(index, typed.index)
    :gap(:infinite) => value is :infinite
    :material(:pickup(source)) =>
      identical(value, value_at(shown, Spot { ..spot, row: place_in(entries, source) }))
    :curvature(:pickup(_)) | :gap(:pickup(_) | :length(_) | :focus(_) | :slide(_)) => true
  }

  followers_depend_on_themselves(entries, spot)
}

// A copy needs nothing but its source, so any circle that it's in has the source too.
proof fn circle_has_the_source(entries: [Entry], spot: Spot, source: Spot) {
  require is_table(entries), source_of(entries, spot) == source, is_circular(entries, spot)

  claim go_together(entries, spot, source), is_circular(entries, source)

  solver.need_is_dependence(entries, spot, source)
  prove every hops: Hops {
    if needs_through(entries, spot, spot, hops.count) {
      source == spot or cells.depends(entries, source, spot)
    }
  }

  solver.dependence_is_transitive(entries, source, spot, source)
}

// A cell has what its rule gives, though perhaps with another fault.
spec fn is_by_rule(entries: [Entry], sheet: Sheet, spot: Spot) -> Bool {
  require 0 <= spot.row < entries.size

  (value, expected) = (sheet.at(spot.row, spot.column), cells.by_rule(entries, sheet, spot))
  identical(value, expected) or (value is :unresolved(_) and expected is :unresolved(_))
}

// In a circle, a copy and its source both have faults, unless a slide has given both numbers.
proof fn copy_is_by_rule(entries: [Entry], sheet: Sheet, spot: Spot, source: Spot) {
  require is_table(entries), cells.solves(entries, sheet), source_of(entries, spot) == source

  claim is_by_rule(entries, sheet, spot)

  followers_depend_on_themselves(entries, spot)
  if is_circular(entries, spot) {
    circle_has_the_source(entries, spot, source)
    prove every row in 0..entries.size {
      go_together(entries, gap_at(row), spot) == go_together(entries, gap_at(row), source)
    }
  }
}

proof fn copy_is_shown(entries: [Entry], shown: Prescription, sheet: Sheet, spot: Spot) {
  require is_table(entries), shown.surfaces.size == entries.size, 0 <= spot.row < entries.size
  require shown.shows(sheet), cells.solves(entries, sheet)

  claim matches_its_source(entries, shown, spot)

  if source_of(entries, spot) is some(source) {
    prove links_are_placed(entries, spot.row, entries[spot.row].rule(spot.column))
    prove identical(value_at(shown, spot), sheet.at(spot.row, spot.column))
    prove identical(value_at(shown, source), sheet.at(source.row, source.column))
    copy_is_by_rule(entries, sheet, spot, source)
  }
}

// Two numbers are both out of range, or else equal but for this sign.
spec fn agree(a: F64, b: F64, is_negated: Bool) -> Bool {
  if a.is_finite() {
    b == if is_negated { -a } else { a }
  } else {
    not b.is_finite()
  }
}

proof fn signing_negates(number: F64, is_negated: Bool) {
  require number.is_finite()

  claim agree(number, signed(is_negated, number), is_negated)
}

proof fn products_agree(a: F64, b: F64, new_a: F64, new_b: F64, negates_a: Bool, negates_b: Bool) {
  require a.is_finite(), b.is_finite(), agree(a, new_a, negates_a), agree(b, new_b, negates_b)

  claim agree(a * b, new_a * new_b, negates_a != negates_b)

  if a == 0.0 or b == 0.0 {
    prove a * b == 0.0, new_a * new_b == 0.0
  } else {
    prove identical((-a) * b, -(a * b)),
      identical(a * (-b), -(a * b)),
      identical((-a) * (-b), a * b)
  }
}

proof fn sums_agree(a: F64, new_a: F64, offset: F64, is_negated: Bool) {
  require agree(a, new_a, is_negated), offset == 0.0 or not is_negated

  claim agree(a + offset, new_a + signed(is_negated, offset), is_negated)
}

proof fn signs_cancel(
  scale: F64,
  offset: F64,
  was: F64,
  now: F64,
  turns_copy: Bool,
  turns_source: Bool,
) {
  require was.is_finite(), scale.is_finite(), offset == 0.0 or not turns_copy
  require now == if turns_source { -was } else { was }

  claim is_same_number(
    optics.checked(scale * was + offset),
    optics.checked(signed(turns_copy != turns_source, scale) * now + signed(turns_copy, offset)),
    turns_copy,
  )

  new_scale = signed(turns_copy != turns_source, scale)
  products_agree(scale, was, new_scale, now, turns_copy != turns_source, turns_source)
  sums_agree(scale * was, new_scale * now, offset, turns_copy)
}

proof fn source_is_moved(turn: Turn, spot: Spot) {
  require turn.keeps_the_glass(),
    is_table(turn.before),
    is_table(turn.after),
    0 <= spot.row < turn.before.size

  spec new_source = source_of(turn.after, moved(turn, spot))
  claim if source_of(turn.before, spot) is some(source) {
    new_source == moved(turn, source)
  } else {
    new_source is none
  }
}

proof fn chain_is_moved(turn: Turn, spot: Spot, copies: Int) {
  require turn.keeps_the_glass(), is_table(turn.before), is_table(turn.after)
  require comes_from_fixed(turn.before, spot, copies)
  decreases max(copies, 0)

  claim comes_from_fixed(turn.after, moved(turn, spot), copies)

  if source_of(turn.before, spot) is some(source) { chain_is_moved(turn, source, copies - 1) }
}

proof fn chain_gets_shorter(entries: [Entry], spot: Spot, other: Spot, copies: Int, count: Int) {
  require comes_from_fixed(entries, spot, copies), needs_through(entries, spot, other, count)
  decreases max(count, 0)

  claim any fewer in 0..copies { comes_from_fixed(entries, other, fewer) }

  if count > 0 and source_of(entries, spot) is some(source) {
    chain_gets_shorter(entries, source, other, copies - 1, count - 1)
  }
}

proof fn chain_is_not_circular(entries: [Entry], spot: Spot, copies: Int) {
  require comes_from_fixed(entries, spot, copies)
  decreases max(copies, 0)

  claim not is_circular(entries, spot)

  prove every fewer in 0..copies {
    if comes_from_fixed(entries, spot, fewer) { not is_circular(entries, spot) }
  } by {
    chain_is_not_circular(entries, spot, fewer)
  }

  prove every hops: Hops {
    if needs_through(entries, spot, spot, hops.count) { not is_circular(entries, spot) }
  } by {
    chain_gets_shorter(entries, spot, spot, copies, hops.count)
  }
}

proof fn forward_meets_every_fault(ray: Ray, sheet: Sheet, row: Int, last: Int, input: Spot) {
  require 1 <= row <= last, sheet.at(input.row, input.column) is :unresolved(_)
  require match input.column {
    :curvature => row <= input.row <= last
    :gap => max(row - 1, 1) <= input.row < last
    :material => row - 1 <= input.row <= last
  }

  claim optics.forward(ray, sheet, row, last) is :stopped(_)
}

proof fn backward_meets_every_fault(ray: Ray, sheet: Sheet, row: Int, first: Int, input: Spot) {
  require first <= input.row <= row, sheet.at(input.row, input.column) is :unresolved(_)

  claim optics.backward(ray, sheet, row, first) is :stopped(_)
}

proof fn remainder_meets_every_fault(
  sheet: Sheet,
  length: F64,
  from: Int,
  to: Int,
  skipped: Int,
  row: Int,
) {
  require from <= row < to, row != skipped, sheet.at(row, :gap) is :unresolved(_)

  claim cells.remainder(sheet, length, from, to, skipped) is :unresolved(_)
}

proof fn rule_meets_every_fault(entries: [Entry], sheet: Sheet, spot: Spot, input: Spot) {
  require is_table(entries),
    needs(entries, spot, input),
    sheet.at(input.row, input.column) is :unresolved(_)
  require not slides.is_slide(entries, spot)

  claim cells.by_rule(entries, sheet, spot) is :unresolved(_)

  rule = entries[spot.row].rule(spot.column)
  if rule is :gap(:length(length)) {
    (from, to) = (place_in(entries, length.from), place_in(entries, length.to))
    remainder_meets_every_fault(sheet, length.total, from, to, spot.row, input.row)
  }

  if rule is :gap(:focus(target)) {
    if input.row > spot.row {
      backward_meets_every_fault(
        Ray { height: 0.0, slope: 1.0 },
        sheet,
        place_in(entries, target) - 1,
        spot.row + 1,
        input,
      )
    } else {
      if spot.row > 0
          and input != Spot { row: 0, column: :gap }
          and optics.object_ray(sheet) returns ray {
        forward_meets_every_fault(ray, sheet, 1, spot.row, input)
      }
    }
  }
}

proof fn fault_spreads_in_circle(
  entries: [Entry],
  sheet: Sheet,
  row: Int,
  spot: Spot,
  input: Spot,
) {
  require is_solved(entries, row),
    is_settled(entries, sheet, row),
    go_together(entries, gap_at(row), spot)
  require needs(entries, spot, input), sheet.at(input.row, input.column) is :unresolved(_)

  claim sheet.at(spot.row, spot.column) is :unresolved(_)
}

proof fn fault_spreads_in_sheet(entries: [Entry], sheet: Sheet, spot: Spot, input: Spot) {
  require is_table(entries), cells.solves(entries, sheet)
  require needs(entries, spot, input), sheet.at(input.row, input.column) is :unresolved(_)

  claim sheet.at(spot.row, spot.column) is :unresolved(_)

  if is_moved(entries, spot) {
    prove every row in 0..entries.size {
      if is_solved(entries, row) and go_together(entries, gap_at(row), spot) {
        sheet.at(spot.row, spot.column) is :unresolved(_)
      }
    } by {
      fault_spreads_in_circle(entries, sheet, row, spot, input)
    }
  } else if not is_circular(entries, spot) {
    if slides.is_slide(entries, spot) { solver.lone_slide_is_moved(entries, spot) }
    rule_meets_every_fault(entries, sheet, spot, input)
  }
}

proof fn unsolved_slide_is_circular(entries: [Entry], row: Int) {
  require slides.is_slide(entries, gap_at(row)), not is_solved(entries, row)

  claim not is_moved(entries, gap_at(row)), is_circular(entries, gap_at(row))

  if not is_circular(entries, gap_at(row)) { solver.lone_slide_is_moved(entries, gap_at(row)) }
}

proof fn slide_is_shown(
  entries: [Entry],
  shown: Prescription,
  sheet: Sheet,
  row: Int,
  other: Spot,
) {
  require shown.surfaces.size == entries.size, slides.is_slide(entries, gap_at(row))
  require shown.shows(sheet), cells.solves(entries, sheet)

  claim is_shown_settled(entries, shown, row, other)

  if is_solved(entries, row) {} else { unsolved_slide_is_circular(entries, row) }
}
