// Why rewriting the rules by their ids gives what the model asks for by their places.

part of flip

// Every surface has gone to its new place.
spec fn Flip.moves_surfaces(self, turn: Turn) -> Bool {
  turn.low == @low
    and turn.high == @high
    and turn.before.size == @rows.size
    and turn.after.size == @rows.size
    and place_in(turn.before, image_plane) == @rows.size
    and place_in(turn.after, image_plane) == @rows.size
    and every at, row in @rows {
      turn.before[at].id == row.id
        and place_in(turn.before, row.id) == at
        and place_in(turn.after, row.id) == turn.surface_row(at)
    }
}

proof fn turns_by_place(flip: Flip, turn: Turn, id: SurfaceId) {
  require flip.moves_surfaces(turn), has_place(turn.before, id)

  spec place = place_in(turn.before, id)
  claim flip.turns(id) == turn.turns(place)
  claim place_in(turn.after, id) == turn.surface_row(place)
  claim place_in(turn.after, flip.new_owner_of_gap(id)) == turn.gap_row(place)
}

proof fn curvature_is_kept(flip: Flip, turn: Turn, row: Int, rule: CurvatureRule) {
  require flip.moves_surfaces(turn), links_are_placed(turn.before, row, :curvature(rule))

  claim turn.keeps_curvature(turn.turns(row), rule, flip.curvature_rule(rule, turn.turns(row)))
}

proof fn gap_is_kept(flip: Flip, turn: Turn, row: Int, rule: GapRule) {
  require flip.moves_surfaces(turn), links_are_placed(turn.before, row, :gap(rule))

  claim turn.keeps_gap(rule, flip.gap_rule(rule))

  if rule is :pickup(pickup) { turns_by_place(flip, turn, pickup.source) }
  if rule is :length(length) {
    turns_by_place(flip, turn, length.from)
    turns_by_place(flip, turn, length.to)
  }
}

proof fn material_is_kept(flip: Flip, turn: Turn, row: Int, rule: MaterialRule) {
  require flip.moves_surfaces(turn), links_are_placed(turn.before, row, :material(rule))

  claim turn.keeps_material(rule, flip.material_rule(rule))
}

// What `Flip.new_row` makes for an index, in every scope.
spec fn Flip.is_new_row(self, at: Size, row: Row) -> Bool {
  require at < @rows.size

  (surface, space) = (@rows[mirrored(at, @low, @high)], @rows[@old_place_of_gap(at)])
  row.id == surface.id and row.name == surface.name and every scope: Scope {
    identical(
      row.curvature.rule(scope),
      @curvature_rule(surface.curvature.rule(scope), @low <= at <= @high),
    )
      and identical(row.gap.rule(scope), @gap_rule(space.gap.rule(scope)))
      and identical(row.material.rule(scope), @material_rule(space.material.rule(scope)))
      and row.curvature.has_own(scope) == surface.curvature.has_own(scope)
      and row.gap.has_own(scope) == space.gap.has_own(scope)
      and row.material.has_own(scope) == space.material.has_own(scope)
  }
}

proof fn glass_is_kept(flip: Flip, turned: [Row], scope: Scope) {
  require are_sound(flip.rows)
  require turned.size == flip.rows.size, every at, row in turned { flip.is_new_row(at, row) }

  spec turn = turn_of(flip.rows, turned, flip.low, flip.high, scope)
  claim turn.keeps_the_glass()

  sound_rows_give_a_table(flip.rows, scope, turn.before)
  prove every at, row in flip.rows { turn.after[turn.surface_row(at)].id == row.id }
  prove flip.moves_surfaces(turn)
  prove every row, entry in turn.before {
    turn.keeps_curvature(
      turn.turns(row),
      entry.curvature,
      turn.after[turn.surface_row(row)].curvature,
    )
  } by {
    prove links_are_placed(turn.before, row, entry.rule(:curvature))
    curvature_is_kept(flip, turn, row, entry.curvature)
  }

  prove every row, entry in turn.before {
    turn.keeps_gap(entry.gap, turn.after[turn.gap_row(row)].gap)
  } by {
    prove links_are_placed(turn.before, row, entry.rule(:gap))
    gap_is_kept(flip, turn, row, entry.gap)
  }

  prove every row, entry in turn.before {
    turn.keeps_material(entry.material, turn.after[turn.gap_row(row)].material)
  } by {
    prove links_are_placed(turn.before, row, entry.rule(:material))
    material_is_kept(flip, turn, row, entry.material)
  }
}

proof fn gap_fits_unless_stranded(flip: Flip, turn: Turn, row: Int) {
  require flip.moves_surfaces(turn), 0 <= row < turn.before.size
  require links_are_placed(turn.before, row, :gap(turn.before[row].gap))

  claim links_are_placed(turn.after, turn.gap_row(row), :gap(flip.gap_rule(turn.before[row].gap)))
    == not is_stranded(turn.before, row, flip.low, flip.high)

  rule = turn.before[row].gap
  if rule is :pickup(pickup) { turns_by_place(flip, turn, pickup.source) }
  if rule is :focus(target) { turns_by_place(flip, turn, target) }
  if rule is :length(length) {
    turns_by_place(flip, turn, length.from)
    turns_by_place(flip, turn, length.to)
  }
}

proof fn sense_by_place(turned: [Row], entries: [Entry], at: Size, rule: GapRule) {
  require at < turned.size,
    entries.size == turned.size,
    place_in(entries, image_plane) == turned.size
  require every place, row in turned {
    entries[place].id == row.id and place_in(entries, row.id) == place
  }

  require has_surfaces_for(turned, :gap(rule)), at == 0 or rule is not :infinite

  claim makes_sense(turned, Site.of_row(at), :gap(rule))
    == links_are_placed(entries, at, :gap(rule))
}

proof fn solve_fits_unless_stranded(flip: Flip, turned: [Row], scope: Scope, at: Size) {
  require are_sound(flip.rows)
  require turned.size == flip.rows.size, every place, row in turned { flip.is_new_row(place, row) }
  require flip.low > 0, at < turned.size, has_surfaces_for(turned, :gap(turned[at].gap.rule(scope)))

  spec turn = turn_of(flip.rows, turned, flip.low, flip.high, scope)
  spec was_at = flip.old_place_of_gap(at)
  claim makes_sense(turned, Site.of_row(at), :gap(turned[at].gap.rule(scope)))
    == not is_stranded(turn.before, was_at, flip.low, flip.high)

  sound_rows_give_a_table(flip.rows, scope, turn.before)
  prove every place, row in flip.rows { turn.after[turn.surface_row(place)].id == row.id }
  prove flip.moves_surfaces(turn)
  gap_fits_unless_stranded(flip, turn, was_at)
  sense_by_place(turned, turn.after, at, turned[at].gap.rule(scope))
}

proof fn solves_fit_unless_stranded(flip: Flip, turned: [Row]) {
  require are_sound(flip.rows)
  require turned.size == flip.rows.size, every at, row in turned { flip.is_new_row(at, row) }
  require flip.low > 0, links_are_whole(turned)

  claim every row in turned {
    every scope: Scope { has_surfaces_for(turned, :gap(row.gap.rule(scope))) }
  }

  claim may_flip(flip.rows, flip.low, flip.high) == every scope: Scope {
    every at, row in turned {
      makes_sense(turned, Site.of_row(at), :gap(row.gap.rule(scope)))
    }
  }

  prove every scope: Scope {
    every at in 0..turned.size {
      makes_sense(turned, Site.of_row(at), :gap(turned[at].gap.rule(scope))) == not is_stranded(
        flip.rows.map(row => row.entry(scope)),
        flip.old_place_of_gap(at),
        flip.low,
        flip.high,
      )
    }
  } by {
    solve_fits_unless_stranded(flip, turned, scope, at)
  }

  prove every scope: Scope {
    every was_at in 0..turned.size {
      at = flip.old_place_of_gap(was_at)
      makes_sense(turned, Site.of_row(at), :gap(turned[at].gap.rule(scope)))
        == not is_stranded(flip.rows.map(row => row.entry(scope)), was_at, flip.low, flip.high)
    }
  }
}
