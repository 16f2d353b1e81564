// Turns a run of surfaces around, and rewrites each rule so that it still describes the same glass.

part proofs/flip

import /model/flips { Turn, is_stranded }
import ./refusal { Refusal }
import ./rows {
  Row, Site, are_sound, fits, has_surface, has_surfaces_for, ids_are_distinct, links_are_whole,
  makes_sense, sound_rows_give_a_table,
}
import ./rules {
  CurvatureRule, Entry, GapRule, Length, MaterialRule, Pickup, Rule, SurfaceId, has_place,
  image_plane, links_are_placed, place_in,
}
import ./zooms { Scope }

// The rows as they were before the flip, of which `low..=high` are turned.
type Flip { rows: [Row], low: Size, high: Size } where low <= high < rows.size

// Returns the rows with `low..=high` turned around.
pub fn flipped(rows: [Row], low: Size, high: Size) -> List<Row> {
  require 0 < low <= high < rows.size
  proved require are_sound(rows)

  claim succeeds == may_flip(rows, low, high)
  claim if succeeds {
    result.size == rows.size
      and every at in 0..rows.size { result[at].id == rows[mirrored(at, low, high)].id }
  }

  claim if succeeds { are_sound(result) }
  claim if succeeds {
    every scope: Scope { turn_of(rows, result, low, high, scope).keeps_the_glass() }
  }

  flip = Flip { rows, low, high }
  var turned = List<Row>()
  for at in 0..rows.size {
    // Rewriting a row keeps its links whole and its numbers usable.
    invariant every row in turned { row.links_into(rows) and is_usable(row) }

    turned.push(flip.new_row(at))
  }

  prove every at, row in rows { turned[mirrored(at, low, high)].id == row.id }
  prove ids_are_distinct(turned)

  prove every scope: Scope { turn_of(rows, turned, low, high, scope).keeps_the_glass() } by {
    glass_is_kept(flip, turned, scope)
  }

  proof solves_fit_unless_stranded(flip, turned)
  var stranded = List<Text>()
  for at, row in turned {
    invariant if may_flip(rows, low, high) { stranded.is_empty() }
    invariant if stranded.is_empty() {
      every done in 0..at {
        every scope: Scope {
          makes_sense(turned, Site.of_row(done), :gap(turned[done].gap.rule(scope)))
        }
      }
    }

    if row.gap.any(rule => not fits(turned, Site.of_row(at), :gap(rule))) {
      stranded.push(rows[flip.old_place_of_gap(at)].name)
    }
  }

  if not stranded.is_empty() { fail Refusal.breaks_solves(stranded) }
  turned
}

// The row that ends up at an index. A gap and its material move together, and not with a surface,
// since the space behind a surface is in front of it once it's turned.
fn Flip.new_row(self, at: Size) -> Row {
  proved require at < @rows.size

  claim @is_new_row(at, result)
  claim if are_sound(@rows) { result.links_into(@rows) and is_usable(result) }

  surface = @rows[mirrored(at, @low, @high)]
  space = @rows[@old_place_of_gap(at)]
  Row {
    id: surface.id,
    name: surface.name,
    curvature: surface.curvature.map(rule => @curvature_rule(rule, @low <= at <= @high)),
    gap: space.gap.map(rule => @gap_rule(rule)),
    material: space.material.map(rule => @material_rule(rule)),
  }
}

fn Flip.old_place_of_gap(self, at: Size) -> Size { mirrored(at, @low, @high - 1) }

fn Flip.curvature_rule(self, rule: CurvatureRule, is_turned: Bool) -> CurvatureRule {
  claim if Rule.curvature(rule).has_usable_numbers() { Rule.curvature(result).has_usable_numbers() }

  match rule {
    :fixed(curvature) => :fixed(negated_if(is_turned, curvature))
    :pickup(pickup) => :pickup(Pickup {
      source: pickup.source,
      scale: negated_if(is_turned != @turns(pickup.source), pickup.scale),
      offset: negated_if(is_turned, pickup.offset),
    })
  }
}

fn Flip.gap_rule(self, rule: GapRule) -> GapRule {
  claim if Rule.gap(rule).has_usable_numbers() { Rule.gap(result).has_usable_numbers() }
  claim every id: SurfaceId {
    if result.names(id) { rule.names(id) or has_surface(@rows, id) }
  }

  match rule {
    :fixed(_) | :infinite | :focus(_) | :slide(_) => rule
    :pickup(pickup) => :pickup(Pickup { ..pickup, source: @new_owner_of_gap(pickup.source) })
    :length(length) => :length(@length(length))
  }
}

fn Flip.material_rule(self, rule: MaterialRule) -> MaterialRule {
  claim if Rule.material(rule).has_usable_numbers() { Rule.material(result).has_usable_numbers() }
  claim every id: SurfaceId {
    if result.names(id) { rule.names(id) or has_surface(@rows, id) }
  }

  match rule {
    :fixed(_) => rule
    :pickup(source) => :pickup(@new_owner_of_gap(source))
  }
}

// A length covers the same gaps as before, unless it leads from an inner surface of the run to one
// outside. Those gaps don't stay together, so it keeps its two surfaces instead.
fn Flip.length(self, length: Length) -> Length {
  if @turns(length.from) and @turns(length.to) {
    return Length { ..length, from: length.to, to: length.from }
  }

  Length { ..length, from: @swap_faces(length.from), to: @swap_faces(length.to) }
}

fn Flip.turns(self, id: SurfaceId) -> Bool { @rows[@low..=@high].any(row => row.id == id) }

// The surface that will be in front of the gap that now follows this one.
fn Flip.new_owner_of_gap(self, id: SurfaceId) -> SurfaceId {
  for at in @low..@high {
    if @rows[at].id == id { return @rows[at + 1].id }
  }

  if id == @rows[@high].id { @rows[@low].id } else { id }
}

// Exchanges the run's first and last surfaces, and leaves any other alone.
fn Flip.swap_faces(self, id: SurfaceId) -> SurfaceId {
  (first, last) = (@rows[@low].id, @rows[@high].id)
  if id == first { last } else if id == last { first } else { id }
}

// Where an index goes when `low..=high` is reversed.
fn mirrored(at: Size, low: Size, high: Int) -> Size {
  proved require high <= Size.largest()

  if low <= at <= high { high - (at - low) } else { at }
}

// Subtracting keeps a flat surface from showing a curvature of -0.
fn negated_if(should_negate: Bool, number: F64) -> F64 {
  if should_negate { 0.0 - number } else { number }
}

// A row's numbers are usable, and neither its curvature nor its material copies the image plane.
spec fn is_usable(row: Row) -> Bool {
  every scope: Scope {
    row.entry(scope).has_usable_numbers()
      and not row.curvature.rule(scope).names(image_plane)
      and not row.material.rule(scope).names(image_plane)
  }
}

// No solve stands in the way of a flip, whether it's shared or a zoom setting's own.
pub spec fn may_flip(rows: [Row], low: Int, high: Int) -> Bool {
  every scope: Scope {
    every at in 0..rows.size {
      not is_stranded(rows.map(row => row.entry(scope)), at, low, high)
    }
  }
}

// A flip as one scope sees it.
pub spec fn turn_of(before: [Row], after: [Row], low: Int, high: Int, scope: Scope) -> Turn {
  Turn {
    before: before.map(row => row.entry(scope)),
    after: after.map(row => row.entry(scope)),
    low,
    high,
  }
}
