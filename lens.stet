// An editable table of lens surfaces, whose values may be linked to others or solved.

// A panic would end the designer's whole program.
must not panic
must terminate

import ./core/flip { flipped, may_flip, turn_of }
import ./core/freeze {
  changes_one_cell, check_nothing_moves, frozen, moves_nothing, reads_back_frozen,
}
import ./core/prescription { Prescription, resolved }
import ./core/refusal { Refusal }
import ./core/rows {
  Row, Site, check_name, check_rule, dependents, entries_in, has_row, ids_are_distinct,
  inserting_keeps_sense, is_allowed, is_free_name, links_are_whole, names_relying_on, place_of,
  range_of, reused_rules_stay_sound, row_of, rules_make_sense,
}
import ./core/rules { Column, Entry, Rule, Surface, SurfaceId, air, image_plane, is_table, object }
import ./core/zooms { Scope, ZoomId }
import ./model/freezes { is_fixed_at }

// The object's row comes first, and then the surfaces in the order that light meets them.
//
// Two kinds of counter keep ids apart. `next_surface` and `next_zoom` are the least ids that this
// lens may still give out, which proves that it repeats none, whatever its caller passes. But a
// lens can't see its copies, which may be on other threads. So the caller passes a serial for each
// new id, from counters that the whole program shares, as hosts/cpp/lens.cpp does.
pub type Lens { rows: List<Row>, zooms: List<ZoomId>, next_surface: Int, next_zoom: Int }
  claim @rows.size > 0 and @rows[0].id == object
  // **Links stay put.** A link holds an id, which only ever stands for one surface.
  claim ids_are_distinct(@rows)
  claim @next_surface > image_plane.number
  claim every row in @rows { row.id != image_plane and row.id.number < @next_surface }
  claim every method { @next_surface >= old @next_surface }
  claim every method except [insert, restore] { @next_surface == old @next_surface }
  // **No broken links.**
  claim links_are_whole(@rows)
  // **Solves hold.** A solved gap stays inside its length, or in front of its focus.
  claim rules_make_sense(@rows)
  // **Zooms are separate.** An id only ever stands for one setting, and no rule outlives its
  // setting.
  claim @zooms.size > 0
  claim every zoom in @zooms { zoom.number < @next_zoom and @zooms.count_of(zoom) == 1 }
  claim every method { @next_zoom >= old @next_zoom }
  claim every method except [add_zoom, restore] { @next_zoom == old @next_zoom }
  claim every row in @rows {
    every zoom: ZoomId { @zooms.has(zoom) or not row.has_own(zoom) }
  }
  // Editing the surfaces never adds or drops a zoom setting.
  claim every method except [add_zoom, remove_zoom, restore] { @zooms == old @zooms }
  // **A refused edit changes nothing.**
  claim every method {
    if fails { identical(self, old self) }
  }

// The id of every lens's first row, whose gap is the object distance. It's a bare number, since C++
// can't use a struct from the C header as a constant.
export const object_id = object.number

// The id of the plane where every lens's last gap ends. It has no row.
export const image_plane_id = image_plane.number

// The id of the zoom setting that every new lens has.
export const first_zoom_id = 0

// Passing a name that isn't UTF-8 stops a C program, so ask this first about any from outside.
export fn is_utf8(bytes: [u8]) -> Bool { bytes.utf8() is not none }

// A lens with no surfaces yet, one zoom setting, and an object at infinity in air.
export fn Lens.new() -> Lens {
  surface = Surface {
    name: "object",
    curvature: :fixed(0.0),
    gap: :infinite,
    material: :fixed(air),
  }

  Lens {
    rows: [Row.new(object, surface)],
    zooms: [ZoomId { number: first_zoom_id }],
    next_surface: image_plane.number + 1,
    next_zoom: first_zoom_id + 1,
  }
}

// A separate copy with the same ids, for undo or for a trial step of an optimizer.
export fn Lens.duplicate(self) -> Lens {
  claim identical(result, self)

  self
}

// Takes on another lens's table, as for an undo. The ids that this one has given out stay used, so
// one that the caller still holds can't come to stand for something that's added later.
export fn Lens.restore(edit self, saved: Lens) {
  claim identical(@rows, saved.rows), @zooms == saved.zooms
  claim @next_surface == max(old @next_surface, saved.next_surface)
  claim @next_zoom == max(old @next_zoom, saved.next_zoom)

  self = Lens {
    ..saved,
    next_surface: max(@next_surface, saved.next_surface),
    next_zoom: max(@next_zoom, saved.next_zoom),
  }
}

// The zoom settings, oldest first.
export fn Lens.zoom_ids(self) -> [ZoomId] { @zooms }

// The rules of every row, starting with the object's.
export fn Lens.entries(self, scope: Scope) -> List<Entry> fails Refusal {
  claim succeeds == @has_scope(scope)
  claim if succeeds { identical(result, @rows.map(row => row.entry(scope))) }
  claim if succeeds { is_table(result) }

  if scope is :zoom(zoom) { @check_zoom(zoom) }
  entries_in(@rows, scope)
}

// Works out a zoom setting's values, focal length and image position. Nothing is kept from one call
// to the next, so the answer is always current.
export fn Lens.resolve(self, zoom: ZoomId) -> Prescription fails Refusal {
  // **No stale numbers.** The answer is for this setting's rules, as they are now.
  claim succeeds == @zooms.has(zoom)
  claim if succeeds { identical(result, resolved(@rows, zoom)) }
  claim if succeeds { result.follows_from(@entries(:zoom(zoom))) }
  claim if succeeds { result.lists_its_faults() }

  @check_zoom(zoom)
  resolved(@rows, zoom)
}

// Adds a surface in front of another, or in front of the image plane. Its id is `serial`, unless
// this lens's ids have passed that. The comment on `Lens` says where to get a serial.
export fn Lens.insert(edit self, before: SurfaceId, surface: Surface, serial: Int = 0) -> SurfaceId
    fails Refusal {
  claim succeeds
    == (place_of(old @rows, before) returns place
      and may_insert(old self, place, surface)
      and serial < Int.max_value())

  // **Links stay put.** Every other row is exactly as it was.
  claim if succeeds {
    added = place_of(old @rows, before)
    @rows[added].id == result and identical(@rows.without(added), old @rows)
  }

  // The new row has the rules that were given, in every zoom setting, and an id that's never been
  // used.
  claim if succeeds {
    row = @rows[place_of(old @rows, before)]
    row.name == surface.name
      and identical(row.curvature.shared, surface.curvature)
      and identical(row.gap.shared, surface.gap)
      and identical(row.material.shared, surface.material)
      and every zoom: ZoomId { not row.has_own(zoom) }
  }

  claim if succeeds {
    result.number == max(old @next_surface, serial) and @next_surface == result.number + 1
  }

  at = place_of(@rows, before)
  if at == 0 { fail :end_of_table }

  id = SurfaceId { number: max(@next_surface, serial) }
  if id.number == Int.max_value() { fail :out_of_ids }

  site = Site { is_object: false, gap_end: at }
  check_name(@rows, id, surface.name)
  check_rule(@rows, site, :curvature(surface.curvature))
  check_rule(@rows, site, :gap(surface.gap))
  check_rule(@rows, site, :material(surface.material))

  @rows.insert(at, Row.new(id, surface))
  proof inserting_keeps_sense(old @rows, @rows, at)
  @next_surface = id.number + 1
  id
}

// Deletes the surfaces from `first` to `last`, each with the gap that follows it. This is refused
// if any other surface relies on one of them, in any zoom setting.
export fn Lens.remove(edit self, first: SurfaceId, last: SurfaceId) fails Refusal {
  // **No broken links.**
  claim if range_of(old @rows, first, last) returns (from, to) {
    expected = names_relying_on(old @rows, from, to)
    if expected.size == 0 {
      succeeds and identical(@rows, (old @rows)[..from] + (old @rows)[to + 1..])
    } else {
      fails :in_use(given) and given == expected
    }
  } else {
    fails
  }

  (low, high) = range_of(@rows, first, last)
  names = dependents(@rows, low, high)
  if not names.is_empty() { fail :in_use(names) }
  @rows.remove_range(low, high + 1)
}

// Turns the surfaces from `first` to `last` around, with the gaps and materials between them. The
// gaps on either side stay where they are, and rules are rewritten to describe the same glass.
export fn Lens.flip(edit self, first: SurfaceId, last: SurfaceId) fails Refusal {
  claim succeeds
    == (range_of(old @rows, first, last) returns (from, to) and may_flip(old @rows, from, to))

  // **A flip keeps the glass.**
  claim if succeeds {
    (from, to) = range_of(old @rows, first, last)
    every scope: Scope { turn_of(old @rows, @rows, from, to, scope).keeps_the_glass() }
  }

  (low, high) = range_of(@rows, first, last)
  @rows = flipped(@rows, low, high)
}

export fn Lens.rename(edit self, surface: SurfaceId, name: Str) fails Refusal {
  claim succeeds == (has_row(old @rows, surface) and is_free_name(old @rows, surface, name))

  // Only that surface's name changes.
  claim @rows.size == old @rows.size
  claim if succeeds {
    every at, row in old @rows {
      identical(@rows[at], if row.id == surface { Row { ..row, name } } else { row })
    }
  }

  at = row_of(@rows, surface)
  check_name(@rows, surface, name)
  @rows[at].name = name
}

// Replaces the rule for a surface's curvature, gap or material. A shared rule applies in each zoom
// setting that hasn't its own.
export fn Lens.set(edit self, surface: SurfaceId, rule: Rule, scope: Scope = :shared)
    fails Refusal {
  claim succeeds
    == (@has_scope(scope) and any place, row in old @rows {
      row.id == surface and is_allowed(old @rows, Site.of_row(place), rule)
    })

  claim if succeeds {
    any row in @rows {
      row.id == surface and identical(row.entry(scope).rule(rule.column()), rule)
    }
  }

  claim if succeeds {
    rewrites_one(old @rows, @rows, surface, rule.column(), scope, rule)
  }

  // **Zooms are separate.**
  claim if scope is :zoom(edited) { differ_only_in(edited, self, old self) }

  if scope is :zoom(zoom) { @check_zoom(zoom) }
  at = row_of(@rows, surface)
  check_rule(@rows, Site.of_row(at), rule)
  @rows[at].set(scope, rule)
}

// Drops a zoom setting's own rule for a cell, if it has one, so that the shared rule applies again.
export fn Lens.clear_own(edit self, surface: SurfaceId, column: Column, zoom: ZoomId)
    fails Refusal {
  claim succeeds == (has_row(old @rows, surface) and @zooms.has(zoom))
  claim if succeeds {
    rewrites_one(old @rows, @rows, surface, column, :zoom(zoom), none)
  }

  // **Zooms are separate.**
  claim differ_only_in(zoom, self, old self)

  @check_zoom(zoom)
  at = row_of(@rows, surface)
  @rows[at].clear_own(column, zoom)
  proof reused_rules_stay_sound(old @rows, @rows, :shared)
}

// Fixes a cell at what it now shows, in every zoom setting.
export fn Lens.freeze(edit self, surface: SurfaceId, column: Column) fails Refusal {
  claim succeeds
    == (row_of(old @rows, surface) returns place
      and frozen(old @rows, @zooms, place, column) returns typed
      and moves_nothing(old @rows, typed, @zooms))

  // **A freeze moves nothing.**
  claim if succeeds { moves_nothing(old @rows, @rows, @zooms) }
  claim if succeeds {
    place = row_of(old @rows, surface)
    every zoom in @zooms {
      is_fixed_at(
        @rows[place].entry(:zoom(zoom)).rule(column),
        resolved(old @rows, zoom).surfaces[place],
      )
    }
  }

  // **A frozen value stands alone.**
  claim if succeeds {
    place = row_of(old @rows, surface)
    changes_one_cell(old @rows, @rows, place, column)
      and reads_back_frozen((old @rows)[place], @rows[place], column, @zooms)
      and every scope: Scope { @rows[place].entry(scope).rule(column).is_fixed() }
  }

  at = row_of(@rows, surface)
  after = frozen(@rows, @zooms, at, column)
  check_nothing_moves(@rows, after, @zooms)
  @rows = after
}

// Adds a zoom setting that starts with the same rules as another. `serial` is as for `insert`.
export fn Lens.add_zoom(edit self, like: ZoomId, serial: Int = 0) -> ZoomId fails Refusal {
  claim succeeds == ((old @zooms).has(like) and max(old @next_zoom, serial) < Int.max_value())
  claim if succeeds { @zooms == old @zooms + [result] }

  // **Zooms are separate.** The id has never been used, and no other setting changes.
  claim if succeeds {
    result.number == max(old @next_zoom, serial) and @next_zoom == result.number + 1
  }

  claim if succeeds { differ_only_in(result, self, old self) }
  claim if succeeds {
    every row in @rows { identical(row.entry(:zoom(result)), row.entry(:zoom(like))) }
  }

  @check_zoom(like)
  zoom = ZoomId { number: max(@next_zoom, serial) }
  if zoom.number == Int.max_value() { fail :out_of_ids }

  @next_zoom = zoom.number + 1
  @zooms.push(zoom)
  for edit row in @rows { row.copy_own(like, zoom) }
  proof reused_rules_stay_sound(old @rows, @rows, :zoom(like))
  zoom
}

// Deletes a zoom setting and its own rules.
export fn Lens.remove_zoom(edit self, zoom: ZoomId) fails Refusal {
  claim succeeds == ((old @zooms).has(zoom) and old @zooms.size > 1)
  claim if succeeds { @zooms == (old @zooms).filter(other => other != zoom) }

  // **Zooms are separate.**
  claim differ_only_in(zoom, self, old self)

  @check_zoom(zoom)
  if @zooms.size == 1 { fail :last_zoom }
  @zooms.retain(other => other != zoom)
  for edit row in @rows { row.clear_all_own(zoom) }
  proof reused_rules_stay_sound(old @rows, @rows, :shared)
}

fn Lens.check_zoom(self, zoom: ZoomId) {
  if not @zooms.has(zoom) { fail Refusal.unknown_zoom(zoom) }
}

spec fn Lens.has_scope(self, scope: Scope) -> Bool {
  if scope is :zoom(zoom) { @zooms.has(zoom) } else { true }
}

spec fn may_insert(design: Lens, place: Size, surface: Surface) -> Bool {
  site = Site { is_object: false, gap_end: place }
  place > 0
    and design.next_surface < Int.max_value()
    and not surface.name.is_blank()
    and design.rows.all(row => row.name != surface.name)
    and is_allowed(design.rows, site, :curvature(surface.curvature))
    and is_allowed(design.rows, site, :gap(surface.gap))
    and is_allowed(design.rows, site, :material(surface.material))
}

// One cell now has this rule, or none, for one scope. All else is as it was.
spec fn rewrites_one(
  before: [Row],
  after: [Row],
  surface: SurfaceId,
  column: Column,
  scope: Scope,
  rule: Rule?,
) -> Bool {
  after.size == before.size and every at, row in before {
    if row.id == surface {
      after[at].rewrites(row, column, scope, rule)
    } else {
      identical(after[at], row)
    }
  }
}

// Two lenses have the same shared rules, and the same rules in each zoom setting but this one.
spec fn differ_only_in(zoom: ZoomId, a: Lens, b: Lens) -> Bool {
  a.rows.size == b.rows.size and every at, row in a.rows { row.differs_only_in(zoom, b.rows[at]) }
}

// **Zooms are separate.** Such lenses give exactly the same answers for any other setting.
pub proof fn other_zooms_resolve_alike(edited: ZoomId, other: ZoomId, a: Lens, b: Lens) {
  require differ_only_in(edited, a, b), other != edited

  claim if a.resolve(other) returns first and b.resolve(other) returns second {
    identical(first, second)
  }

  prove identical(
    a.rows.map(row => row.entry(:zoom(other))),
    b.rows.map(row => row.entry(:zoom(other))),
  )
}

// **No stale numbers.** Settings with the same rules get the same answer, however each came by
// them, and whatever other settings there are.
pub proof fn like_rules_resolve_alike(a: Lens, first: ZoomId, b: Lens, second: ZoomId) {
  require identical(
    a.rows.map(row => row.entry(:zoom(first))),
    b.rows.map(row => row.entry(:zoom(second))),
  )

  claim if a.resolve(first) returns one and b.resolve(second) returns other {
    identical(one, other)
  }
}
