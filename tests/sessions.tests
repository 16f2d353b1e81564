// Makes long runs of random edits, and checks the rules in NOTES.md after each one.

import random { Rng }
import /core/prescription { Prescription }
import /core/refusal { Refusal }
import /core/rules {
  Column, Entry, GapRule, Length, Material, Pickup, Rule, Slide, Surface, SurfaceId, air,
  image_plane,
}
import /core/values { Value }
import /core/zooms { Scope, ZoomId }
import /lens { Lens }
import ./helpers { is_near, names, scopes_in, slides, surface, wide }
import ./oracle { Spot, all_inputs, expect_resolved }
import ./samples { add_linked_lens, add_singlet, glass }

// These go with the sample singlet, so that light is often exactly parallel.
const gaps = [0.0, 3.0, 6.0, 41.0, 96.0, 100.0, 196.0, -7.0]
const curvatures = [0.0, 0.02, -0.02, 0.013]

fn pick<T: Copy + Owned>(edit rng: Rng, items: [T]) -> T { items[rng.below(items.size)] }

fn random_pickup(edit rng: Rng, ids: [SurfaceId], offsets: [F64]) -> Pickup {
  Pickup {
    source: pick(edit rng, ids),
    scale: pick(edit rng, [1.0, -1.0, 0.5]),
    offset: pick(edit rng, offsets),
  }
}

// Any of its rules may be a link or a solve, and may make no sense where it's put.
fn random_surface(edit rng: Rng, ids: [SurfaceId], name: Str) -> Surface {
  (source, other, gap) = (pick(edit rng, ids), pick(edit rng, ids), pick(edit rng, gaps))
  Surface {
    name,
    curvature: match rng.below(2) {
      0 => :pickup(random_pickup(edit rng, ids, curvatures))
      else => :fixed(pick(edit rng, curvatures))
    },
    gap: match rng.below(7) {
      0 => :infinite
      1 => :pickup(random_pickup(edit rng, ids, gaps))
      2 => :length(Length { from: source, to: other, total: gap })
      3 => :focus(source)
      4 => :slide(Slide { target: source, least: gap - 100.0, most: pick(edit rng, gaps) })
      else => :fixed(gap)
    },
    material: match rng.below(2) {
      0 => :pickup(pick(edit rng, ids))
      else => :fixed(pick(edit rng, [air, glass, Material { name: "flint", index: 1.75 }]))
    },
  }
}

fn rules_of(added: Surface) -> List<Rule> {
  [:curvature(added.curvature), :gap(added.gap), :material(added.material)]
}

// Usually the unused name, and otherwise one that's blank or taken.
fn random_name(edit rng: Rng, design: Lens, unused: Str) -> Text {
  match rng.below(10) {
    0 => " "
    1 => pick(edit rng, names(design))
    else => unused
  }
}

// Each row's id, and then the image plane's.
fn ids_in(design: Lens) -> List<SurfaceId> {
  design.entries(:shared).map(entry => entry.id) + [image_plane]
}

// The shared rules, and then each zoom setting's.
fn all_rules(design: Lens) -> List<List<Entry>> {
  scopes_in(design).map(scope => design.entries(scope))
}

fn links_of(rule: Rule) -> List<SurfaceId> {
  match rule {
    :curvature(:fixed(_)) | :gap(:fixed(_) | :infinite) | :material(:fixed(_)) => []
    :curvature(:pickup(pickup)) | :gap(:pickup(pickup)) => [pickup.source]
    :gap(:length(length)) => [length.from, length.to]
    :gap(:focus(id) | :slide(Slide { target: id, .. })) | :material(:pickup(id)) => [id]
  }
}

// Whether a rule may stand in a row whose gap has these surfaces behind it.
fn makes_sense(rule: Rule, behind: [SurfaceId], is_object: Bool) -> Bool {
  match rule {
    :gap(:infinite) => is_object
    :gap(:length(length)) => not behind.has(length.from) and behind.has(length.to)
    :gap(:focus(target)) => behind.has(target)
    :gap(:slide(slide)) => behind.has(slide.target) and slide.least <= slide.most
    else => not links_of(rule).has(image_plane)
  }
}

// Tries an edit, which has to be accepted just if it's valid, and otherwise to change nothing.
fn attempt(edit design: Lens, is_valid: Bool, change: fn(edit Lens) fails Refusal) {
  before = copy design
  change(edit design) catch _ {
    expect not is_valid
    expect all_rules(design) == all_rules(before) and design.zoom_ids() == before.zoom_ids()
    return
  }

  expect is_valid
}

fn try_insert(edit design: Lens, at: Int, added: Surface) {
  (ids, before) = (ids_in(design), all_rules(design))
  is_valid = at > 0
    and added.name != " "
    and not names(design).has(added.name)
    and rules_of(added).all(rule => makes_sense(rule, ids[at..], false))
  attempt(edit design, is_valid, (edit trial) => { _ = trial.insert(ids[at], added) })
  if not is_valid { return }

  for scope, rows in all_rules(design) {
    row = rows[at]
    expect rows[..at] + rows[at + 1..] == before[scope]
    expect not ids.has(row.id) and row.name == added.name
    expect Column.all.map(column => row.rule(column)) == rules_of(added)
    expect not (row.has_own_curvature or row.has_own_gap or row.has_own_material)
  }
}

fn try_remove(edit design: Lens, low: Int, high: Int) {
  ids = ids_in(design)
  kept = all_rules(design).map(rows => rows.filter(row => not ids[low..=high].has(row.id)))
  links = kept.flat_map(
    rows => rows.flat_map(row => Column.all.flat_map(column => links_of(row.rule(column))))
  )
  is_valid = low > 0 and ids[high] != image_plane and not links.any(id => ids[low..=high].has(id))
  attempt(edit design, is_valid, (edit trial) => trial.remove(ids[low], ids[high]))
  if is_valid { expect all_rules(design) == kept }
}

fn try_flip(edit design: Lens, low: Int, high: Int) {
  (ids, before) = (ids_in(design), copy design)
  var is_valid = low > 0 and ids[high] != image_plane
  for rows in all_rules(design) {
    for row in rows[low..high] {
      if row.gap is :focus(target) | :slide(Slide { target, .. }) and ids[low..=high].has(target) {
        is_valid = false
      }

      if leaves_from_inside(row.gap, ids[low..=high]) { is_valid = false }
    }
  }

  attempt(edit design, is_valid, (edit trial) => trial.flip(ids[low], ids[high]))
  if is_valid { expect_flipped(before, design, low, high) }
}

// Whether a rule holds a length between an inner surface of a run and a surface outside it.
fn leaves_from_inside(rule: GapRule, run: [SurfaceId]) -> Bool {
  :length(length) = rule else return false
  [end] = [length.from, length.to].filter_map(id => run.find(id)) else return false
  0 < end < run.size - 1
}

fn try_rename(edit design: Lens, at: Int, name: Str) {
  id = ids_in(design)[at]
  var expected = all_rules(design)
  is_valid = id != image_plane and name != " " and (names(design).find(name) else at) == at
  attempt(edit design, is_valid, (edit trial) => trial.rename(id, name))
  if not is_valid { return }

  for edit rows in expected { rows[at].name = name }
  expect all_rules(design) == expected
}

fn try_set(edit design: Lens, at: Int, column: Column, rule: Rule, edited: Scope) {
  ids = ids_in(design)
  var expected = all_rules(design)
  is_valid = ids[at] != image_plane and makes_sense(rule, ids[at + 1..], at == 0)
  attempt(edit design, is_valid, (edit trial) => trial.set(ids[at], rule, edited))
  if not is_valid { return }

  for index, scope in scopes_in(design) {
    edit row = expected[index][at]
    has_own = [row.has_own_curvature, row.has_own_gap, row.has_own_material][Int(column)]
    if scope == edited or (edited is :shared and not has_own) {
      row = with_rule(row, rule, edited is :zoom(_))
    }
  }

  expect all_rules(design) == expected
}

fn try_clear_own(edit design: Lens, at: Int, column: Column, zoom: ZoomId) {
  id = ids_in(design)[at]
  var expected = all_rules(design)
  attempt(edit design, id != image_plane, (edit trial) => trial.clear_own(id, column, zoom))
  if id == image_plane { return }

  for index, scope in scopes_in(design) {
    if scope == :zoom(zoom) {
      expected[index][at] = with_rule(expected[index][at], expected[0][at].rule(column), false)
    }
  }

  expect all_rules(design) == expected
}

fn try_freeze(edit design: Lens, at: Int, column: Column) {
  (id, before) = (ids_in(design)[at], copy design)
  expected = typed_back_in(design, at, column)
  is_valid =
    expected is some(typed) and design.zoom_ids().all(zoom => slides_stay(before, typed, zoom))
  attempt(edit design, is_valid, (edit trial) => trial.freeze(id, column))
  if not is_valid { return }

  expect expected.map(typed => all_rules(typed)) == all_rules(design)
  expect all_rules(design).all(rows => links_of(rows[at].rule(column)).is_empty())
  for zoom in design.zoom_ids() {
    (was, now) = (before.resolve(zoom), design.resolve(zoom))
    expect shown_rule(now, at, column) == shown_rule(was, at, column)

    // There's not even rounding, unless the cell followed a slide or widened one's tolerance.
    entries = before.entries(:zoom(zoom))
    follows =
      entries[at].gap is not :slide(_) and all_inputs(entries, (at, column)).has((at, column))
    if not (follows or widens_a_tolerance(entries, (at, column))) { expect now == was }

    new_values = all_values(now)
    for index, value in all_values(was) {
      if value is :known(number) {
        expect is_near(new_values[index], number, 1e-6 * (1.0 + number.abs()))
      } else {
        expect new_values[index] == value
      }
    }
  }
}

// Whether a slide needs a cell that brings in a total or an offset, directly or through copies.
fn widens_a_tolerance(entries: [Entry], spot: Spot) -> Bool {
  var is_needed = false
  for at, entry in entries {
    if entry.gap is :slide(_) and all_inputs(entries, (at, Column.gap)).has(spot) {
      is_needed = true
    }
  }

  var rule = entries[spot.0].rule(spot.1)
  while rule is :curvature(:pickup(link)) | :gap(:pickup(link)) and link.offset == 0.0 {
    source = entries.first_where(entry => entry.id == link.source) else panic("a broken link")
    rule = source.rule(spot.1)
  }

  is_needed and rule is :curvature(:pickup(_)) | :gap(:pickup(_) | :length(_))
}

// Freezes a cell by hand, as a designer would, if it has a value in every zoom setting.
fn typed_back_in(design: Lens, at: Int, column: Column) -> Lens? {
  var readings = List<(ZoomId, Rule, Bool)>()
  for zoom in design.zoom_ids() {
    rule = try shown_rule(design.resolve(zoom), at, column)
    readings.push((zoom, rule, design.entries(:zoom(zoom))[at].has_own(column)))
  }

  entry = design.entries(:shared)[at]
  var typed = copy design, shared = entry.rule(column)
  if not links_of(shared).is_empty() {
    shared = (readings.filter(((_, _, is_own)) => not is_own) + readings)[0].1
  }

  typed.set(entry.id, shared)
  for (zoom, rule, is_own) in readings {
    if is_own or rule != shared { typed.set(entry.id, rule, :zoom(zoom)) }
  }

  typed
}

fn shown_rule(solved: Prescription, at: Int, column: Column) -> Rule? {
  row = try solved.surfaces.get(at)
  match (column, row.curvature, row.gap, row.index) {
    (:curvature, :known(number), _, _) => :curvature(:fixed(number))
    (:gap, _, :known(number), _) => :gap(:fixed(number))
    (:gap, _, :infinite, _) => :gap(:infinite)
    (:material, _, _, :known(index)) =>
      :material(:fixed(Material { name: try row.material, index }))
    else => none
  }
}

fn all_values(solved: Prescription) -> List<Value> {
  solved.surfaces.flat_map(row => [row.curvature, row.gap, row.index, row.position])
    + [solved.focal_length, solved.image_position, solved.image_plane_position]
}

// Whether each slide that had a number still has it, to within what README.md counts as rounding.
fn slides_stay(before: Lens, after: Lens, zoom: ZoomId) -> Bool {
  (old_rows, new_rows) = (before.resolve(zoom).surfaces, after.resolve(zoom).surfaces)
  var longest = 0.0, tightest = F64.infinity()
  for row in old_rows {
    if row.gap is :known(gap) { longest = max(longest, gap.abs()) }
    if row.curvature is :known(curvature) { tightest = min(tightest, 1.0 / curvature.abs()) }
  }

  for at, entry in before.entries(:zoom(zoom)) {
    if entry.gap is :slide(_) and old_rows[at].gap is :known(gap) {
      rounding = 1e-6 * max(gap.abs(), min(longest, tightest))
      if not is_near(new_rows[at].gap, gap, rounding) { return false }
    }
  }

  true
}

fn with_rule(row: Entry, rule: Rule, is_own: Bool) -> Entry {
  match rule {
    :curvature(curvature) => Entry { ..row, curvature, has_own_curvature: is_own }
    :gap(gap) => Entry { ..row, gap, has_own_gap: is_own }
    :material(material) => Entry { ..row, material, has_own_material: is_own }
  }
}

fn edit_at_random(edit design: Lens, edit rng: Rng, unused_name: Str) {
  (ids, before) = (ids_in(design), copy design)
  low = rng.below(ids.size)
  high = min(low + rng.below(4), ids.size - 1)
  zoom = pick(edit rng, design.zoom_ids())
  name = random_name(edit rng, design, unused_name)
  linked = random_surface(edit rng, ids, name)
  column = pick(edit rng, [Column.curvature, :gap, :gap, :gap, :material])
  rule = rules_of(linked)[Int(column)]
  match rng.below(20) {
    0..=1 => {
      (curvature, gap) = (pick(edit rng, curvatures), pick(edit rng, gaps))
      try_insert(edit design, low, surface(name, curvature, gap, pick(edit rng, [air, glass])))
    }
    2..=3 => try_insert(edit design, low, linked)
    4 => try_remove(edit design, low, high)
    5..=6 => try_flip(edit design, low, high)
    7 => try_rename(edit design, low, name)
    8 => {
      added = design.add_zoom(zoom)
      expect design.zoom_ids() == before.zoom_ids() + [added]
      expect all_rules(design) == all_rules(before) + [before.entries(:zoom(zoom))]
      expect design.resolve(added) == before.resolve(zoom)
      expect_others_unchanged(before, design, added)
    }
    9 => {
      others = before.zoom_ids().filter(other => other != zoom)
      attempt(edit design, not others.is_empty(), (edit trial) => trial.remove_zoom(zoom))
      expect others.is_empty() or design.zoom_ids() == others
      expect_others_unchanged(before, design, zoom)
    }
    10..=11 => {
      try_clear_own(edit design, low, column, zoom)
      expect_others_unchanged(before, design, zoom)
    }
    12..=14 => {
      try_set(edit design, low, column, rule, :zoom(zoom))
      expect_others_unchanged(before, design, zoom)
    }
    15 => try_freeze(edit design, low, column)
    else => try_set(edit design, low, column, rule, :shared)
  }
}

fn expect_others_unchanged(before: Lens, after: Lens, edited: ZoomId) {
  for zoom in before.zoom_ids() {
    if zoom != edited { expect after.resolve(zoom) == before.resolve(zoom) }
  }
}

// What each row holds once `from..to` has been reversed.
fn turned<T: Copy + Owned>(rows: [T], from: Int, to: Int) -> List<T> {
  rows[..from] + rows[from..to].reversed() + rows[to..]
}

// Whether a gap is one of rule 6's exceptions.
fn is_solved_again(entries: [Entry], at: Int, run: [SurfaceId]) -> Bool {
  spot = (at, Column.gap)
  (all_inputs(entries, spot) + [spot]).any(
    ((row, _)) => entries[row].gap is :focus(_) | :slide(_)
      or leaves_from_inside(entries[row].gap, run)
  )
}

// A held length's gaps may be subtracted in another order, so it may be rounded differently.
fn is_kept(before: Value, after: Value, sign: F64 = 1.0, tolerance: F64 = 0.0) -> Bool {
  match before {
    :known(number) => is_near(after, sign * number, tolerance)
    :infinite => after is :infinite
    :unresolved(_) => after is :unresolved(_)
  }
}

fn expect_flipped(before: Lens, after: Lens, low: Int, high: Int) {
  ids = ids_in(before)
  old_gaps = turned(List.filled_by(ids.size, at => at), low, high)
  for zoom in before.zoom_ids() {
    (old_rules, new_rules) = (before.entries(:zoom(zoom)), after.entries(:zoom(zoom)))
    old_rows = before.resolve(zoom).surfaces
    faces = turned(old_rows, low, high + 1)
    for at, row in after.resolve(zoom).surfaces {
      (face, space) = (faces[at], old_rows[old_gaps[at]])
      expect row.id == face.id and row.name == face.name
      expect is_kept(face.curvature, row.curvature, if low <= at <= high { -1.0 } else { 1.0 })
      expect row.material == space.material and is_kept(space.index, row.index)
      if not is_solved_again(old_rules, old_gaps[at], ids[low..=high]) {
        expect is_kept(space.gap, row.gap, tolerance: 1e-9)
      }

      // The oracle then checks that these solves hold in the new table.
      rule = old_rules[old_gaps[at]].gap
      if rule is :focus(_) | :slide(_) or leaves_from_inside(rule, ids[low..=high]) {
        expect new_rules[at].gap == rule
      }
    }
  }

  var restored = copy after
  entries = after.entries(:shared)
  expect restored.flip(entries[low].id, entries[high].id) succeeds
  expect all_rules(restored) == all_rules(before)
}

test "every rule holds through a session of random edits" (seed: u64) {
  set_time_limit(120s)
  var rng = random.new(seed), design = Lens.new()
  for name in ["A", "B"] { _ = add_singlet(edit design, name) }

  for step in 0..100 {
    edit_at_random(edit design, edit rng, "S{step}")
    for zoom in design.zoom_ids() {
      expect_resolved(design.entries(:zoom(zoom)), design.resolve(zoom))
    }
  }
}

// A session seldom makes a slide that has followers and a focus.
test "a random slide's circle is frozen a gap at a time, wherever that moves nothing" (seed: u64) {
  var rng = random.new(seed), design = Lens.new()
  (rows, position) = add_linked_lens(edit design, edit rng)
  slider = ids_in(design)[rows[0]]
  other = design.add_zoom(wide)
  design.set(slider, slides(position, position + each(0.0, 500.0)))
  design.set(slider, slides(position - 500.0, position + 500.0), :zoom(other))
  for _ in 0..6 { try_freeze(edit design, pick(edit rng, rows), :gap) }
}
