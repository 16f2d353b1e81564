// Makes long runs of random edits, and checks the rules in NOTES.md after each one.

import random { Rng }
import /core/rules { Column, Entry, Length, Material, Pickup, Rule, SurfaceId, air, image_plane }
import /core/zooms { ZoomId }
import /lens { Lens }
import ./oracle { expect_resolved }
import ./samples { add_singlet, glass, is_near, surface }

// These go with the sample singlet, so that light is often exactly parallel.
const gaps = [0.0, 3.0, 6.0, 41.0, 96.0, 100.0, 196.0, -7.0]
const curvatures = [0.0, 0.02, -0.02, 0.013]

fn pick<T: Copy + Owned>(edit rng: Rng, items: [T]) -> T { items[rng.below(items.size)] }

fn random_rule(edit rng: Rng, ids: [SurfaceId]) -> Rule {
  (source, other) = (pick(edit rng, ids), pick(edit rng, ids))
  (gap, curvature) = (pick(edit rng, gaps), pick(edit rng, curvatures))
  scale = pick(edit rng, [1.0, -1.0, 0.5])
  match rng.below(10) {
    0 => :curvature(:fixed(curvature))
    1 => :curvature(:pickup(Pickup { source, scale, offset: curvature }))
    2 => :material(:fixed(pick(edit rng, [air, glass, Material { name: "flint", index: 1.75 }])))
    3 => :material(:pickup(source))
    4 => :gap(:infinite)
    5 => :gap(:pickup(Pickup { source, scale, offset: gap }))
    6 => :gap(:length(Length { from: source, to: other, total: gap }))
    7 => :gap(:focus(source))
    else => :gap(:fixed(gap))
  }
}

// The shared rules, and then each zoom setting's.
fn all_rules(design: Lens) -> List<List<Entry>> {
  var tables: List<List<Entry>> = [design.entries(:shared)]
  for zoom in design.zoom_ids() { tables.push(design.entries(:zoom(zoom))) }
  tables
}

fn edit_at_random(edit design: Lens, edit rng: Rng, name: Str) {
  before = copy design
  ids = design.entries(:shared).map(entry => entry.id) + [image_plane]
  low = rng.below(ids.size)
  high = min(low + rng.below(4), ids.size - 1)
  zoom = pick(edit rng, design.zoom_ids())
  match rng.below(16) {
    0..=1 => {
      added = surface(
        name,
        pick(edit rng, curvatures),
        pick(edit rng, gaps),
        pick(edit rng, [air, glass]),
      )
      id = design.insert(ids[low], added)
      expect design.entries(:shared)[low].id == id
      expect all_rules(design).map(rows => rows.filter(row => row.id != id)) == all_rules(before)
    }
    2 => {
      design.remove(ids[low], ids[high])
      expect all_rules(design) == all_rules(before).map(rows => rows[..low] + rows[high + 1..])
    }
    3..=4 => {
      design.flip(ids[low], ids[high])
      expect_flipped(before, design, low, high)
    }
    5 => {
      added = design.add_zoom(zoom)
      expect design.resolve(added) == before.resolve(zoom)
      expect_others_unchanged(before, design, added)
    }
    6 => {
      design.remove_zoom(zoom)
      expect_others_unchanged(before, design, zoom)
    }
    7..=8 => {
      design.clear_own(ids[low], pick(edit rng, Column.all), zoom)
      expect_others_unchanged(before, design, zoom)
    }
    9..=11 => {
      design.set(ids[low], random_rule(edit rng, ids), :zoom(zoom))
      expect_others_unchanged(before, design, zoom)
    }
    else => design.set(ids[low], random_rule(edit rng, ids))
  }
}

fn expect_others_unchanged(before: Lens, after: Lens, edited: ZoomId) {
  for zoom in before.zoom_ids() {
    if zoom != edited { expect after.resolve(zoom) == before.resolve(zoom) }
  }
}

fn expect_flipped(before: Lens, after: Lens, low: Int, high: Int) {
  for zoom in before.zoom_ids() {
    var surfaces = before.resolve(zoom).surfaces
    var spaces = copy surfaces
    surfaces[low..=high].reverse()
    spaces[low..high].reverse()
    may_move = before.entries(:zoom(zoom))
      .any(entry => entry.gap is :focus(_) or (high - low > 1 and entry.gap is :length(_)))

    for at, row in after.resolve(zoom).surfaces {
      expect row.id == surfaces[at].id and row.material == spaces[at].material
      if surfaces[at].curvature is :known(curvature) {
        expect row.curvature == :known(if low <= at <= high { -curvature } else { curvature })
      }

      if not may_move and spaces[at].gap is :known(gap) { expect is_near(row.gap, gap) }
    }
  }

  var restored = copy after
  entries = after.entries(:shared)
  expect restored.flip(entries[low].id, entries[high].id) succeeds
  expect all_rules(restored) == all_rules(before)
}

test "every rule holds through a session of random edits" (seed: u64) {
  set_time_limit(120s)
  var rng = random.new(seed), design = Lens.new()
  for name in ["A", "B"] { _ = add_singlet(edit design, name) }

  for step in 0..100 {
    rules = all_rules(design)
    edit_at_random(edit design, edit rng, "S{step}") catch _ { expect all_rules(design) == rules }
    for zoom in design.zoom_ids() {
      expect_resolved(design.entries(:zoom(zoom)), design.resolve(zoom))
    }
  }
}
