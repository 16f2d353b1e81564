// The glasses and lenses that the tests share.

import math
import random { Rng }
import /core/rules { Material, Surface, SurfaceId, air, image_plane, object }
import /lens { Lens }
import ./helpers { copies, holds, id_of, lens_of, slides, surface, wide }

pub const glass = Material { name: "glass", index: 1.5 }
pub const flint = Material { name: "flint", index: 1.7 }
pub const bk7 = Material { name: "N-BK7", index: 1.5168 }
pub const f2 = Material { name: "F2", index: 1.62 }

// Adds a plano-convex element with a focal length of 100, which focuses 96 behind its flat back.
// It's 6 thick, and 50 of air follow it. Returns its front and its back.
pub fn add_singlet(edit design: Lens, name: Str) -> (SurfaceId, SurfaceId) {
  front = design.insert(image_plane, surface("{name} front", 0.02, 6.0, glass))
  back = design.insert(image_plane, surface("{name} back", 0.0, 50.0))
  (front, back)
}

// Adds a cemented doublet, which 40 of air follow. Returns its front, its joint and its back.
pub fn add_doublet(edit design: Lens) -> (SurfaceId, SurfaceId, SurfaceId) {
  front = design.insert(image_plane, surface("A", 0.02, 6.0, glass))
  joint = design.insert(image_plane, surface("B", -0.03, 2.0, flint))
  back = design.insert(image_plane, surface("C", -0.01, 40.0))
  (front, joint, back)
}

// Two plano-convex elements, of which the second keeps focus.
pub fn pair() -> Lens {
  lens_of([
    surface("A", 0.02, 6.0, glass),
    surface("B", 0.0, 20.0),
    surface("C", 0.01, 3.0, glass),
    Surface { ..surface("D"), gap: :focus(image_plane) },
  ])
}

// Three groups, of which the last slides in front of a sensor that stays put.
pub fn zoom_lens() -> Lens {
  var design = lens_of([
    surface("A", 0.016, 5.0, bk7),
    surface("B", 0.0, 10.0),
    surface("C", -0.02, 2.0, f2),
    surface("D", 0.02),
    surface("E", 0.012, 5.0, bk7),
    surface("F", -0.04),
  ])
  design.set(id_of(design, "D"), slides(0.0, 70.0))
  design.set(id_of(design, "F"), holds(135.0, id_of(design, "A")))
  design
}

// A thin lens of focal length 100, which slides between the object and the image plane.
pub fn relay(total: F64 = 450.0) -> Lens {
  var design = Lens.new()
  _ = design.insert(image_plane, surface("P", 0.01, 0.0, glass))
  q = design.insert(image_plane, surface("Q", -0.01))
  design.set(object, slides(0.0, 450.0))
  design.set(q, holds(total, object))
  design
}

// A thin lens of focal length 10, in which Q's gap is what's left of a length from the object.
pub fn thin_lens(distance: F64, total: F64, least: F64, most: F64) -> Lens {
  var design = Lens.new()
  design.set(object, :gap(:fixed(distance)))
  _ = design.insert(image_plane, surface("P", 0.2, 0.0, glass))
  q = design.insert(image_plane, surface("Q"))
  r = design.insert(image_plane, surface("R"))
  design.set(q, holds(total, object, r))
  design.set(r, slides(least, most))
  design
}

// A 4 mm lens slides behind a stop, in front of a sensor that stays put.
pub fn camera(distance: F64, unit: F64 = 1.0) -> Lens {
  var design = Lens.new()
  if distance.is_finite() { design.set(object, :gap(:fixed(distance * unit))) }
  s = design.insert(image_plane, surface("S"))
  _ = design.insert(image_plane, surface("A", 0.25 / unit, unit, bk7))
  b = design.insert(image_plane, surface("B", -0.25 / unit))
  design.set(s, slides(0.0, 2.0 * unit))
  design.set(b, holds(5.5 * unit, s))
  design
}

// Adds `fewest` surfaces or up to four more, with glass and air behind them by turns.
pub fn add_random_surfaces(edit design: Lens, edit rng: Rng, fewest: Int, longest_gap: F64) {
  for row in 0..fewest + rng.below(5) {
    material = if row % 2 == 0 { glass } else { air }
    added = surface("{row}", 0.2 * rng.float() - 0.1, longest_gap * rng.float(), material)
    _ = design.insert(image_plane, added)
  }
}

// Adds a random lens that's in focus, with up to three gaps that follow another. Returns that gap's
// row and then theirs, and its number.
pub fn add_linked_lens(edit design: Lens, edit rng: Rng) -> (List<Int>, F64) {
  design.set(object, :gap(:fixed(300.0 * rng.float())))
  add_random_surfaces(edit design, edit rng, fewest: 4, longest_gap: 80.0)
  link_gaps(edit design, edit rng)
}

// Focuses a lens, and has up to three gaps follow another. Returns what `add_linked_lens` does.
pub fn link_gaps(edit design: Lens, edit rng: Rng) -> (List<Int>, F64) {
  // The lens is focused first, and then linked so that its gaps are one of the slide's positions.
  ids = design.entries(:shared).map(entry => entry.id)
  design.set(ids[ids.size - 1], :gap(:focus(image_plane)))
  gaps = design.resolve(wide).surfaces.map(row => row.gap.number())
  design.set(ids[ids.size - 1], :gap(:fixed(gaps[ids.size - 1])))

  var rows = List.filled_by(ids.size, row => row)
  rng.shuffle(edit rows)
  followers = rng.below(4)
  for at in 1..=followers {
    (row, source, scale) = (rows[at], rows[rng.below(at)], 4.0 * rng.float() - 2.0)
    design.set(ids[row], copies(ids[source], scale, gaps[row] - scale * gaps[source]))
    if at == followers and rng.below(2) == 0 { design.set(ids[row], holds(math.sum(gaps), object)) }
  }

  (copy rows[..=followers], gaps[rows[0]])
}
