// What a freeze should do to a cell's rules, and leave of the values. Only claims use this.

import /core/prescription { Prescription, ResolvedSurface }
import /core/rules { Entry, Rule }
import /core/values { Value }

// Whether a rule is fixed at just what a surface shows. Such a rule relies on no surface.
pub spec fn is_fixed_at(rule: Rule, surface: ResolvedSurface) -> Bool {
  match rule {
    :curvature(:fixed(typed)) => surface.curvature is :known(number) and number == typed
    :gap(:fixed(typed)) => surface.gap is :known(number) and number == typed
    :gap(:infinite) => surface.gap is :infinite
    :material(:fixed(typed)) =>
      surface.index is :known(index) and index == typed.index and surface.material == typed.name
    else => false
  }
}

// No slide shifts by more than rounding, for a lens of this size. Each gap, position and focal
// length keeps its fault, or stays infinite, or still has a number.
pub spec fn stays_put(
  entries: [Entry],
  before: Prescription,
  after: Prescription,
  size: F64,
) -> Bool {
  before.surfaces.size == entries.size
    and after.surfaces.size == entries.size
    and keeps_its_kind(before.focal_length, after.focal_length)
    and keeps_its_kind(before.image_position, after.image_position)
    and keeps_its_kind(before.image_plane_position, after.image_plane_position)
    and every at, was in before.surfaces {
      now = after.surfaces[at]
      keeps_its_kind(was.gap, now.gap)
        and keeps_its_kind(was.position, now.position)
        and not (entries[at].gap is :slide(_) and has_shifted(was.gap, now.gap, size))
    }
}

spec fn keeps_its_kind(was: Value, now: Value) -> Bool {
  if was is :known(_) { now is :known(_) } else { now == was }
}

spec fn has_shifted(was: Value, now: Value, size: F64) -> Bool {
  was is :known(from) and now is :known(to) and (to - from).abs() > 1e-6 * max(from.abs(), size)
}
