// First-order optics, by tracing rays close to the axis. Each function fails with the fault of the
// first unresolved cell that it needs.

import /model/optics
import ./values { Fault, Sheet, Value, unblamed_no_focus, unblamed_overflow }

// Rounding leaves light that should be parallel with a tiny slope, which would put its focus at a
// huge, meaningless distance. So a slope below this share of the ray's total bending counts as
// none.
const parallel_tolerance = 1e-12

// Narrowing a beam magnifies the errors in its slope. So the share may also be this one, times how
// much the beam has narrowed.
const narrowed_tolerance = 1e-14

// A beam is narrow near a focus too, but keeps its slope there. So narrowing only accounts for a
// slope below this share of the last bend.
const last_bend_tolerance = 1e-3

pub data Ray {
  height: F64,
  // This is multiplied by the refractive index, so a flat surface leaves it alone.
  slope: F64,
  // The sum of the sizes of all the changes to the slope.
  bending: F64 = 0.0,
  // The farthest from the axis that it has met a surface.
  widest: F64 = 0.0,
  // How much of the slope may be rounding that the beam's narrowing has magnified.
  noise: F64 = 0.0,
}

const parallel_ray = Ray { height: 1.0, slope: 0.0 }
const axial_ray = Ray { height: 0.0, slope: 1.0 }

// Crosses the gap that follows a row's surface.
fn Ray.travel(edit self, sheet: Sheet, row: Size) {
  proved require sheet.has(row, :gap), sheet.has(row, :material)

  @height += @slope * sheet.number(row, :gap) / sheet.number(row, :material)
}

// Passes through a row's surface, whose power is the same from either side.
fn Ray.refract(edit self, sheet: Sheet, row: Size) {
  proved require sheet.has(row - 1, :material),
    sheet.has(row, :curvature),
    sheet.has(row, :material)

  index_step = sheet.number(row, :material) - sheet.number(row - 1, :material)
  bend = @height * sheet.number(row, :curvature) * index_step
  @slope -= bend
  @bending += bend.abs()
  @widest = max(@widest, @height.abs())
  if bend != 0.0 {
    narrowing = @widest / @height.abs()
    @noise = min(narrowed_tolerance * narrowing * @bending, last_bend_tolerance * bend.abs())
  }
}

// Takes a ray that has arrived at the first surface on through the surface in row `last`.
fn Ray.pass_through(edit self, sheet: Sheet, last: Size) {
  proved require has_front(sheet, last)

  spec expected = optics.forward(old self, sheet, 1, last)
  claim if succeeds { identical(expected, :passed(self)) }
  claim if fails fault { expected == :stopped(fault) }

  for row in 1..=last {
    invariant identical(optics.forward(self, sheet, row, last), expected)

    if row > 1 { @travel(sheet, row - 1) }
    @refract(sheet, row)
  }
}

// How far the ray goes, in a material of this index, to come down by `height`.
fn Ray.distance_to_fall(self, height: F64, index: F64) -> Value {
  if not @height.is_finite() or not @bending.is_finite() { return :unresolved(unblamed_overflow) }
  if @slope.abs() <= max(parallel_tolerance * @bending, @noise) { return :infinite }
  Value.of(-height * index / @slope)
}

// The effective focal length, which is 1 / power.
pub fn focal_length(sheet: Sheet) -> Value {
  proved require sheet.is_full()

  spec expected = optics.focal_length(sheet)
  claim if succeeds { identical(result, expected) }
  claim if fails fault { expected == :unresolved(fault) }

  var ray = parallel_ray
  ray.pass_through(sheet, sheet.row_count() - 1)
  ray.distance_to_fall(parallel_ray.height, 1.0)
}

// How far behind a row's surface the object is imaged by the surfaces up to that one.
pub fn image_distance(sheet: Sheet, row: Size) -> Value {
  proved require has_front(sheet, row)

  spec expected = optics.image_distance(sheet, row)
  claim if succeeds { identical(result, expected) }
  claim if fails fault { expected == :unresolved(fault) }

  if row == 0 { return :known(0.0) }

  var ray = axial_ray
  if sheet.value(0, :gap) is :infinite { ray = parallel_ray } else { ray.travel(sheet, 0) }
  ray.pass_through(sheet, row)
  ray.distance_to_fall(ray.height, sheet.number(row, :material))
}

// The gap after a row's surface that focuses the object on the surface at `target`. The surfaces in
// front of the gap form an image, which has to lie where those behind it need their object.
pub fn focusing_gap(sheet: Sheet, row: Size, target: Size) -> Value {
  proved require has_front(sheet, row), has_rows(sheet, row + 1, target)

  spec expected = optics.focusing_gap(sheet, row, target)
  claim if succeeds { identical(result, expected) }
  claim if fails fault { expected == :unresolved(fault) }

  to_image = image_distance(sheet, row).number()
  from_object = object_distance(sheet, row, target).number()
  if to_image.is_finite() and from_object.is_finite() { return Value.of(to_image + from_object) }
  if row == 0 { :infinite } else { :unresolved(unblamed_no_focus) }
}

// How far in front of the end of a row's gap an object has to be, to be in focus at `target`.
fn object_distance(sheet: Sheet, row: Size, target: Size) -> Value {
  proved require sheet.has(row, :material), has_rows(sheet, row + 1, target)

  spec expected = optics.object_distance(sheet, row, target)
  claim if succeeds { identical(result, expected) }
  claim if fails fault { expected == :unresolved(fault) }

  var ray = axial_ray
  for behind in reverse row + 1..target {
    invariant identical(
      optics.backward(ray, sheet, behind - 1, row + 1),
      optics.backward(axial_ray, sheet, target - 1, row + 1),
    )

    ray.travel(sheet, behind)
    ray.refract(sheet, behind)
  }

  ray.distance_to_fall(ray.height, sheet.number(row, :material))
}

// Whether all is worked out that light meets, from the object until it has passed a row's surface.
pub spec fn has_front(sheet: Sheet, last: Int) -> Bool {
  sheet.has(0, :material) and every row in 1..=last {
    sheet.has(row - 1, :gap) and sheet.has(row, :curvature) and sheet.has(row, :material)
  }
}

pub spec fn has_rows(sheet: Sheet, from: Int, to: Int) -> Bool {
  every row in from..to {
    sheet.has(row, :curvature) and sheet.has(row, :gap) and sheet.has(row, :material)
  }
}
