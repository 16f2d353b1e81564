// What the positions, the focal length and a focus should be, given a sheet's values. Only claims
// use this. It calls none of the code that it judges, and rounds as that code has to.

import /core/paraxial { Ray }
import /core/rules { Column }
import /core/values { Fault, Sheet, Value }

// A ray is stopped by the first unresolved cell in its way.
pub spec type Trace = passed(Ray) | stopped(Fault)

pub spec fn overflow() -> Value { :unresolved(Fault { cause: :out_of_range, origin: none }) }

pub spec fn checked(number: F64) -> Value {
  if number.is_finite() { :known(number) } else { overflow() }
}

pub spec fn number_in(value: Value) -> F64 fails Fault {
  match value {
    :known(number) => number
    :infinite => F64.infinity()
    :unresolved(fault) => fail fault
  }
}

spec fn number_at(sheet: Sheet, row: Int, column: Column) -> F64 fails Fault {
  number_in(sheet.at(row, column))
}

pub spec fn has_fault(sheet: Sheet, fault: Fault) -> Bool {
  any cell in sheet.cells { cell is some(:unresolved(found)) and found == fault }
}

// y' = y + nu t / n
pub spec fn crossed(ray: Ray, sheet: Sheet, row: Int) -> Ray fails Fault {
  (gap, index) = (number_at(sheet, row, :gap), number_at(sheet, row, :material))
  Ray { ..ray, height: ray.height + ray.slope * gap / index }
}

// n'u' = nu - y c (n' - n)
spec fn bent(ray: Ray, sheet: Sheet, row: Int) -> Ray fails Fault {
  (behind, in_front) = (number_at(sheet, row, :material), number_at(sheet, row - 1, :material))
  bend = ray.height * number_at(sheet, row, :curvature) * (behind - in_front)
  (bending, widest) = (ray.bending + bend.abs(), max(ray.widest, ray.height.abs()))
  noise = if bend != 0.0 {
    min(1e-14 * (widest / ray.height.abs()) * bending, 1e-3 * bend.abs())
  } else {
    ray.noise
  }

  Ray { height: ray.height, slope: ray.slope - bend, bending, widest, noise }
}

// Through the surfaces `row..=last`, and the gap in front of each except for the object's.
pub spec fn forward(ray: Ray, sheet: Sheet, row: Int, last: Int) -> Trace {
  decreases max(last + 1 - row, 0)

  claim if result is :stopped(fault) { has_fault(sheet, fault) }

  if row > last { return :passed(ray) }
  next = bent(if row > 1 { crossed(ray, sheet, row - 1) } else { ray }, sheet, row) catch fault {
    return :stopped(fault)
  }

  forward(next, sheet, row + 1, last)
}

// Toward the object, through the gap and then the surface of each row from `row` down to `first`.
pub spec fn backward(ray: Ray, sheet: Sheet, row: Int, first: Int) -> Trace {
  decreases max(row + 1 - first, 0)

  claim if result is :stopped(fault) { has_fault(sheet, fault) }

  if row < first { return :passed(ray) }
  next = bent(crossed(ray, sheet, row), sheet, row) catch fault { return :stopped(fault) }
  backward(next, sheet, row - 1, first)
}

spec fn fall(ray: Ray, height: F64, index: F64) -> Value {
  if not (ray.height.is_finite() and ray.bending.is_finite()) { return overflow() }
  if ray.slope.abs() <= max(1e-12 * ray.bending, ray.noise) {
    :infinite
  } else {
    checked(-height * index / ray.slope)
  }
}

// How far a ray goes in a material before it meets the axis.
spec fn distance_to_axis(trace: Trace, material: Value) -> Value {
  match trace {
    :passed(ray) => fall(ray, ray.height, number_in(material)) catch fault { :unresolved(fault) }
    :stopped(fault) => :unresolved(fault)
  }
}

pub spec fn focal_length(sheet: Sheet) -> Value {
  match forward(Ray { height: 1.0, slope: 0.0 }, sheet, 1, sheet.cells.size / 3 - 1) {
    :passed(ray) => fall(ray, 1.0, 1.0)
    :stopped(fault) => :unresolved(fault)
  }
}

// A ray from the object's center, as it arrives at the first surface.
pub spec fn object_ray(sheet: Sheet) -> Ray fails Fault {
  if sheet.at(0, :gap) is :infinite { return Ray { height: 1.0, slope: 0.0 } }
  crossed(Ray { height: 0.0, slope: 1.0 }, sheet, 0)
}

pub spec fn image_distance(sheet: Sheet, row: Int) -> Value {
  if row == 0 { return :known(0.0) }
  ray = object_ray(sheet) catch fault { return :unresolved(fault) }
  distance_to_axis(forward(ray, sheet, 1, row), sheet.at(row, :material))
}

pub spec fn object_distance(sheet: Sheet, row: Int, target: Int) -> Value {
  trace = backward(Ray { height: 0.0, slope: 1.0 }, sheet, target - 1, row + 1)
  distance_to_axis(trace, sheet.at(row, :material))
}

pub spec fn focusing_gap(sheet: Sheet, row: Int, target: Int) -> Value {
  match (image_distance(sheet, row), object_distance(sheet, row, target)) {
    (:unresolved(fault), _) | (_, :unresolved(fault)) => :unresolved(fault)
    (:known(to_image), :known(from_object)) => checked(to_image + from_object)
    else => if row == 0 { :infinite } else { :unresolved(Fault { cause: :no_focus, origin: none }) }
  }
}

spec fn plus(a: Value, b: Value) -> Value {
  match (a, b) {
    (:known(start), :known(step)) => checked(start + step)
    (:known(_), _) => b
    else => a
  }
}

// The sum of the gaps from the first surface to a row's, or to the image plane after the last row.
pub spec fn position(sheet: Sheet, row: Int) -> Value {
  decreases max(row, 0)

  claim if result is :unresolved(fault) { result == overflow() or has_fault(sheet, fault) }

  if row > 1 {
    return plus(position(sheet, row - 1), sheet.at(row - 1, :gap))
  }

  if row == 1 { return :known(0.0) }
  if sheet.at(0, :gap) is :known(gap) { checked(-gap) } else { sheet.at(0, :gap) }
}

pub spec fn image_position(sheet: Sheet) -> Value {
  last = sheet.cells.size / 3 - 1
  plus(position(sheet, last), image_distance(sheet, last))
}
