// Judges a prescription against the rules that it came from. It shares no code with the solver: it
// finds circles by a plain search, and puts each answer back into ray transfer matrices.

import /core/prescription { Prescription, ResolvedSurface }
import /core/rules { Column, Entry, Slide, SurfaceId }
import /core/values { Fault, Value }
import ./helpers { fault_at }

pub type Spot = (Int, Column)

// Takes a ray's height y and true slope u to (a y + b u, c y + d u).
data Matrix { a: F64 = 1.0, b: F64 = 0.0, c: F64 = 0.0, d: F64 = 1.0 }

pub fn expect_resolved(entries: [Entry], solved: Prescription) {
  rows = solved.surfaces
  expect rows.map(row => (row.id, row.name)) == entries.map(entry => (entry.id, entry.name))

  var sliding = List<Spot>()
  for at, entry in entries {
    :slide(slide) = entry.gap else continue
    circle = sliding_circle(entries, at) else continue
    expect_slide(entries, rows, slide, circle)
    sliding.extend(circle)
  }

  var faults = List<Fault>()
  for at, entry in entries {
    for column in Column.all {
      value = value_at(rows, (at, column))
      spoiled = inputs(entries, (at, column))
        .map(spot => value_at(rows, spot))
        .filter(input => input is :unresolved(_))
      if sliding.has((at, column)) {
        if value is :unresolved(fault) and fault != fault_at(fault.cause, entry.id, column) {
          continue
        }
      } else if is_circular(entries, (at, column)) {
        expect value == :unresolved(fault_at(:circular, entry.id, column))
      } else if spoiled.is_empty() {
        expect_rule_holds(entries, rows, at, column)
      } else {
        expect spoiled.has(value)
        continue
      }

      if value is :unresolved(fault) { faults.push(fault) }
    }
  }

  expect solved.faults == faults
  expect_figures(solved)
}

fn place(entries: [Entry], id: SurfaceId) -> Int {
  entries.find_where(entry => entry.id == id) else entries.size
}

fn value_at(rows: [ResolvedSurface], spot: Spot) -> Value {
  row = rows[spot.0]
  [row.curvature, row.gap, row.index][Int(spot.1)]
}

// NaN stands for an unresolved value, and spreads to whatever is worked out from it.
fn float(value: Value) -> F64 {
  match value {
    :known(number) => number
    :infinite => F64.infinity()
    :unresolved(_) => 0.0 / 0.0
  }
}

fn is_close(a: F64, b: F64) -> Bool {
  a.is_finite() and b.is_finite() and (a - b).abs() <= 1e-7 * (1.0 + b.abs())
}

fn inputs(entries: [Entry], spot: Spot) -> List<Spot> {
  entry = entries[spot.0]
  var found = List<Spot>()
  match (spot.1, entry.curvature, entry.gap, entry.material) {
    (:curvature, :pickup(link), _, _) | (:gap, _, :pickup(link), _) =>
      return [(place(entries, link.source), spot.1)]
    (:material, _, _, :pickup(source)) => return [(place(entries, source), spot.1)]
    (:gap, _, :length(length), _) => {
      for at in place(entries, length.from)..place(entries, length.to) { found.push((at, :gap)) }
    }
    (:gap, _, :focus(target) | :slide(Slide { target, .. }), _) => {
      for at in 0..place(entries, target) {
        if at > 0 { found.push((at, :curvature)) }
        found.push((at, :gap))
        found.push((at, :material))
      }
    }
    else => {}
  }

  found.filter(other => other != spot)
}

fn is_circular(entries: [Entry], spot: Spot) -> Bool { all_inputs(entries, spot).has(spot) }

// The cells that one is worked out from, directly or through others.
pub fn all_inputs(entries: [Entry], spot: Spot) -> List<Spot> {
  var reached = inputs(entries, spot), done = 0
  while done < reached.size {
    for input in inputs(entries, reached[done]) { reached.push_unique(input) }
    done += 1
  }

  reached
}

fn expect_rule_holds(entries: [Entry], rows: [ResolvedSurface], at: Int, column: Column) {
  value = value_at(rows, (at, column))
  out_of_range = Value.unresolved(fault_at(:out_of_range, entries[at].id, column))
  match (column, entries[at].curvature, entries[at].gap, entries[at].material) {
    (:curvature, :fixed(number), _, _) | (:gap, _, :fixed(number), _) =>
      expect float(value) == number
    (:curvature, :pickup(link), _, _) | (:gap, _, :pickup(link), _) => {
      source = float(value_at(rows, (place(entries, link.source), column)))
      expect if source.is_finite() {
        float(value) == source * link.scale + link.offset
      } else {
        value == out_of_range
      }
    }
    (:gap, _, :infinite, _) => expect value == :infinite
    (:gap, _, :length(length), _) => {
      span = rows[place(entries, length.from)..place(entries, length.to)]
      if span.any(row => row.gap is :infinite) {
        expect value == out_of_range
      } else {
        expect is_close(total_gap(span), length.total)
      }
    }
    (:gap, _, :focus(target), _) => expect_focus(rows[..place(entries, target)], at)
    (:gap, _, :slide(slide), _) => expect slide.least <= float(value) <= slide.most
    (:material, _, _, :fixed(material)) =>
      expect rows[at].material == material.name and float(value) == material.index
    (:material, _, _, :pickup(source)) => {
      original = rows[place(entries, source)]
      expect rows[at].material == original.material and value == original.index
    }
  }
}

// A ray's height at the end of these rows is linear in any one gap, so two trials find its zero.
fn expect_focus(rows: [ResolvedSurface], at: Int) {
  step = 1e6
  (start, end) = (miss(rows, at, 0.0), miss(rows, at, step))
  gap = step * start / (start - end)
  if rows[at].gap is :known(number) {
    expect is_close(number, gap)
  } else {
    expect (end - start).abs() <= 1e-10 * step * (1.0 + start.abs())
    expect rows[at].gap
      == if at == 0 { :infinite } else { :unresolved(fault_at(:no_focus, rows[at].id, :gap)) }
  }
}

// The height, at the end of these rows, of a ray from the object's center, with one gap changed.
fn miss(rows: [ResolvedSurface], at: Int, gap: F64) -> F64 {
  var trial = copy rows
  trial[at].gap = :known(gap)
  if rows.size == 1 { return gap }
  (height, slope) = leaving_ray(trial)
  height + slope * float(trial[rows.size - 1].gap)
}

// A slide and then its followers, if their circle is one that's solved.
fn sliding_circle(entries: [Entry], at: Int) -> List<Spot>? {
  slide = (at, Column.gap)
  followers = all_inputs(entries, slide)
    .filter(spot => spot != slide and all_inputs(entries, spot).has(slide))
  var typed = copy entries
  typed[at].gap = :fixed(0.0)
  for spot in followers {
    if spot.1 is not :gap or entries[spot.0].gap is not :pickup(_) | :length(_) { return none }
    if is_circular(typed, spot) { return none }
  }

  if followers.size <= 3 { [slide] + followers } else { none }
}

fn expect_slide(entries: [Entry], rows: [ResolvedSurface], slide: Slide, circle: [Spot]) {
  value = value_at(rows, circle[0])
  var spoiled = List<Value>(), overflows = List<Value>()
  for spot in circle {
    if value is :known(_) {
      expect value_at(rows, spot) is :known(_)
      expect_rule_holds(entries, rows, spot.0, :gap)
    } else {
      expect value_at(rows, spot) == value
    }

    for input in inputs(entries, spot).filter(other => not circle.has(other)) {
      if value_at(rows, input) is :unresolved(_) { spoiled.push(value_at(rows, input)) }
      if value_at(rows, input) is :infinite and spot != circle[0] {
        overflows.push(:unresolved(fault_at(:out_of_range, rows[spot.0].id, :gap)))
      }
    }
  }

  if not spoiled.is_empty() {
    expect spoiled.has(value)
  } else if not overflows.is_empty() {
    expect overflows.has(value)
  } else if value is :known(position) {
    expect_sharp(entries, rows, slide.target, circle)
    if position - 1e-2 >= slide.least {
      expect_no_focus(entries, rows, Slide { ..slide, most: position - 1e-2 }, circle)
    }
  } else {
    expect value == :unresolved(fault_at(:no_focus, rows[circle[0].0].id, :gap))
    expect_no_focus(entries, rows, slide, circle)
  }
}

// Steps through a travel, as a designer would by hand. The ray has to stay on one side of the axis.
fn expect_no_focus(entries: [Entry], rows: [ResolvedSurface], slide: Slide, circle: [Spot]) {
  blurs = List.filled_by(41, step => {
    position = slide.least + (slide.most - slide.least) * F64(step) / 40.0
    blur_at(entries, rows, slide.target, circle, position)
  })

  expect blurs.all(found => found > 1e-15) or blurs.all(found => found < -1e-15)
}

// In a very sensitive lens, even the nearest float leaves a blur. The ray then has to cross the
// axis within the position's last few digits.
fn expect_sharp(entries: [Entry], rows: [ResolvedSurface], target: SurfaceId, circle: [Spot]) {
  if blur(rows[..place(entries, target)]).abs() <= 1e-10 { return }

  position = float(value_at(rows, circle[0]))
  step = 1e-12 * (1.0 + position.abs())
  before = blur_at(entries, rows, target, circle, position - step)
  expect before * blur_at(entries, rows, target, circle, position + step) < 0.0
}

fn blur_at(
  entries: [Entry],
  rows: [ResolvedSurface],
  target: SurfaceId,
  circle: [Spot],
  position: F64,
) -> F64 {
  var trial = copy rows
  for (at, _) in circle { trial[at].gap = :known(position) }

  // Each pass settles at least one more follower.
  for _ in circle[1..] {
    for (at, _) in circle[1..] { trial[at].gap = :known(following_gap(entries, trial, at)) }
  }

  blur(trial[..place(entries, target)])
}

fn following_gap(entries: [Entry], rows: [ResolvedSurface], at: Int) -> F64 {
  match entries[at].gap {
    :pickup(link) => float(rows[place(entries, link.source)].gap) * link.scale + link.offset
    :length(length) => length.total
      - total_gap(rows[place(entries, length.from)..at])
      - total_gap(rows[at + 1..place(entries, length.to)])
    else => panic("it isn't a follower")
  }
}

// A ray's height at the end of these rows, as a share of the farthest that it is from the axis.
fn blur(rows: [ResolvedSurface]) -> F64 {
  var height = 1.0, slope = 0.0
  if rows[0].gap is not :infinite { (height, slope) = (float(rows[0].gap), 1.0) }

  var widest = max(1.0, height.abs())
  for at in 1..rows.size {
    surface = system_matrix(rows[at - 1..=at])
    slope = surface.c * height + surface.d * slope
    height += slope * float(rows[at].gap)
    widest = max(widest, height.abs())
  }

  height / widest
}

// From just in front of the first surface to just behind the last.
fn system_matrix(rows: [ResolvedSurface]) -> Matrix {
  var matrix = Matrix {}
  for at in 1..rows.size {
    if at > 1 {
      matrix = times(Matrix { b: float(rows[at - 1].gap) }, matrix)
    }

    ratio = float(rows[at - 1].index) / float(rows[at].index)
    matrix = times(Matrix { c: (ratio - 1.0) * float(rows[at].curvature), d: ratio }, matrix)
  }

  matrix
}

fn times(left: Matrix, right: Matrix) -> Matrix {
  Matrix {
    a: left.a * right.a + left.b * right.c,
    b: left.a * right.b + left.b * right.d,
    c: left.c * right.a + left.d * right.c,
    d: left.c * right.b + left.d * right.d,
  }
}

// The height and slope, behind the last surface, of a ray from the object's center.
fn leaving_ray(rows: [ResolvedSurface]) -> (F64, F64) {
  (height, slope) = if rows[0].gap is :infinite { (1.0, 0.0) } else { (float(rows[0].gap), 1.0) }
  matrix = system_matrix(rows)
  (matrix.a * height + matrix.b * slope, matrix.c * height + matrix.d * slope)
}

fn total_gap(rows: [ResolvedSurface]) -> F64 {
  var total = 0.0
  for row in rows { total += float(row.gap) }
  total
}

fn expect_figures(solved: Prescription) {
  rows = solved.surfaces
  expect shows(rows[0].position, -float(rows[0].gap))
  for at in 1..rows.size { expect shows(rows[at].position, total_gap(rows[1..at])) }
  expect shows(solved.image_plane_position, total_gap(rows[1..]))
  if rows.size == 1 {
    expect solved.focal_length == :infinite and solved.image_position == rows[0].position
    return
  }

  last = rows[rows.size - 1]
  (height, slope) = leaving_ray(rows)
  expect shows(solved.focal_length, -1.0 / (system_matrix(rows).c * float(last.index)))
  expect shows(solved.image_position, float(last.position) - height / slope)
}

// The tests' lenses are hundreds of units long, so only rounding can put a focus beyond 1e12.
fn shows(value: Value, expected: F64) -> Bool {
  if expected.is_nan() { return value is :unresolved(_) }
  if expected.abs() > 1e12 { value is :infinite } else { is_close(float(value), expected) }
}
