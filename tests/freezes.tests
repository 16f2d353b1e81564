import /core/rules { Entry, Material, Pickup, Rule, image_plane, object }
import /core/values { Cause }
import /core/zooms { ZoomId }
import /lens { Lens }
import ./helpers {
  copies, expect_gaps, holds, id_of, is_near, last_place, scopes_in, slides, surface, wide,
}
import ./samples { add_singlet, bk7, camera, f2, relay, thin_lens, zoom_lens }

const second = ZoomId { number: 1 }

// Its back copies its front and keeps focus. The second setting has a near object.
fn biconvex() -> Lens {
  var design = Lens.new()
  a = design.insert(image_plane, surface("A", 0.01, 5.0, bk7))
  b = design.insert(image_plane, surface("B"))
  design.set(b, :curvature(:pickup(Pickup { source: a, scale: -1.0 })))
  design.set(b, :gap(:focus(image_plane)))
  _ = design.add_zoom(wide)
  design.set(object, :gap(:fixed(500.0)), :zoom(second))
  design
}

fn two_zooms() -> Lens {
  var design = zoom_lens()
  _ = design.add_zoom(wide)
  design.set(id_of(design, "B"), :gap(:fixed(30.0)), :zoom(second))
  design
}

// A thin lens of focal length 100, whose object slides by x. Q's gap is 450 - x, and R's, which is
// x - 300, ends at the image plane. That focuses at 300, and also at 150 if R's gap stays 0.
fn two_follower_relay(unit: F64) -> Lens {
  var design = relay()
  (q, r) = (id_of(design, "Q"), design.insert(image_plane, surface("R")))
  design.set(id_of(design, "P"), :curvature(:fixed(0.01 / unit)))
  design.set(q, :curvature(:fixed(-0.01 / unit)))
  design.set(q, copies(object, -1.0, 450.0 * unit))
  design.set(r, copies(object, 1.0, -300.0 * unit))
  design
}

// The light is parallel between its two singlets, where a slide is 42 by way of its follower.
fn collimator() -> Lens {
  var design = Lens.new()
  (front, back) = add_singlet(edit design, "A")
  (_, last) = add_singlet(edit design, "B")
  design.set(object, :gap(:fixed(100.0)))
  design.set(back, slides(0.0, 70.0))
  design.set(last, holds(150.0, front))
  design
}

// A surface's shared rules, and then each zoom setting's.
fn read_back(design: Lens, name: Str) -> List<Entry> {
  scopes_in(design).flat_map(scope => design.entries(scope).filter(entry => entry.name == name))
}

// `own` has each zoom setting's own gap, if it has one.
fn expect_fixed_gap(design: Lens, name: Str, shared: F64, own: [F64?]) {
  entries = read_back(design, name)
  expect entries[1..].map(entry => entry.has_own_gap) == own.map(gap => gap is not none)
  for at, expected in [shared] + own.map(gap => gap else shared) {
    expect entries[at].gap is :fixed(gap) and gap.is_near(expected, last_place)
  }
}

fn expect_would_move(design: Lens, name: Str, zoom: ZoomId) {
  var trial = copy design
  expect trial.freeze(id_of(design, name), :gap) fails refusal and refusal == :moves_slide(zoom)
  expect read_back(trial, name) == read_back(design, name)
}

test "a frozen copy no longer follows its source" {
  var design = biconvex()
  design.freeze(id_of(design, "B"), :curvature)
  for entry in read_back(design, "B") {
    expect entry.curvature == :fixed(-0.01) and not entry.has_own_curvature
  }

  design.set(id_of(design, "A"), :curvature(:fixed(0.02)))
  expect design.resolve(each(wide, second)).surfaces[2].curvature == :known(-0.01)
  expect_gaps(design.resolve(wide), [("B", 63.0176)])
  expect_gaps(design.resolve(second), [("B", 72.7827)])
}

test "a frozen focus gives its own value to just the settings that differ" {
  var design = biconvex()
  third = design.add_zoom(wide)
  design.freeze(id_of(design, "B"), :gap)
  expect_fixed_gap(design, "B", 95.918, [none, 119.4824, none])

  design.set(id_of(design, "A"), :curvature(:fixed(0.02)))
  expect_gaps(design.resolve(wide), [("B", 95.918)])
  expect_gaps(design.resolve(second), [("B", 119.4824)])
  expect_gaps(design.resolve(third), [("B", 95.918)])
  solved = design.resolve(wide)
  expect is_near(solved.image_position, 52.5362, last_place)
  expect is_near(solved.image_plane_position, 100.918, last_place) and solved.faults.is_empty()
}

test "the shared value comes from the first setting that uses it" {
  var design = biconvex()
  b = id_of(design, "B")
  design.set(b, holds(100.0, id_of(design, "A")), :zoom(wide))
  design.freeze(b, :gap)
  expect_fixed_gap(design, "B", 119.4824, [95.0, none])

  design.clear_own(b, :gap, wide)
  expect_gaps(design.resolve(wide), [("B", 119.4824)])
  expect_gaps(design.resolve(second), [("B", 119.4824)])
}

test "an unused shared rule stays if it's fixed, and otherwise takes the first setting's value" {
  var design = biconvex()
  b = id_of(design, "B")
  (rule, shared) = each((Rule.gap(:fixed(7.0)), 7.0), (copies(b), 95.918))
  design.set(b, rule)
  for zoom in [wide, second] { design.set(b, :gap(:focus(image_plane)), :zoom(zoom)) }
  design.freeze(b, :gap)
  expect_fixed_gap(design, "B", shared, [95.918, 119.4824])
}

test "a frozen material lets its source be deleted" {
  var design = biconvex()
  (a, b) = (id_of(design, "A"), id_of(design, "B"))
  c = design.insert(image_plane, surface("C", 0.0, 3.0))
  _ = design.insert(image_plane, surface("D", 0.0, 2.0))
  design.set(c, :material(:pickup(a)))
  design.set(a, :material(:fixed(f2)), :zoom(second))
  expect design.remove(a, b) fails :in_use(["C"])

  design.freeze(c, :material)
  design.remove(a, b)
  expect read_back(design, "C").map(entry => entry.material)
    == [:fixed(bk7), :fixed(bk7), :fixed(f2)]
}

test "a material's name or its last digit is enough for a setting to get its own" {
  var design = biconvex()
  (a, b) = (id_of(design, "A"), id_of(design, "B"))
  other =
    each(Material { ..bk7, name: "S-BSL7" }, Material { ..bk7, index: bk7.index + F64.epsilon() })
  design.set(a, :material(:fixed(other)), :zoom(second))
  design.set(b, :material(:pickup(a)))
  design.freeze(b, :material)
  expect read_back(design, "B").map(entry => entry.material)
    == [:fixed(bk7), :fixed(bk7), :fixed(other)]
}

test "a gap differs by however little, but not by the sign of a zero" {
  var design = biconvex()
  (a, b) = (id_of(design, "A"), id_of(design, "B"))
  (gap, differs) = each((5e-324, true), (-0.0, false))
  design.set(a, :gap(:fixed(0.0)))
  design.set(a, :gap(:fixed(gap)), :zoom(second))
  design.set(b, copies(a, offset: -0.0))
  design.freeze(b, :gap)
  entry = design.entries(:zoom(second))[2]
  expect entry.gap == :fixed(gap) and entry.has_own_gap == differs
}

test "an object that's focused at infinity stays there" {
  var design = Lens.new()
  (_, back) = add_singlet(edit design, "A")
  _ = design.add_zoom(wide)
  (far, near) = each((wide, second), (second, wide))
  design.set(back, :gap(:fixed(96.0)), :zoom(far))
  design.set(back, :gap(:fixed(146.0)), :zoom(near))
  design.set(object, :gap(:focus(image_plane)))
  design.freeze(object, :gap)
  expect design.entries(:zoom(far))[0].gap == :infinite
  expect design.entries(:zoom(near))[0].gap is :fixed(gap) and gap.is_near(300.0, last_place)
  expect read_back(design, "object").map(entry => entry.has_own_gap) == [false, false, true]
}

test "a frozen slide stays as its follower moves" {
  var design = two_zooms()
  design.freeze(id_of(design, "D"), :gap)
  expect_fixed_gap(design, "D", 59.9524, [none, 37.3626])

  design.set(id_of(design, "F"), holds(140.0, id_of(design, "A")))
  expect_gaps(design.resolve(wide), [("D", 59.9524), ("F", 58.0476)])
  expect_gaps(design.resolve(second), [("D", 37.3626), ("F", 60.6374)])
  expect is_near(design.resolve(each(wide, second)).image_position, 135.0)
}

test "a slide still slides once its follower is frozen" {
  var design = two_zooms()
  design.freeze(id_of(design, "F"), :gap)
  expect_fixed_gap(design, "F", 53.0476, [none, 55.6374])
  expect read_back(design, "D").all(entry => entry.rule(:gap) == slides(0.0, 70.0))
  expect_gaps(design.resolve(wide), [("D", 59.9524)])
  expect_gaps(design.resolve(second), [("D", 37.3626)])

  design.set(object, :gap(:fixed(1000.0)), :zoom(second))
  expect_gaps(design.resolve(wide), [("D", 59.9524)])
  expect_gaps(design.resolve(second), [("D", 46.2664)])
}

test "freezing a fixed cell changes nothing, even in a table with faults" {
  var design = biconvex()
  b = id_of(design, "B")
  if each(false, true) { design.set(b, copies(b)) }
  before = copy design
  design.freeze(each(id_of(design, "A"), object), :gap)
  name = each("object", "A", "B")
  expect read_back(design, name) == read_back(before, name)
}

test "the image plane and a deleted surface can't be frozen" {
  var design = biconvex()
  gone = design.insert(image_plane, surface("C"))
  design.remove(gone, gone)
  expect design.freeze(image_plane, :curvature) fails :end_of_table
  expect design.freeze(gone, :gap) fails :unknown_surface(id) and id == gone
}

test "a cell with no number in one setting is frozen in none" {
  var design = biconvex()
  (a, b) = (id_of(design, "A"), id_of(design, "B"))
  (changed, rule, cause) = each(
    (b, copies(b), Cause.circular),
    (a, copies(a), Cause.circular),
    (b, slides(0.0, 1.0), Cause.no_focus),
    (b, copies(a, 1e308), Cause.out_of_range),
  )
  design.set(changed, rule, :zoom(second))
  before = read_back(design, "B")
  expect design.freeze(b, :gap) fails refusal and refusal == :no_number(second, cause)
  expect read_back(design, "B") == before
}

test "a follower isn't frozen if its slide would find a smaller position, in any unit" {
  unit = each(1.0, 1e-12, 1e12)
  var design = two_follower_relay(unit)
  _ = design.add_zoom(wide)
  design.set(object, slides(200.0 * unit, 450.0 * unit))
  design.set(object, slides(0.0, each(450.0 * unit, F64.max_value())), :zoom(second))
  expect_would_move(design, "R", second)

  design.clear_own(object, :gap, second)
  design.freeze(id_of(design, "R"), :gap)
  expect is_near(design.resolve(second).surfaces[0].gap, 300.0 * unit, 1e-9 * unit)
}

test "a small jump is a move, however long another gap is" {
  var design = two_follower_relay(1.0)
  target = design.insert(image_plane, surface("T", 0.0, each(0.0, 1e15)))

  // With R's gap frozen, the object would focus at 199.999 too.
  position = 200.001
  design.set(object, slides(0.0, 450.0, target))
  design.set(id_of(design, "Q"), copies(object, -1.0, position * position / (position - 100.0)))
  design.set(id_of(design, "R"), copies(object, 1.0, -position))
  expect_gaps(design.resolve(wide), [("object", position)])
  expect_would_move(design, "R", wide)
}

test "a slide in parallel light needs its follower, unless it's at the least of its travel" {
  var design = collimator()
  back = id_of(design, "A back")
  design.set(back, slides(each(0.0, 42.0 - 5.1e-5), 70.0))
  expect_gaps(design.resolve(wide), [("A back", 42.0)])
  expect_would_move(design, "B back", wide)

  design.set(back, slides(42.0, 70.0))
  design.freeze(id_of(design, "B back"), :gap)
  expect_gaps(design.resolve(wide), [("A back", 42.0)])
}

test "a shift of up to 1e-6 of the lens's size is rounding" {
  var design = collimator()
  design.set(id_of(design, "A back"), slides(42.0 - 4.9e-5, 70.0))
  design.freeze(id_of(design, "B back"), :gap)
  expect design.resolve(wide).surfaces[2].gap == :known(42.0 - 4.9e-5)
}

test "a follower isn't frozen if its slide would lose its focus" {
  var design = relay()

  // The held length has two huge gaps, whose rounding hides that the travel ends just short.
  _ = design.insert(image_plane, surface("R", 0.0, 1e9))
  _ = design.insert(image_plane, surface("S", 0.0, -1e9))
  design.set(object, slides(0.0, 149.999999, id_of(design, "R")))
  expect_gaps(design.resolve(wide), [("object", 150.0)])
  expect_would_move(design, "Q", wide)
}

test "a held length isn't frozen if the slide needs its tolerance to focus" {
  var design = thin_lens(10010.0, 10010.3, 0.0, 9.71)
  (q, r) = (id_of(design, "Q"), id_of(design, "R"))
  expect design.freeze(q, :gap) fails refusal and refusal == :moves_slide(wide)

  design.set(r, slides(0.0, 9.72))
  design.freeze(q, :gap)
  expect_gaps(design.resolve(wide), [("R", 9.71), ("Q", 0.3)])
}

test "a follower is frozen with its slide at an end of the travel, or where two positions merge" {
  (total, least, most, position) = each(
    (450.0, 200.0, 300.0, 300.0),
    (450.0, 150.0, 150.0, 150.0),
    (400.0, 0.0, 450.0, 200.0),
    (400.0 - 2e-11, 0.0, 450.0, 200.0),
  )
  var design = relay(total)
  design.set(object, slides(least, most))
  design.freeze(id_of(design, "Q"), :gap)
  expect is_near(design.resolve(wide).surfaces[0].gap, position)
}

test "rounding isn't a move for a slide that's at or near 0" {
  var design = zoom_lens()
  position = each(0.0, 1e-11, 1e-9, 1e-7)
  spacer = design.resolve(wide).surfaces[4].gap.number() - position
  _ = design.insert(id_of(design, "E"), surface("S", 0.0, spacer))
  design.set(id_of(design, "D"), slides(-1.0, 1.0))
  design.freeze(id_of(design, "F"), :gap)
  expect is_near(design.resolve(wide).surfaces[4].gap, position, 1e-10)
}

test "a copy may magnify a slide's rounding, but not lose its number by it" {
  // A freeze takes this slide from 1e-11 below 200 to as much above.
  var design = relay()
  (q, r) = (id_of(design, "Q"), design.insert(image_plane, surface("R")))
  design.set(object, slides(0.0, 450.0, r))
  design.set(q, holds(400.0 - 2e-11, object, r))
  design.set(r, copies(object, F64.max_value() / 200.0))
  expect design.resolve(wide).faults.is_empty()
  expect_would_move(design, "Q", wide)

  design.set(r, copies(object, 1e6, -2e8))
  expect design.freeze(q, :gap) succeeds
}

test "a camera's back gap is frozen with its object far away" {
  (distance, back, slid) = each((1e4, 3.6995, 0.8005), (3e4, 3.6984, 0.8016), (1e5, 3.698, 0.802))
  var design = camera(distance)
  design.freeze(id_of(design, "B"), :gap)
  expect_fixed_gap(design, "B", back, [none])
  expect read_back(design, "S").all(entry => entry.rule(:gap) == slides(0.0, 2.0))
  expect_gaps(design.resolve(wide), [("S", slid)])
}

test "a camera's back gap isn't frozen with its object at infinity" {
  design = camera(F64.infinity())
  expect_would_move(design, "B", wide)
  expect_gaps(design.resolve(wide), [("S", 0.8022)])
}

test "with its object very far away, a camera's slide has to be frozen first" {
  var design = camera(1e6)
  expect_would_move(design, "B", wide)

  design.freeze(id_of(design, "S"), :gap)
  design.freeze(id_of(design, "B"), :gap)
  expect_fixed_gap(design, "S", 0.8022, [none])
  expect_fixed_gap(design, "B", 3.6978, [none])
}

test "a missing number in a later setting comes before a slide's move in an earlier one" {
  var design = camera(F64.infinity())
  _ = design.add_zoom(wide)
  design.set(id_of(design, "S"), slides(0.0, 0.5), :zoom(second))
  expect design.freeze(id_of(design, "B"), :gap) fails refusal
    and refusal == :no_number(second, :no_focus)

  design.remove_zoom(second)
  expect_would_move(design, "B", wide)
}

test "a camera is frozen at any everyday distance, in any unit" (step: u16) {
  unit = each(1.0, 1e-3, 1.0 / 25.4, 12.5)
  var design = camera(100.0 + F64(step), unit)
  before = design.resolve(wide).surfaces
  design.freeze(id_of(design, "B"), :gap)
  after = design.resolve(wide).surfaces
  expect after[3].gap == before[3].gap
  expect is_near(after[1].gap, before[1].gap.number(), 4e-6 * unit)
}
