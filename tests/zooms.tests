import /core/rules { Column, Rule, object }
import /lens { Lens }
import ./helpers { is_near, wide }
import ./samples { add_singlet, flint }

test "a zoom setting's own value leaves the others unchanged, and can be cleared" {
  var design = Lens.new()
  (front, _) = add_singlet(edit design, "A")
  tele = design.add_zoom(wide)
  before = design.resolve(wide)

  column = each(Column.all)
  rule: Rule = match column {
    :curvature => :curvature(:fixed(0.01))
    :gap => :gap(:fixed(9.0))
    :material => :material(:fixed(flint))
  }

  design.set(front, rule, :zoom(tele))
  expect design.resolve(wide) == before
  expect design.resolve(tele).image_position != before.image_position

  design.clear_own(front, column, tele)
  expect design.resolve(tele) == before
}

test "a shared value reaches every setting that hasn't its own" {
  var design = Lens.new()
  (front, _) = add_singlet(edit design, "A")
  (middle, tele) = (design.add_zoom(wide), design.add_zoom(wide))
  design.set(front, :curvature(:fixed(0.01)), :zoom(tele))
  design.set(front, :curvature(:fixed(0.04)))
  expect is_near(design.resolve(each(wide, middle)).focal_length, 50.0)
  expect is_near(design.resolve(tele).focal_length, 200.0)
  expect design.entries(:shared)[1].curvature == :fixed(0.04)

  entry = design.entries(:zoom(tele))[1]
  expect entry.has_own_curvature and not entry.has_own_gap and not entry.has_own_material
  expect not design.entries(:zoom(wide))[1].has_own_curvature
}

test "a new setting starts as a copy, and then goes its own way" {
  var design = Lens.new()
  design.set(object, :gap(:fixed(300.0)), :zoom(wide))
  tele = design.add_zoom(wide)
  design.set(object, :gap(:fixed(400.0)), :zoom(wide))
  expect design.resolve(tele).surfaces[0].gap == :known(300.0)
}

test "a removed setting is gone for good, and the last one stays" {
  var design = Lens.new()
  tele = design.add_zoom(wide)
  design.remove_zoom(tele)
  expect design.remove_zoom(wide) fails :last_zoom

  macro = design.add_zoom(wide)
  expect design.zoom_ids() == [wide, macro]
  expect design.resolve(tele) fails :unknown_zoom(_)
  expect design.set(object, :gap(:infinite), :zoom(tele)) fails :unknown_zoom(_)
  expect design.clear_own(object, :gap, tele) fails :unknown_zoom(_)
  expect design.add_zoom(tele) fails :unknown_zoom(_)
  expect design.remove_zoom(tele) fails :unknown_zoom(_)
}
