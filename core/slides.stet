// Solves a slide.

part of solver

fn Table.slide(self, sheet: Sheet, row: Size, slide: Slide) -> Value {
  motions = Map.of_pairs([(row, motion.sliding)])
  path = light_path(sheet, motions, @place(slide.target))
  Value.of(travel.first_focus(path, slide.least, slide.most) else fail unblamed_no_focus)
}

// How a row's gap moves. `motions` has the rows of those that do.
fn motion_of(sheet: Sheet, motions: Map<Size, Motion>, row: Size) -> Motion {
  motions.get(row) else Motion.fixed(sheet.number(row, :gap))
}

fn light_path(sheet: Sheet, motions: Map<Size, Motion>, target: Size) -> LightPath {
  is_from_infinity = not motions.has(0) and sheet.value(0, :gap) is :infinite
  var stages = List<Stage>()
  if not is_from_infinity {
    index = sheet.number(0, :material)
    stages.push(Stage.new(index, 0.0, motion_of(sheet, motions, 0), index))
  }

  for row in 1..target {
    stages.push(
      Stage.new(
        sheet.number(row - 1, :material),
        sheet.number(row, :curvature),
        motion_of(sheet, motions, row),
        sheet.number(row, :material),
      )
    )
  }

  LightPath { is_from_infinity, stages }
}
