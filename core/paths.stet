// Builds the light's path to a slide's target, with each gap as it moves with the slide.

part of solver

// `motions` has the rows of the gaps that move.
fn light_path(sheet: Sheet, motions: Map<Size, Motion>, target: Size) -> LightPath {
  proved require target > 0,
    every row in 0..target {
      (row == 0 or has_number(sheet, row, :curvature))
        and (motions.has(row) or has_number(sheet, row, :gap))
        and has_number(sheet, row, :material)
    }

  claim succeeds

  is_from_infinity = not motions.has(0) and sheet.value(0, :gap) is :infinite
  var stages = List<Stage>()
  stages.reserve(target)
  if not is_from_infinity {
    index = sheet.number(0, :material)
    stages.push(Stage.new(index, Noisy.typed(0.0), motion_of(sheet, motions, 0), index))
  }

  for row in 1..target {
    stages.push(
      Stage.new(
        sheet.number(row - 1, :material),
        Noisy.at(sheet, row, :curvature),
        motion_of(sheet, motions, row),
        sheet.number(row, :material),
      )
    )
  }

  LightPath { is_from_infinity, stages }
}

// How a follower moves, given the motions of those that it needs.
fn Table.follower_motion(self, sheet: Sheet, motions: Map<Size, Motion>, row: Size) -> Motion {
  proved require may_follow(@entries, gap_at(row)), has_motions(@entries, sheet, motions, row)

  claim succeeds

  match @entries[row].gap {
    :pickup(pickup) => {
      source = motion_of(sheet, motions, @place(pickup.source))
      source.scaled(pickup.scale).plus(Motion.fixed(Noisy.typed(pickup.offset)))
    }
    :length(length) => {
      var rest = Motion.fixed(Noisy.typed(length.total))
      for other in @place(length.from)..@place(length.to) {
        if other != row {
          rest = rest.plus(motion_of(sheet, motions, other).scaled(-1.0))
        }
      }

      rest
    }
    else => panic("a follower copies a gap or holds a length")
  }
}

// How a row's gap moves, if at all.
fn motion_of(sheet: Sheet, motions: Map<Size, Motion>, row: Size) -> Motion {
  proved require motions.has(row) or has_number(sheet, row, :gap)

  claim succeeds

  motions.get(row) else Motion.fixed(Noisy.at(sheet, row, :gap))
}
