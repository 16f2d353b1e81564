import /core/motion { LightPath, Motion, Stage, sliding }
import /core/noise { Noisy }
import /core/travel { first_focus }
import /core/values { Fault }

const far = F64.max_value()
const flat = Noisy.typed(0.0)

fn fixed(gap: F64) -> Motion { Motion.fixed(Noisy.typed(gap)) }

// A thin lens in air, and the gap behind it.
fn thin(focal_length: F64, gap: Motion) -> List<Stage> {
  front = Noisy.typed(2.0 / focal_length)
  [Stage.new(1.0, front, fixed(0.0), 1.5), Stage.new(1.5, flat, gap, 1.0)]
}

fn from_object(gap: Motion, lenses: [Stage]) -> LightPath {
  LightPath { is_from_infinity: false, stages: [Stage.new(1.0, flat, gap, 1.0)] + lenses }
}

// A thin lens that slides between an object and a target that are `length` apart.
fn relay_path(focal_length: F64, length: F64) -> LightPath {
  from_object(sliding, thin(focal_length, fixed(length).plus(sliding.scaled(-1.0))))
}

fn is_about(found: F64?, expected: F64) -> Bool {
  found is some(position) and position.is_near(expected, 1e-11 * expected.abs())
}

test "each of a relay's two positions is found, even at an end" (size: u16, ratio: u16) {
  (focal_length, magnification) = (0.37 * (F64(size) + 1.0), 1.01 + 0.13 * F64(ratio))
  (short, long) = (focal_length * (1.0 + 1.0 / magnification), focal_length * (1.0 + magnification))
  path = relay_path(focal_length, short + long)
  for (least, most) in [(-far, far), (0.0, short), (short, short), (short, long)] {
    expect is_about(first_focus(path, least, most), short)
  }

  (after_short, before_long) = (short * (1.0 + 1e-10), long * (1.0 - 1e-10))
  for (least, most) in [(after_short, far), (after_short, long), (long, long), (long, far)] {
    expect is_about(first_focus(path, least, most), long)
  }

  expect first_focus(path, after_short, before_long) is none
}

test "the two merge at life size, and a hair less has none" (size: u16) {
  focal_length = 0.37 * (F64(size) + 1.0) * each(1e-30, 1.0, 1e30)
  length = 4.0 * focal_length
  for (least, most) in [(-far, far), (0.0, length / 2.0), (length / 2.0, length)] {
    expect is_about(first_focus(relay_path(focal_length, length), least, most), length / 2.0)
    expect first_focus(relay_path(focal_length, length * (1.0 - 1e-12)), least, most) is none
  }

  split = first_focus(relay_path(focal_length, length * (1.0 + 1e-12)), 0.0, length)
  expect split is some(position) and (position / length).is_near(0.5 - 0.5e-6, 1e-9)
}

test "a gap in parallel light focuses everywhere or nowhere, however far it may go" (size: u16) {
  focal_length = 0.37 * (F64(size) + 1.0)
  collimator = thin(focal_length, sliding)
  sharp = from_object(fixed(focal_length), collimator + thin(71.3, fixed(71.3)))
  blurred = from_object(fixed(focal_length), collimator + thin(71.3, fixed(71.31)))
  least = each(-far, 3.0, 1e30)
  expect first_focus(sharp, least, far) == least
  expect first_focus(blurred, least, far) is none
}

test "a far position is a real focus, and is found unless the light is parallel" (size: u16) {
  // The beam narrows by this share of its width in each focal length.
  narrowing = 10.0.pow(-9.0 - F64(size % 700) / 100.0)
  collimator = thin(50.0, sliding)
  path = from_object(fixed(50.0 / (1.0 - narrowing)), collimator + thin(71.3, fixed(80.0)))
  focus = 50.0 / narrowing
  least = each(0.0, -far)
  expect first_focus(path, least, focus * 0.8) is none
  if first_focus(path, least, each(focus * 1.2, far)) is some(position) {
    expect position.is_near(focus, 0.01 * focus)
  } else {
    expect narrowing < 1e-12
  }
}

test "a focus is found in front of where the rays overflow" {
  half = sliding.scaled(0.5)
  path = from_object(sliding, thin(100.0, half) + thin(1e300, half))
  expect is_about(first_focus(path, 1.0, each(500.0, far)), 200.0)
}

test "an object with no lens is sharp at exactly zero" {
  expect first_focus(from_object(sliding, []), each(-7.0, 0.0), each(0.0, 3.0))?.bits() == 0
}

test "rays that overflow are out of range" {
  expect first_focus(relay_path(1e-300, 1e300), 0.0, 1.0) fails Fault { cause: :out_of_range, .. }
}
