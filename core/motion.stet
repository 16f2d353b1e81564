// How gaps and rays change as a slide moves, and how much of that may be rounding.

import ./noise { Noisy, tolerance }
import ./polynomial { Degree, Polynomial, one, zero }
import ./values { Fault, unblamed_overflow }

// A gap that's `base + rate * x` when the slide is at x. Each may be off by its noise.
pub data Motion { base: F64, rate: F64, base_noise: F64, rate_noise: F64 }

// The slide's own gap.
pub const sliding = Motion { base: 0.0, rate: 1.0, base_noise: 0.0, rate_noise: tolerance }

pub fn Motion.fixed(gap: Noisy) -> Motion {
  base_noise = tolerance * gap.number.abs() + gap.hidden_noise
  Motion { base: gap.number, rate: 0.0, base_noise, rate_noise: 0.0 }
}

pub fn Motion.scaled(self, scale: F64) -> Motion {
  Motion {
    base: scale * @base,
    rate: scale * @rate,
    base_noise: scale.abs() * @base_noise,
    rate_noise: scale.abs() * @rate_noise,
  }
}

pub fn Motion.plus(self, other: Motion) -> Motion {
  (base, rate) = (@base + other.base, @rate + other.rate)
  Motion {
    base,
    rate,
    base_noise: @base_noise + other.base_noise + F64.epsilon() * base.abs(),
    rate_noise: @rate_noise + other.rate_noise + F64.epsilon() * rate.abs(),
  }
}

// The part of a travel in which the gap is in range, if it is anywhere.
pub fn Motion.finite_part(self, least: F64, most: F64) -> (F64, F64)? {
  if not @base.is_finite() or not @rate.is_finite() { return none }
  if @rate == 0.0 { return (least, most) }

  (a, b) = ((F64.max_value() - @base) / @rate, (-F64.max_value() - @base) / @rate)
  (low, high) = (max(least, min(a, b)), min(most, max(a, b)))
  if low <= high { (low, high) } else { none }
}

fn Motion.around(self, position: F64) -> Polynomial {
  Polynomial.line(@base + @rate * position, @rate)
}

fn Motion.noise_around(self, position: F64) -> Polynomial {
  Polynomial.line(@base_noise + @rate_noise * position.abs(), @rate_noise)
}

// A surface, and the gap behind it divided by its refractive index.
pub data Stage { power: F64, power_noise: F64, gap: Motion }

pub fn Stage.new(front_index: F64, curvature: Noisy, gap: Motion, index: F64) -> Stage {
  index_step = index - front_index
  index_noise = if index == front_index { 0.0 } else { tolerance * (index + front_index) }
  Stage {
    power: curvature.number * index_step,
    power_noise: curvature.number.abs() * index_noise + curvature.hidden_noise * index_step.abs(),
    gap: gap.scaled(1.0 / index),
  }
}

// What light meets on its way to a slide's target. An object at infinity has no stage.
pub data LightPath { is_from_infinity: Bool, stages: List<Stage> }

// `miss` is the height at which a ray from the object's center meets the target, so it's zero where
// the image is sharp. It's a polynomial in the slide's distance past `position`, and each of its
// terms may be off by that term of `noise`.
pub data Sample { position: F64, miss: Polynomial, noise: Polynomial }

// Whether a term may be nothing but rounding.
pub fn Sample.vanishes(self, degree: Degree) -> Bool {
  @miss.terms[degree].abs() <= @noise.terms[degree]
}

pub fn LightPath.sample(self, position: F64) -> Sample fails Fault {
  claim if succeeds { identical(result.position, position) }
  claim if fails fault { fault == unblamed_overflow }

  var height = zero, slope = one
  if @is_from_infinity { swap(edit height, edit slope) }

  var errors = List<(Polynomial, Polynomial)>()
  errors.reserve(@stages.size)
  for stage in @stages {
    slope = slope.plus(height, -stage.power)
    slope_error = height.sizes(stage.power_noise).plus(slope.sizes(F64.epsilon()))
    height = height.plus(slope.times(stage.gap.around(position)))
    height_error =
      slope.sizes().times(stage.gap.noise_around(position)).plus(height.sizes(F64.epsilon()))
    errors.push((slope_error, height_error))
  }

  // Going back from the target gives each error's effect on the miss. Errors that were carried
  // forward with the ray would seem to multiply at each lens, until a long table always focused.
  var height_effect = one, slope_effect = zero, noise = zero
  for at, stage in reverse @stages {
    (slope_error, height_error) = errors[at]
    noise = noise.plus(height_error.times(height_effect.sizes()))
    slope_effect = slope_effect.plus(height_effect.times(stage.gap.around(position)))
    noise = noise.plus(slope_error.times(slope_effect.sizes()))
    height_effect = height_effect.plus(slope_effect, -stage.power)
  }

  if not height.is_finite() or not noise.is_finite() { fail unblamed_overflow }
  Sample { position, miss: height, noise }
}

// Whether a sample is what this path gives at its position.
pub spec fn LightPath.gives(self, sample: Sample) -> Bool {
  not sample.position.is_nan()
    and @sample(sample.position) returns traced
    and identical(traced, sample)
}
