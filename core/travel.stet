// Searches a slide's travel for the first position that focuses, which is a zero of the ray's miss.
//
// The miss is a polynomial in the slide's position. Its terms at position 0, without the top ones
// that are only rounding, are its outline. That tells how far away the zeros can be, and the part
// of the travel within their reach is cut into stretches that keep near zeros apart from far ones.
// The stretches are searched in order.
//
// Within a stretch, a polynomial only rises or only falls between the zeros of its derivative, so
// it has at most one zero of its own there. Working down from the highest derivative therefore
// finds every zero, however close two are. Each position gets a ray of its own, since the outline
// loses its digits far from 0.

import ./motion { LightPath, Sample }
import ./polynomial { Degree, Polynomial, max_degree }
import ./values { Fault, unblamed_overflow }

// Newton's method gets this many tries at a zero, before halving takes over.
const newton_steps = 20

// Halving brings any two floats together in this many steps.
const halving_steps = 2100

// At a focus, the miss's terms cancel to within this share of their sizes.
const cancellation = 0.01

// Zeros get stretches of their own if others may be this many times as far away.
const far_apart = 1000.0

// `origin` is the path's sample at position 0, and `outline` has its miss's terms up to `degree`.
data Search { path: read LightPath, origin: read Sample, degree: Degree, outline: Polynomial }

// The smallest position in `least..=most` that focuses, if any does. Fails if the rays overflow.
pub fn first_focus(path: LightPath, least: F64, most: F64) -> F64? fails Fault {
  proved require least <= most

  claim if succeeds and result is some(position) { least <= position <= most }
  claim if fails fault { fault == unblamed_overflow }

  // A near miss is never given. The ray meets the target within its noise, there or everywhere.
  claim if succeeds and result is some(position) {
    (path.sample(position) returns found and found.vanishes(0))
      or (path.sample(0.0) returns flat and every term in 0..=max_degree { flat.vanishes(term) })
  }

  // If the miss doesn't change as the slide moves, every position focuses or none does.
  origin = path.sample(0.0)
  degree = true_degree(origin) else return least
  if degree == 0 { return none }

  Search { path, origin, degree, outline: origin.miss.up_to(degree) }.focus_within(least, most)
}

// The miss's degree without the top terms that are only rounding, or none if they all are. Such a
// term, as in parallel light, would give a false focus far away.
fn true_degree(sample: Sample) -> Degree? {
  for degree in reverse 0..max_degree + 1 {
    if not sample.vanishes(degree) { return degree }
  }

  none
}

fn Search.focus_within(self, least: F64, most: F64) -> F64? {
  proved require least <= most, @has_origin()

  claim if succeeds and result is some(position) {
    least <= position <= most and @path.sample(position) returns found and found.vanishes(0)
  }

  claim if fails fault { fault == unblamed_overflow }

  bounds = @stretch_bounds(least, most)
  var start = @sample(try bounds.first())
  for bound in bounds[1..] {
    end = @sample(bound)
    if @focus_between(start, end) is some(position) { return position }
    start = end
  }

  none
}

// Where the stretches start and end, in order. There are none if the travel is out of the zeros'
// reach.
fn Search.stretch_bounds(self, least: F64, most: F64) -> List<F64> {
  proved require least <= most

  claim every bound in result { least <= bound <= most }

  reach = reach_of_zeros(@origin, @degree)
  (low, high) = (max(least, negated(reach)), min(most, reach))
  if not (low <= high) { return [] }

  // If the top terms are tiny, the lower ones have zeros of their own, much nearer in. A sample
  // that's far away may be too noisy to tell which side of those it's on.
  var bounds: List<F64> = [0.0]
  for lower in 1..@degree {
    if @origin.vanishes(lower) { continue }

    inner = reach_of_zeros(@origin, lower)
    if inner * far_apart < reach { bounds.extend([negated(inner), inner]) }
  }

  bounds.retain(bound => low < bound < high)
  bounds.sort_by(bound => bound)
  bounds.insert(0, low)
  bounds.push(high)
  bounds
}

// No zero is this far from the sample, by Fujiwara's bound.
fn reach_of_zeros(sample: Sample, degree: Degree) -> F64 {
  var reach = 0.0
  for lower in 0..degree {
    size = sample.miss.terms[lower].abs() + sample.noise.terms[lower]
    ratio = size / sample.miss.terms[degree].abs()
    reach = max(reach, 2.0 * ratio.pow(1.0 / F64(degree - lower)))
  }

  reach
}

// A bound may be the answer. Subtracting keeps a reach of 0 from showing a slide at -0.
fn negated(reach: F64) -> F64 { 0.0 - reach }

// This saves tracing position 0 again, which is usually a bound.
fn Search.sample(self, position: F64) -> Sample {
  proved require @has_origin(), not position.is_nan()

  claim if succeeds { @path.gives(result) and result.position == position }
  claim if fails fault { fault == unblamed_overflow }

  if position.bits() == 0 { @origin } else { @path.sample(position) }
}

// The first focus in one stretch, including its ends.
fn Search.focus_between(self, start: Sample, end: Sample) -> F64? {
  proved require @path.gives(start), @path.gives(end)

  claim if succeeds and result is some(position) {
    @path.sample(position) returns found and found.vanishes(0) and spans([start, end], found)
  }

  claim if fails fault { fault == unblamed_overflow }

  var samples: List<Sample> = [start, end]
  for derivative in reverse 0..@degree {
    invariant every sample in samples { @path.gives(sample) and spans([start, end], sample) }

    samples = @with_zeros(samples, derivative)
  }

  samples.first_where(sample => @is_zero(sample, 0))?.position
}

// Adds a sample at a derivative's zero, wherever it changes sign between two. A sample where it
// vanishes stands for the zero beside it, so that rounding can't lose or split one.
fn Search.with_zeros(self, samples: [Sample], derivative: Degree) -> List<Sample> {
  proved require derivative < max_degree, every sample in samples { @path.gives(sample) }

  claim if succeeds {
    every sample in result { @path.gives(sample) and spans(samples, sample) }
  }

  claim if fails fault { fault == unblamed_overflow }

  var refined = List<Sample>()
  for sample in samples {
    if refined.last() is some(last)
        and not (@is_zero(last, derivative) or @is_zero(sample, derivative))
        and not have_same_sign(last, sample, derivative) {
      refined.push(@zero_between(last, sample, derivative))
    }

    refined.push(sample)
  }

  refined
}

// Whether a sample stands for a zero of one of the miss's derivatives. Far away, the noise can
// outgrow the miss where it has no zero at all, so the outline has to agree that there's a focus.
fn Search.is_zero(self, sample: Sample, derivative: Degree) -> Bool {
  if not sample.vanishes(derivative) { return false }
  if derivative > 0 { return true }

  size = @outline.sizes().at(sample.position.abs())
  @outline.at(sample.position).abs() <= @origin.noise.terms[0] + cancellation * size
}

fn have_same_sign(a: Sample, b: Sample, derivative: Degree) -> Bool {
  (a.miss.terms[derivative] < 0.0) == (b.miss.terms[derivative] < 0.0)
}

fn Search.zero_between(self, first: Sample, last: Sample, derivative: Degree) -> Sample {
  proved require derivative < max_degree, @path.gives(first)

  claim if succeeds { @path.gives(result) }
  claim if succeeds {
    identical(result, first) or first.position < result.position < last.position
  }

  claim if fails fault { fault == unblamed_overflow }

  var low = first.position, high = last.position, latest = first
  for step in 0..newton_steps + halving_steps {
    invariant identical(low, first.position) or first.position < low
    invariant identical(high, last.position) or high < last.position

    slope = F64(derivative + 1) * latest.miss.terms[derivative + 1]
    guess = latest.position - latest.miss.terms[derivative] / slope
    is_useful = step < newton_steps and low < guess < high
    is_settled = @is_zero(latest, derivative)
    position = if is_useful { guess } else { low / 2.0 + high / 2.0 }
    if (is_settled and not is_useful) or not (low < position < high) { break }

    latest = @path.sample(position)
    if have_same_sign(first, latest, derivative) { low = position } else { high = position }

    // One step from inside the tolerance gets the last digits.
    if is_settled and @is_zero(latest, derivative) { break }
  }

  latest
}

spec fn Search.has_origin(self) -> Bool { @path.gives(@origin) and @origin.position == 0.0 }

spec fn spans(samples: [Sample], inner: Sample) -> Bool {
  any sample in samples { sample.position <= inner.position }
    and any sample in samples { inner.position <= sample.position }
}
