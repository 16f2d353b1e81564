// Searches a slide's travel for the first position that focuses.
//
// A polynomial only rises or only falls between the zeros of its derivative, so it has at most one
// zero of its own there. Working down from the miss's highest derivative therefore finds every
// zero, however close two are. Each position gets a ray of its own, since one polynomial for the
// whole travel would lose its digits far from where it was made.

import ./motion { LightPath, Sample }
import ./polynomial { Degree, Polynomial, max_degree }
import ./values { Fault, unblamed_overflow }

// Newton's method gets this many tries at a zero, before halving takes over.
const newton_steps = 20

// Halving brings any two floats together in this many steps.
const halving_steps = 2100

// At a focus, the miss's terms cancel to within this share of their sizes.
const cancellation = 0.01

// Zeros are searched for separately if some may be this many times as far away as others.
const far_apart = 1000.0

// The miss as it's seen from position 0, without the top terms that are only rounding.
data Outline { miss: Polynomial, degree: Degree, noise: F64 }

// Whether a sample stands for a zero of one of the miss's derivatives. Far away, the noise can
// outgrow the miss where it has no zero at all, so the outline has to agree that there's a focus.
fn Outline.is_zero(self, sample: Sample, derivative: Degree) -> Bool {
  if not sample.vanishes(derivative) { return false }
  if derivative > 0 { return true }

  size = @miss.sizes().at(sample.position.abs())
  @miss.at(sample.position).abs() <= @noise + cancellation * size
}

// The smallest position in `least..=most` that focuses, if any does. Fails if the rays overflow.
pub fn first_focus(path: LightPath, least: F64, most: F64) -> F64? fails Fault {
  proved require least <= most

  claim if succeeds and result is some(position) { least <= position <= most }
  claim if fails fault { fault == unblamed_overflow }

  // A near miss is never given. The ray meets the target within its noise, there or everywhere.
  claim if succeeds and result is some(position) {
    (path.sample(position) returns found and found.vanishes(0))
      or (path.sample(0.0) returns flat and every term in 0..=max_degree { flat.vanishes(term) })
  }

  // A term that's only rounding, as in parallel light, would give a false focus far away.
  origin = path.sample(0.0)
  degree = true_degree(origin) else return least
  if degree == 0 { return none }

  reach = reach_of_zeros(origin, degree)
  (low, high) = (max(least, 0.0 - reach), min(most, reach))
  if not (low <= high) { return none }

  outline = Outline { miss: origin.miss.up_to(degree), degree, noise: origin.noise.terms[0] }
  var start = path.sample(low)
  for stop in stops_within(reach, origin, degree) {
    invariant path.gives(start), least <= start.position <= most

    if not (low < stop < high) { continue }

    end = if stop == 0.0 { origin } else { path.sample(stop) }
    if focus_between(path, outline, start, end) is some(position) { return position }
    start = end
  }

  focus_between(path, outline, start, path.sample(high))
}

// This is none if every position focuses.
fn true_degree(sample: Sample) -> Degree? {
  for degree in reverse 0..max_degree + 1 {
    if not sample.vanishes(degree) { return degree }
  }

  none
}

// No zero is this far from the sample, by Fujiwara's bound.
fn reach_of_zeros(sample: Sample, degree: Degree) -> F64 {
  var reach = 0.0
  for lower in 0..degree {
    size = sample.miss.terms[lower].abs() + sample.noise.terms[lower]
    ratio = size / sample.miss.terms[degree].abs()
    reach = max(reach, 2.0 * ratio.pow(1.0 / F64(degree - lower)))
  }

  reach
}

// Where to split the search, in order. If the top terms are tiny, the lower ones have zeros of
// their own, much nearer in. A sample that's far away may be too noisy to tell which side of those
// it's on.
fn stops_within(reach: F64, origin: Sample, degree: Degree) -> List<F64> {
  var stops: List<F64> = [0.0]
  for lower in 1..degree {
    if origin.vanishes(lower) { continue }

    inner = reach_of_zeros(origin, lower)
    if inner * far_apart < reach { stops.extend([-inner, inner]) }
  }

  stops.sort_by(stop => stop)
  stops
}

fn focus_between(path: LightPath, outline: Outline, start: Sample, end: Sample) -> F64? {
  proved require path.gives(start), path.gives(end)

  claim if succeeds and result is some(position) {
    path.sample(position) returns found and found.vanishes(0) and spans([start, end], found)
  }

  claim if fails fault { fault == unblamed_overflow }

  var samples: List<Sample> = [start, end]
  for derivative in reverse 0..outline.degree {
    invariant every sample in samples { path.gives(sample) and spans([start, end], sample) }

    samples = with_zeros(path, outline, samples, derivative)
  }

  samples.first_where(sample => outline.is_zero(sample, 0))?.position
}

// Adds a sample at a derivative's zero, wherever it changes sign between two. A sample where it
// vanishes stands for the zero beside it, so that rounding can't lose or split one.
fn with_zeros(
  path: LightPath,
  outline: Outline,
  samples: [Sample],
  derivative: Degree,
) -> List<Sample> {
  proved require derivative < max_degree, every sample in samples { path.gives(sample) }

  claim if succeeds {
    every sample in result { path.gives(sample) and spans(samples, sample) }
  }

  claim if fails fault { fault == unblamed_overflow }

  var refined = List<Sample>()
  for sample in samples {
    if refined.last() is some(last)
        and not (outline.is_zero(last, derivative) or outline.is_zero(sample, derivative))
        and not have_same_sign(last, sample, derivative) {
      refined.push(zero_between(path, outline, last, sample, derivative))
    }

    refined.push(sample)
  }

  refined
}

fn have_same_sign(a: Sample, b: Sample, derivative: Degree) -> Bool {
  (a.miss.terms[derivative] < 0.0) == (b.miss.terms[derivative] < 0.0)
}

fn zero_between(
  path: LightPath,
  outline: Outline,
  first: Sample,
  last: Sample,
  derivative: Degree,
) -> Sample {
  proved require derivative < max_degree, path.gives(first)

  claim if succeeds { path.gives(result) }
  claim if succeeds {
    identical(result, first) or first.position < result.position < last.position
  }

  claim if fails fault { fault == unblamed_overflow }

  var low = first.position, high = last.position, latest = first
  for step in 0..newton_steps + halving_steps {
    invariant identical(low, first.position) or first.position < low
    invariant identical(high, last.position) or high < last.position

    slope = F64(derivative + 1) * latest.miss.terms[derivative + 1]
    guess = latest.position - latest.miss.terms[derivative] / slope
    is_useful = step < newton_steps and low < guess < high
    is_settled = outline.is_zero(latest, derivative)
    position = if is_useful { guess } else { low / 2.0 + high / 2.0 }
    if (is_settled and not is_useful) or not (low < position < high) { break }

    latest = path.sample(position)
    if have_same_sign(first, latest, derivative) { low = position } else { high = position }

    // One step from inside the tolerance gets the last digits.
    if is_settled and outline.is_zero(latest, derivative) { break }
  }

  latest
}

spec fn spans(samples: [Sample], inner: Sample) -> Bool {
  any sample in samples { sample.position <= inner.position }
    and any sample in samples { inner.position <= sample.position }
}
