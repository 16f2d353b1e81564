// Polynomials in one variable, of the low degree that a slide needs.

// A ray gains a degree from each gap that moves, which is the slide's and its three followers'.
pub const max_degree = 4

pub type Degree = Int where 0 <= it <= max_degree

// The coefficients, starting with the constant.
pub data Polynomial { terms: [F64; max_degree + 1] }

pub fn Polynomial.line(constant: F64, rate: F64 = 0.0) -> Polynomial {
  Polynomial { terms: [constant, rate, 0.0, 0.0, 0.0] }
}

pub const zero = Polynomial.line(0.0)
pub const one = Polynomial.line(1.0)

// Adds a multiple of another.
pub fn Polynomial.plus(self, other: Polynomial, scale: F64 = 1.0) -> Polynomial {
  var terms = @terms
  for degree in 0..=max_degree { terms[degree] += scale * other.terms[degree] }
  Polynomial { terms }
}

// The two degrees mustn't add up to more than `max_degree`.
pub fn Polynomial.times(self, other: Polynomial) -> Polynomial {
  var terms = [0.0; max_degree + 1]
  for degree in 0..=max_degree {
    for own in 0..=degree { terms[degree] += @terms[own] * other.terms[degree - own] }
  }

  Polynomial { terms }
}

// The size of each term, times a scale.
pub fn Polynomial.sizes(self, scale: F64 = 1.0) -> Polynomial {
  var terms = @terms
  for edit term in terms { term = scale * term.abs() }
  Polynomial { terms }
}

// Leaves out the terms above a degree.
pub fn Polynomial.up_to(self, degree: Degree) -> Polynomial {
  var terms = @terms
  for higher in degree + 1..=max_degree { terms[higher] = 0.0 }
  Polynomial { terms }
}

pub fn Polynomial.at(self, x: F64) -> F64 {
  var value = 0.0
  for term in reverse @terms { value = value * x + term }
  value
}

pub fn Polynomial.is_finite(self) -> Bool { @terms.all(term => term.is_finite()) }
