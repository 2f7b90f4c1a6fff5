// How quickly a backing rig has to correct each hitch, so that they don't swing against each other.
//
// Near a straight line the hitches are a linear system, and how a disturbance grows or dies away is
// given by its characteristic polynomial. This picks a good one, and solves for the rates that give
// it, which is known as pole placement.
import ./rigs { Trailer }

// The coefficients, beginning with the constant term.
type Polynomial = List<F64>

// Returns each hitch's rate, per meter, for which the last trailer answers the steering in about
// `lag` meters. Returns none for a freak rig whose hitches can't be steered apart, as when one is
// just as far ahead of its axle as a later trailer's wheelbase.
pub fn rates(trailers: [Trailer], lag: F64) -> List<F64>? {
  // With the hitches ahead held to the polynomial A, holding the next one at a rate r gives
  //   P(s) = (s - 1/wheelbase) A(s) + (r + 1/wheelbase) A(0) Z(s),
  // where Z is the effect of the offsets ahead. So from the back, each P gives its A and its r.
  effects = offset_effects(trailers)
  var whole = bessel(trailers.size, lag), found = List.filled(trailers.size, 0.0)
  for index, trailer in reverse trailers {
    root = 1.0 / trailer.body.wheelbase
    (quotient, remainder) = divide(whole, root)
    (effect_quotient, effect_remainder) = divide(effects[index], root)
    var ahead = quotient
    for power, term in effect_quotient { ahead[power] -= term * remainder / effect_remainder }
    found[index] = whole[0] / ahead[0]
    whole = ahead
  }

  if found.all(rate => rate.is_finite()) { found } else { none }
}

// A Bessel polynomial settles with almost no overshoot, and so with little steering.
fn bessel(degree: Int, lag: F64) -> Polynomial {
  var terms: Polynomial = [1.0]
  for power in 0..degree {
    ratio = F64(2 * (degree - power)) / (F64(2 * degree - power) * F64(power + 1))
    terms.push(terms[power] * ratio * lag)
  }

  terms
}

// Returns, for each trailer, the product of (1 - offset s) over the hitches ahead of its own.
fn offset_effects(trailers: [Trailer]) -> List<Polynomial> {
  var effects: List<Polynomial> = [[1.0]]
  for index, trailer in trailers {
    var next = effects[index] + [0.0]
    for power, term in effects[index] { next[power + 1] -= trailer.hitch_offset * term }
    effects.push(next)
  }

  effects
}

// Returns the quotient and the remainder of a division by (s - root).
fn divide(terms: Polynomial, root: F64) -> (Polynomial, F64) {
  var quotient = List.filled(terms.size - 1, 0.0), carried = 0.0
  for power, term in reverse terms {
    carried = carried * root + term
    if power > 0 { quotient[power - 1] = carried }
  }

  (quotient, carried)
}
