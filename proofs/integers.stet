// General facts about products of whole numbers.

part of integers

// A weight times a value is between the weight times the ends of the value's range.
pub proof fn product_is_between(weight: Int, low: Int, value: Int, high: Int) {
  require low <= value <= high
  claim if weight < 0 {
    weight * high <= weight * value <= weight * low
  } else {
    weight * low <= weight * value <= weight * high
  }
}

pub proof fn product_is_bounded(factor: Int, value: Int, most: Int) {
  require -most <= value <= most
  claim -(factor.abs() * most) <= factor * value <= factor.abs() * most
}

pub proof fn sizes_multiply(a: Int, a_most: Int, b: Int, b_most: Int) {
  require -a_most <= a <= a_most, -b_most <= b <= b_most
  claim -(a_most * b_most) <= a * b <= a_most * b_most
}

pub proof fn sign_is_kept(value: Int, factor: Int) {
  require factor > 0
  claim min(value * factor, 0) == min(value, 0) * factor
    and max(value * factor, 0) == max(value, 0) * factor
  claim (value * factor).abs() == value.abs() * factor
}

pub proof fn factor_cancels(value: Int, bound: Int, factor: Int) {
  require factor > 0, -((bound + 1) * factor) < value * factor < (bound + 1) * factor
  claim -bound <= value <= bound
}
