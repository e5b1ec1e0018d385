// How far rounding can move a product or a quotient. The prover needs these one at a time, and with
// each sign taken separately.

pub proof fn product_is_near(a: F64, b: F64, near_a: F64, near_b: F64, error: F64) {
  require a.abs() <= 2.1, b.abs() <= 2.1, 0.0 <= error <= 1e-9
  require (a - near_a).abs() <= error, (b - near_b).abs() <= error
  claim (a * b - near_a * near_b).abs() <= 4.3 * error + 2e-15
}

pub proof fn product_of_three_is_near(
  a: F64,
  b: F64,
  c: F64,
  near_a: F64,
  near_b: F64,
  near_c: F64,
  error: F64,
) {
  require a.abs() <= 2.1, b.abs() <= 1.1, c.abs() <= 2.1, 0.0 <= error <= 1e-9
  require (a - near_a).abs() <= error, (b - near_b).abs() <= error, (c - near_c).abs() <= error
  claim (a * b * c - near_a * near_b * near_c).abs() <= 10.0 * error + 1e-14

  last_factor(a * b, c, near_a * near_b, near_c, error)
}

proof fn last_factor(a: F64, b: F64, near_a: F64, near_b: F64, error: F64) {
  require a.abs() <= 2.4, b.abs() <= 2.1, 0.0 <= error <= 1e-9
  require (a - near_a).abs() <= 3.3 * error + 1e-15, (b - near_b).abs() <= error
  claim (a * b - near_a * near_b).abs() <= 10.0 * error + 1e-14
}

pub proof fn sum_is_near(sum: F64, a: F64, b: F64, near_a: F64, near_b: F64) {
  require a.abs() <= 1.1, b.abs() <= 1.1, (sum - b - a).abs() <= 2e-15
  require (a - near_a).abs() <= 1e-15, (b - near_b).abs() <= 1e-15
  claim (sum - (near_a + near_b)).abs() <= 1e-14
}

pub proof fn sum_of_three_is_near(
  sum: F64,
  rest: F64,
  a: F64,
  b: F64,
  c: F64,
  near_a: F64,
  near_b: F64,
  near_c: F64,
) {
  require a.abs() <= 1.1, b.abs() <= 1.1, c.abs() <= 1.1
  require (sum - rest - a).abs() <= 2e-15, (rest - c - b).abs() <= 2e-15
  require (a - near_a).abs() <= 1e-15, (b - near_b).abs() <= 1e-15, (c - near_c).abs() <= 1e-15
  claim (sum - (near_a + near_b + near_c)).abs() <= 1e-14
}

pub proof fn quotient_range(a: F64, b: F64, limit: F64) {
  require a.abs() <= limit, 1.0 <= limit <= 1e20, 1e-5 <= b <= 1.01
  claim (a / b).abs() <= 1.1e5 * limit
}

// In the rest, `scale` brings a number of any size down to about one.
pub proof fn scaled_quotient(a: F64, b: F64, scale: F64) {
  require a.abs() <= 1e20, 1e-5 <= b <= 1.01, 1e-26 <= scale <= 1e8, (a / b * scale).abs() <= 1.01
  claim (a * scale - a / b * scale * b).abs() <= 1e-15 by { cases a >= 0.0 }
  claim (a * scale).abs() <= 1.1
}

pub proof fn scaled_product(a: F64, b: F64, scale: F64) {
  require a.abs() <= 1e19, b.abs() <= 1.01, 1e-26 <= scale <= 1e8, (a * scale).abs() <= 1.01
  claim (a * b * scale - a * scale * b).abs() <= 1e-15 by { cases a >= 0.0 }

  claim (a * b * scale).abs() <= 1.1
}

pub proof fn scaled_difference(a: F64, b: F64, scale: F64) {
  require a.abs() <= 1e20, b.abs() <= 1e20, 1e-26 <= scale <= 1e8
  require (b * scale).abs() <= 1.1, ((a - b) * scale).abs() <= 2.3
  claim (a * scale - (a - b) * scale - b * scale).abs() <= 2e-15 by {
    cases a >= 0.0
    cases b >= 0.0
    cases a - b >= 0.0
  }
}

pub proof fn scaled_sum(a: F64, b: F64, sum: F64, divisor: F64, scale: F64) {
  require a.abs() <= 2e9,
    b.abs() <= 2e9,
    sum == a + b,
    0.001 <= divisor <= 1e6,
    1e-26 <= scale <= 1e8
  require (a / divisor * scale).abs() <= 1.01, (b / divisor * scale).abs() <= 1.01
  claim (sum / divisor * scale - (a / divisor * scale + b / divisor * scale)).abs() <= 4e-15 by {
    cases a >= 0.0
    cases b >= 0.0
    cases a + b >= 0.0
  }
}

pub proof fn rescaled(a: F64, scale: F64, larger: F64) {
  require a.abs() <= 2e12, 1e-26 <= scale <= larger <= 1e8, (a * larger).abs() <= 1.01
  claim 0.0 <= scale / larger <= 1.001
  claim (a * scale - a * larger * (scale / larger)).abs() <= 2e-15 by { cases a >= 0.0 }
}

pub proof fn product_is_at_most_mean_square(a: F64, b: F64) {
  require a.abs() <= 1.01, b.abs() <= 1.01
  claim 2.0 * (a * b).abs() <= a * a + b * b + 1e-13
}
