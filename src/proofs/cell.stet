// Why `Cell.spacing` solves the textbook's equation, rounding and all.
//
// The planes' normal is (x, y, z), and u, v and w are its parts along the three axes. All six are
// scaled by the spacing, so that they're at most one and their errors can simply be added up.
part of cell

import ./rounding

proof fn axes_fit(cosines: [Cosine; 3], b_y: F64, c_y: F64, c_z: F64) {
  require volume_squared(cosines) > 1e-9
  require identical(b_y, ((1.0 - cosines[2]) * (1.0 + cosines[2])).sqrt())
  require identical(c_y, (cosines[0] - cosines[1] * cosines[2]) / b_y)
  require identical(c_z, (1.0 - cosines[1] * cosines[1] - c_y * c_y).sqrt())
  claim are_axes(cosines, b_y, c_y, c_z)

  [a, b, g] = cosines
  c_leaves_the_plane(1.0 - b * b, a - b * g, (1.0 - g) * (1.0 + g))
  prove 1e-5 <= b_y <= 1.01
  prove 1e-5 <= c_z <= 1.01
  prove (g * g + b_y * b_y - 1.0).abs() <= 2e-15
  prove (b * b + c_y * c_y + c_z * c_z - 1.0).abs() <= 2e-15
  prove (g * b + b_y * c_y - a).abs() <= 2e-15
}

proof fn c_leaves_the_plane(sin2_beta: F64, overlap: F64, sin2_gamma: F64) {
  require 0.0 <= sin2_beta <= 1.0, overlap.abs() <= 2.0, 0.0 <= sin2_gamma <= 1.001
  require sin2_gamma * sin2_beta - overlap * overlap >= 9e-10

  spec c_y = overlap / sin2_gamma.sqrt()
  claim sin2_gamma >= 8e-10
  claim c_y.abs() <= 1.01
  claim sin2_beta - c_y * c_y >= 7e-10
}

proof fn per_angstrom_range(index: Index, edge: Length) {
  claim (F64(index) / edge).abs() <= 2e12
  claim if index == 0 { F64(index) / edge == 0.0 } else { (F64(index) / edge).abs() >= 5e-7 }
}

proof fn solves_equation(cell: Cell, x: F64, v: F64, w: F64, y: F64, z: F64, d: F64) {
  require x.abs() <= 2e12, v.abs() <= 2e12, w.abs() <= 2e12
  require x.abs() >= 5e-7 or (x == 0.0 and (v.abs() >= 5e-7 or (v == 0.0 and w.abs() >= 5e-7)))
  require identical(y, (v - x * cell.cosines[2]) / cell.sin_gamma)
  require identical(z, (w - x * cell.cosines[1] - y * cell.c_along_y) / cell.c_along_z)
  require identical(d, 1.0 / (x * x + y * y + z * z).sqrt())
  claim 1e-26 <= d <= 1e8
  claim (x * d).abs() <= 1.0 + 1e-12, (v * d).abs() <= 1.0 + 1e-12, (w * d).abs() <= 1.0 + 1e-12
  claim (textbook_sum(x * d, v * d, w * d, cell.cosines) - volume_squared(cell.cosines)).abs()
    <= 1e-12

  [_, c_x, b_x] = cell.cosines
  (b_y, c_y, c_z) = (cell.sin_gamma, cell.c_along_y, cell.c_along_z)
  rounding.quotient_range(v - x * b_x, b_y, 5e12)
  rounding.quotient_range(w - x * c_x - y * c_y, c_z, 2e18)
  prove y.abs() <= 1e18
  prove z.abs() <= 1e24
  prove if x == 0.0 and v != 0.0 { y.abs() >= 1e-7 }
  prove if x == 0.0 and v == 0.0 { z.abs() >= 1e-7 }
  normal_has_length_one(x, y, z, d)
  along_b(x, y, v, b_x, b_y, d)
  along_c(x, y, z, w, c_x, c_y, c_z, d)
  part_is_at_most_one(x * d, y * d, z * d, b_x, b_y, 0.0)
  part_is_at_most_one(x * d, y * d, z * d, c_x, c_y, c_z)
  sum_is_volume(x * d, y * d, z * d, v * d, w * d, cell.cosines, b_y, c_y, c_z)
}

spec fn has_length_one(x: F64, y: F64, z: F64) -> Bool {
  x.abs() <= 1.0 + 1e-12
    and y.abs() <= 1.01
    and z.abs() <= 1.01
    and (x * x + y * y + z * z - 1.0).abs() <= 4e-15
}

proof fn normal_has_length_one(x: F64, y: F64, z: F64, d: F64) {
  require x.abs() <= 2e12, y.abs() <= 1e18, z.abs() <= 1e24
  require x.abs() >= 1e-7 or y.abs() >= 1e-7 or z.abs() >= 1e-7
  require identical(d, 1.0 / (x * x + y * y + z * z).sqrt())
  claim 1e-26 <= d <= 1e8
  claim has_length_one(x * d, y * d, z * d)

  inverse_root(x * x + y * y + z * z)
  squares_add_up_to_one(x, y, z, d)
}

proof fn inverse_root(square: F64) {
  require 9e-15 <= square <= 2e48

  spec d = 1.0 / square.sqrt()
  claim 1e-26 <= d <= 1e8
  claim (square * d * d - 1.0).abs() <= 1e-15
}

proof fn squares_add_up_to_one(x: F64, y: F64, z: F64, d: F64) {
  require x.abs() <= 2e12, y.abs() <= 1e18, z.abs() <= 1e24, 1e-26 <= d <= 1e8
  require ((x * x + y * y + z * z) * d * d - 1.0).abs() <= 1e-15
  claim (x * d).abs() <= 2.0, (y * d).abs() <= 2.0, (z * d).abs() <= 2.0
  claim ((x * d) * (x * d) + (y * d) * (y * d) + (z * d) * (z * d) - 1.0).abs() <= 4e-15
}

proof fn along_b(x: F64, y: F64, v: F64, b_x: Cosine, b_y: F64, d: F64) {
  require x.abs() <= 2e12, v.abs() <= 2e12, 1e-5 <= b_y <= 1.01, 1e-26 <= d <= 1e8
  require identical(y, (v - x * b_x) / b_y), (x * d).abs() <= 1.01, (y * d).abs() <= 1.01
  claim (v * d - (x * d * b_x + y * d * b_y)).abs() <= 1e-14

  rounding.scaled_quotient(v - x * b_x, b_y, d)
  rounding.scaled_product(x, b_x, d)
  rounding.scaled_difference(v, x * b_x, d)
  rounding.sum_is_near(v * d, x * b_x * d, (v - x * b_x) * d, x * d * b_x, y * d * b_y)
}

proof fn along_c(x: F64, y: F64, z: F64, w: F64, c_x: Cosine, c_y: F64, c_z: F64, d: F64) {
  require x.abs() <= 2e12, y.abs() <= 1e18, w.abs() <= 2e12
  require c_y.abs() <= 1.01, 1e-5 <= c_z <= 1.01, 1e-26 <= d <= 1e8
  require identical(z, (w - x * c_x - y * c_y) / c_z)
  require (x * d).abs() <= 1.01, (y * d).abs() <= 1.01, (z * d).abs() <= 1.01
  claim (w * d - (x * d * c_x + y * d * c_y + z * d * c_z)).abs() <= 1e-14

  rounding.scaled_quotient(w - x * c_x - y * c_y, c_z, d)
  rounding.scaled_product(y, c_y, d)
  rounding.scaled_difference(w - x * c_x, y * c_y, d)
  rounding.scaled_product(x, c_x, d)
  rounding.scaled_difference(w, x * c_x, d)
  rounding.sum_of_three_is_near(
    w * d,
    (w - x * c_x) * d,
    x * c_x * d,
    y * c_y * d,
    (w - x * c_x - y * c_y) * d,
    x * d * c_x,
    y * d * c_y,
    z * d * c_z,
  )
}

// The Cauchy-Schwarz inequality, for the normal and an axis (p, q, r).
proof fn part_is_at_most_one(x: F64, y: F64, z: F64, p: F64, q: F64, r: F64) {
  require has_length_one(x, y, z), p.abs() <= 1.01, q.abs() <= 1.01, r.abs() <= 1.01
  require p * p + q * q + r * r <= 1.0 + 1e-14
  claim (x * p + y * q + z * r).abs() <= 1.0 + 5e-13

  // Each product is at most the mean of its factors' squares, and those means add up to one.
  rounding.product_is_at_most_mean_square(x, p)
  rounding.product_is_at_most_mean_square(y, q)
  rounding.product_is_at_most_mean_square(z, r)
}

// With the square in u completed, the textbook's sum is V²x² + V²(y² + z²), and V is b_y c_z.
proof fn sum_is_volume(
  x: F64,
  y: F64,
  z: F64,
  v: F64,
  w: F64,
  cosines: [Cosine; 3],
  b_y: F64,
  c_y: F64,
  c_z: F64,
) {
  require has_length_one(x, y, z),
    are_axes(cosines, b_y, c_y, c_z),
    v.abs() <= 1.01,
    w.abs() <= 1.01
  require (v - (x * cosines[2] + y * b_y)).abs() <= 1e-14
  require (w - (x * cosines[1] + y * c_y + z * c_z)).abs() <= 1e-14
  claim (textbook_sum(x, v, w, cosines) - volume_squared(cosines)).abs() <= 1e-12

  [a, b, g] = cosines
  square = (b_y * c_z) * (b_y * c_z)
  complete_the_square(x, v, w, cosines)
  volume_is_height_times_base(cosines, b_y, c_y, c_z)
  rest_is_near(
    y * b_y,
    y * c_y + z * c_z,
    c_y * c_y + c_z * c_z,
    b_y * c_y,
    b_y * b_y,
    v - x * g,
    w - x * b,
    1.0 - b * b,
    a - b * g,
    1.0 - g * g,
  )
  rest_in_axes(y, z, b_y, c_y, c_z)
  add_up(x, y, z, square, volume_squared(cosines))
}

spec fn rest_of_sum(v: F64, w: F64, vv: F64, vw: F64, ww: F64) -> F64 {
  vv * v * v - 2.0 * (vw * v * w) + w * ww * w
}

proof fn complete_the_square(u: F64, v: F64, w: F64, cosines: [Cosine; 3]) {
  require u.abs() <= 1.01, v.abs() <= 1.01, w.abs() <= 1.01

  spec (a, b, g) = (cosines[0], cosines[1], cosines[2])
  claim (
    textbook_sum(u, v, w, cosines)
      - volume_squared(cosines) * u * u
      - rest_of_sum(v - u * g, w - u * b, 1.0 - b * b, a - b * g, 1.0 - g * g)
  ).abs() <= 1e-13
}

proof fn volume_is_height_times_base(cosines: [Cosine; 3], b_y: F64, c_y: F64, c_z: F64) {
  require are_axes(cosines, b_y, c_y, c_z)
  claim (volume_squared(cosines) - (b_y * c_z) * (b_y * c_z)).abs() <= 6e-14

  [a, b, g] = cosines
  rounding.product_is_near(1.0 - g * g, 1.0 - b * b, b_y * b_y, c_y * c_y + c_z * c_z, 4e-15)
  rounding.product_is_near(a - b * g, a - b * g, b_y * c_y, b_y * c_y, 4e-15)
  prove (
    volume_squared(cosines) - ((1.0 - g * g) * (1.0 - b * b) - (a - b * g) * (a - b * g))
  ).abs() <= 1e-14
  prove (
    (b_y * b_y) * (c_y * c_y + c_z * c_z) - (b_y * c_y) * (b_y * c_y) - (b_y * c_z) * (b_y * c_z)
  ).abs() <= 5e-15
}

proof fn rest_is_near(
  v: F64,
  w: F64,
  vv: F64,
  vw: F64,
  ww: F64,
  near_v: F64,
  near_w: F64,
  near_vv: F64,
  near_vw: F64,
  near_ww: F64,
) {
  require v.abs() <= 1.1, w.abs() <= 2.1, vv.abs() <= 2.1, vw.abs() <= 1.1, ww.abs() <= 1.1
  require (v - near_v).abs() <= 1.3e-14, (w - near_w).abs() <= 1.3e-14
  require (vv - near_vv).abs() <= 4e-15,
    (vw - near_vw).abs() <= 4e-15,
    (ww - near_ww).abs() <= 4e-15
  claim (
    rest_of_sum(v, w, vv, vw, ww) - rest_of_sum(near_v, near_w, near_vv, near_vw, near_ww)
  ).abs() <= 6e-13

  rounding.product_of_three_is_near(vv, v, v, near_vv, near_v, near_v, 1.3e-14)
  rounding.product_of_three_is_near(vw, v, w, near_vw, near_v, near_w, 1.3e-14)
  rounding.product_of_three_is_near(w, ww, w, near_w, near_ww, near_w, 1.3e-14)
}

proof fn rest_in_axes(y: F64, z: F64, b_y: F64, c_y: F64, c_z: F64) {
  require y.abs() <= 1.01, z.abs() <= 1.01, b_y.abs() <= 1.01, c_y.abs() <= 1.01, c_z.abs() <= 1.01
  claim (
    rest_of_sum(y * b_y, y * c_y + z * c_z, c_y * c_y + c_z * c_z, b_y * c_y, b_y * b_y)
      - (b_y * c_z) * (b_y * c_z) * (y * y + z * z)
  ).abs() <= 5e-14
}

proof fn add_up(x: F64, y: F64, z: F64, square: F64, volume: F64) {
  require has_length_one(x, y, z), square.abs() <= 1.1, (volume - square).abs() <= 6e-14
  claim (volume * x * x + square * (y * y + z * z) - volume).abs() <= 2e-13
}

pub proof fn sum_is_near(
  u: F64,
  v: F64,
  w: F64,
  near_u: F64,
  near_v: F64,
  near_w: F64,
  cosines: [Cosine; 3],
) {
  require u.abs() <= 1.01, v.abs() <= 1.01, w.abs() <= 1.01
  require (u - near_u).abs() <= 2e-15, (v - near_v).abs() <= 2e-15, (w - near_w).abs() <= 2e-15
  claim (textbook_sum(u, v, w, cosines) - textbook_sum(near_u, near_v, near_w, cosines)).abs()
    <= 4e-13

  [a, b, g] = cosines
  terms_are_near(
    [1.0 - a * a, 1.0 - b * b, 1.0 - g * g, a * b - g, b * g - a, a * g - b],
    u,
    v,
    w,
    near_u,
    near_v,
    near_w,
  )
}

spec fn terms(s: [F64; 6], u: F64, v: F64, w: F64) -> F64 {
  s[0] * u * u + s[1] * v * v + s[2] * w * w + 2.0 * (s[3] * u * v + s[4] * v * w + s[5] * u * w)
}

proof fn terms_are_near(
  s: [F64; 6],
  u: F64,
  v: F64,
  w: F64,
  near_u: F64,
  near_v: F64,
  near_w: F64,
) {
  require s[0].abs() <= 2.1, s[1].abs() <= 2.1, s[2].abs() <= 2.1
  require s[3].abs() <= 2.1, s[4].abs() <= 2.1, s[5].abs() <= 2.1
  require u.abs() <= 1.01, v.abs() <= 1.01, w.abs() <= 1.01
  require (u - near_u).abs() <= 2e-15, (v - near_v).abs() <= 2e-15, (w - near_w).abs() <= 2e-15
  claim (terms(s, u, v, w) - terms(s, near_u, near_v, near_w)).abs() <= 4e-13
}

proof fn volume_is_at_most_one(cosines: [Cosine; 3]) {
  claim volume_squared(cosines) <= 1.001

  [a, b, g] = cosines
  prove (a - b * g) * (a - b * g) >= 0.0
  prove (1.0 - g * g) * (1.0 - b * b) <= 1.0001
}

// Scaling d by r scales the sum by r², and both sums are the volume's square.
proof fn smaller_solution_is_near(cell: Cell, triple: Hkl, d: F64, other: F64) {
  require cell.has_spacing(triple, d, 2e-12), cell.has_spacing(triple, other, 2e-12), d < other
  require volume_squared(cell.cosines) <= 1.001
  claim (1.0 - d / other) * volume_squared(cell.cosines) <= 5e-12

  [a, b, c] = cell.lengths
  (u, v, w) = (share(triple.h, a, other), share(triple.k, b, other), share(triple.l, c, other))
  (p, q, s) = (share(triple.h, a, d), share(triple.k, b, d), share(triple.l, c, d))
  ratio = d / other
  per_angstrom_range(triple.h, a)
  per_angstrom_range(triple.k, b)
  per_angstrom_range(triple.l, c)
  rounding.rescaled(F64(triple.h) / a, d, other)
  rounding.rescaled(F64(triple.k) / b, d, other)
  rounding.rescaled(F64(triple.l) / c, d, other)
  sum_is_near(p, q, s, u * ratio, v * ratio, w * ratio, cell.cosines)
  sum_scales(u, v, w, ratio, cell.cosines)
  scale_is_near_one(
    ratio,
    volume_squared(cell.cosines),
    textbook_sum(u, v, w, cell.cosines),
    textbook_sum(p, q, s, cell.cosines),
    textbook_sum(u * ratio, v * ratio, w * ratio, cell.cosines),
  )
}

proof fn sum_scales(u: F64, v: F64, w: F64, ratio: F64, cosines: [Cosine; 3]) {
  require u.abs() <= 1.01, v.abs() <= 1.01, w.abs() <= 1.01, 0.0 <= ratio <= 1.001
  claim (
    textbook_sum(u * ratio, v * ratio, w * ratio, cosines)
      - ratio * ratio * textbook_sum(u, v, w, cosines)
  ).abs() <= 1e-13
}

proof fn scale_is_near_one(ratio: F64, volume: F64, sum: F64, smaller_sum: F64, scaled_sum: F64) {
  require 0.0 <= ratio <= 1.001, 1e-9 <= volume <= 1.001
  require (sum - volume).abs() <= 2e-12, (smaller_sum - volume).abs() <= 2e-12
  require (smaller_sum - scaled_sum).abs() <= 4e-13,
    (scaled_sum - ratio * ratio * sum).abs() <= 1e-13
  claim (1.0 - ratio) * volume <= 5e-12
}

proof fn ratio_is_near_one(d: F64, other: F64, volume: F64) {
  require 1e-26 <= d <= 1e8, 1e-26 <= other <= 1e8, 1e-9 <= volume <= 1.001
  require d >= other or (1.0 - d / other) * volume <= 5e-12
  claim 9e-12 <= 1e-11 / volume <= 0.011
  claim other * (1.0 - 0.6 * (1e-11 / volume)) <= d
}
