// The lattice's symmetry, which decides the reflections that belong in one family.
//
// Families go by symmetry and not by comparing spacings, so rounding can't split or merge them.
part proofs/symmetry, proofs/axis_swaps, proofs/hexagonal

import ./cell { Cell, HexagonalSetting }
import ./centring { Centring }
import ./miller { Hkl, hkl }

// A matrix, by rows, that turns one triple into an equivalent one.
type Operation = [Hkl; 3]

pub type Symmetry { operations: List<Operation> }
  claim every operation in @operations {
    is_short(operation[0]) and is_short(operation[1]) and is_short(operation[2])
  }

pub fn Symmetry.new(cell: Cell, centring: Centring) -> Symmetry {
  claim result.is_of(cell)

  of_cell = cell.hexagonal_setting().map(hexagonal_operations) else axis_swaps(cell)
  Symmetry { operations: of_cell.filter(operation => keeps_centring(operation, centring)) }
}

// Whether each operation lays the cell's lattice on itself.
pub spec fn Symmetry.is_of(self, cell: Cell) -> Bool {
  every operation in @operations { keeps_cell(operation, cell) }
}

pub spec fn Symmetry.relates(self, triple: Hkl, other: Hkl) -> Bool {
  other == triple or any operation in @operations { is_image(other, operation, triple) }
}

// The triple that names the family: of those with the fewest negative indices, the one with the
// largest h, then k, then l.
pub fn Symmetry.leader(self, triple: Hkl) -> Hkl {
  // Beyond this, the sum of two indices might not be an Index.
  require triple.h.abs() <= 500_000_000,
    triple.k.abs() <= 500_000_000,
    triple.l.abs() <= 500_000_000

  claim never panics
  claim @relates(triple, result)

  var best = triple
  for operation in @operations {
    image = apply(operation, triple)
    if rank(image) > rank(best) { best = image }
  }

  best
}

// A triple's planes are as far apart as its leader's.
pub proof fn shares_leaders_spacing(symmetry: Symmetry, cell: Cell, triple: Hkl, leader: Hkl) {
  require symmetry.is_of(cell), not triple.is_origin(), symmetry.relates(triple, leader)
  claim cell.has_spacing(triple, cell.spacing(leader), 2e-12)

  if symmetry.operations.first_where(each => is_image(leader, each, triple)) is some(operation) {
    image_has_same_spacing(cell, operation, triple, leader, cell.spacing(leader))
  }
}

fn rank(triple: Hkl) -> (Int, Int, Int, Int) {
  Hkl { h, k, l } = triple
  ([h, k, l].count(index => index >= 0), h, k, l)
}

fn apply(operation: Operation, triple: Hkl) -> Hkl {
  hkl(dot(operation[0], triple), dot(operation[1], triple), dot(operation[2], triple))
}

fn dot(row: Hkl, triple: Hkl) -> Int { row.h * triple.h + row.k * triple.k + row.l * triple.l }

// The 24 operations of 6/mmm. In the usual setting they reorder h, k and i = -(h + k), and may
// negate those or l.
fn hexagonal_operations(setting: HexagonalSetting) -> List<Operation> {
  claim every operation in result { is_hexagonal(operation, setting) }

  var operations = List<Operation>()
  for sign in [1, -1] {
    rows = [(sign, 0), (0, sign), (-sign, -sign)]
    for (first, second, _) in orders {
      for l_sign in [1, -1] {
        operations.push(in_setting(setting, rows[first], rows[second], l_sign))
      }
    }
  }

  operations
}

// Takes an operation in the usual setting, by the h and k of its first two rows and the sign that
// it gives to l, and moves each row and column to its own axis.
fn in_setting(
  setting: HexagonalSetting,
  first: (Int, Int),
  second: (Int, Int),
  l_sign: Int,
) -> Operation {
  HexagonalSetting { a, b, c, b_sign } = setting
  var rows = [[0; 3]; 3]
  rows[a][a] = first.0
  rows[a][b] = first.1 * b_sign
  rows[b][a] = second.0 * b_sign
  rows[b][b] = second.1
  rows[c][c] = l_sign
  [to_row(rows[0]), to_row(rows[1]), to_row(rows[2])]
}

fn to_row(entries: [Int; 3]) -> Hkl { hkl(entries[0], entries[1], entries[2]) }

const orders = [(0, 1, 2), (0, 2, 1), (1, 0, 2), (1, 2, 0), (2, 0, 1), (2, 1, 0)]

// Of the 48 ways to reorder and reverse the axes, those that give the same lengths and angles.
fn axis_swaps(cell: Cell) -> List<Operation> {
  claim every operation in result { swaps_like_axes(operation, cell) }

  (lengths, cosines) = (cell.lengths, cell.cosines)
  var operations = List<Operation>()
  for (a, b, c) in orders {
    if [lengths[a], lengths[b], lengths[c]] != lengths { continue }
    for x in [1, -1] {
      for y in [1, -1] {
        for z in [1, -1] {
          // Each angle is between the other two axes, so reversing one of those negates its cosine.
          swapped = [F64(y * z) * cosines[a], F64(x * z) * cosines[b], F64(x * y) * cosines[c]]
          if swapped == cosines {
            proof swap_is_like_axes(cell, a, b, c, x, y, z)
            operations.push([axis(a, x), axis(b, y), axis(c, z)])
          }
        }
      }
    }
  }

  operations
}

fn axis(position: Int, sign: Int) -> Hkl {
  [hkl(sign, 0, 0), hkl(0, sign, 0), hkl(0, 0, sign)][position]
}

// Every centring's rule repeats after 6 in each index, so this tries every case.
fn keeps_centring(operation: Operation, centring: Centring) -> Bool {
  for h in 0..6 {
    for k in 0..6 {
      for l in 0..6 {
        triple = hkl(h, k, l)
        if centring.allows(apply(operation, triple)) != centring.allows(triple) { return false }
      }
    }
  }

  true
}
