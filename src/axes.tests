// One lattice has the same families, whichever way its axes are named and pointed.
import ./cell { Cell, ImpossibleAngles, Length }
import ./centring { Centring }
import ./miller { Hkl, hkl }
import ./samples { families_of }

// The angles are in millionths of a degree, so that 180° less one is exactly what she would type.
data Axes { lengths: [Length; 3], angles: [Int; 3] }

// Repeating these gives all 48 ways to name and point the axes.
type Change = swap_a_and_b | cycle | reverse_a

fn Change.of_axes(self, axes: Axes) -> Axes {
  [a, b, c] = axes.lengths
  [alpha, beta, gamma] = axes.angles
  match self {
    :swap_a_and_b => Axes { lengths: [b, a, c], angles: [beta, alpha, gamma] }
    :cycle => Axes { lengths: [b, c, a], angles: [beta, gamma, alpha] }
    :reverse_a => Axes {
      lengths: [a, b, c],
      angles: [alpha, 180_000_000 - beta, 180_000_000 - gamma],
    }
  }
}

fn Change.of_triple(self, triple: Hkl) -> Hkl {
  Hkl { h, k, l } = triple
  match self {
    :swap_a_and_b => hkl(k, h, l)
    :cycle => hkl(k, l, h)
    :reverse_a => hkl(-h, k, l)
  }
}

fn families(axes: Axes, centring: Centring) -> List<List<Hkl>> {
  [alpha, beta, gamma] = axes.angles
  cell = Cell(axes.lengths, [F64(alpha) / 1e6, F64(beta) / 1e6, F64(gamma) / 1e6])
  families_of(cell, centring).map(family => family.members)
}

fn in_order(groups: [List<Hkl>]) -> List<List<Text>> {
  groups.map(group => group.map(triple => "{triple}").sorted()).sorted()
}

fn expect_same_families(axes: Axes, centring: Centring) {
  given = families(axes, centring) catch ImpossibleAngles {} { return }
  for change in Change.all {
    expect in_order(families(change.of_axes(axes), centring))
      == in_order(given.map(group => group.map(triple => change.of_triple(triple))))
  }
}

fn corner() -> Int { each(60, 75, 90, 105, 120) * 1_000_000 }

test "naming or pointing the axes another way changes no family" {
  lengths: [Length; 3] = each([2.9, 2.9, 2.9], [2.9, 2.9, 1.9], [2.9, 1.9, 2.9], [1.9, 2.9, 2.9])
  axes = Axes { lengths, angles: [corner(), corner(), corner()] }

  // These are the centrings that treat all three axes alike.
  for centring in [Centring.primitive, :body, :all_faces] { expect_same_families(axes, centring) }
}

type Whole = Int where 1 <= it <= 179
type Millionths = Int where 0 <= it <= 999_999

test "renaming the axes changes no family when the angles have decimals" (
  whole: [Whole; 2],
  decimals: [Millionths; 2],
) {
  equal = whole[0] * 1_000_000 + decimals[0]
  for gamma in [equal, whole[1] * 1_000_000 + decimals[1], 90_000_000] {
    expect_same_families(Axes { lengths: [2.9; 3], angles: [equal, equal, gamma] }, :primitive)
  }
}
