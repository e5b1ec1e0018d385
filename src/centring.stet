// Lattice centrings, and the reflections that each one forbids.
import ./cell { Cell }
import ./miller { Hkl }

// R is the obverse setting on hexagonal axes.
pub table Centring | letter: Str {
  primitive        | "P"
  a_face           | "A"
  b_face           | "B"
  c_face           | "C"
  body             | "I"
  all_faces        | "F"
  rhombohedral     | "R"
}

pub Centring is Shown {
  fn text(self) -> Text { @letter }
}

pub Centring is FromText {
  misfit = "has to be one of P, A, B, C, I, F and R"

  fn read(text: Str) -> Centring? {
    Centring.all.first_where(centring => centring.letter.equals_no_case_ascii(text))
  }
}

pub fn Centring.is_defined_on(self, cell: Cell) -> Bool {
  self is not :rhombohedral or cell.has_hexagonal_axes()
}

pub fn Centring.allows(self, triple: Hkl) -> Bool {
  // The specification's two examples.
  claim if self is :body { result == ((triple.h + triple.k + triple.l) % 2 == 0) }
  claim if self is :all_faces {
    result == (triple.h.floor_mod(2) == triple.k.floor_mod(2) == triple.l.floor_mod(2))
  }

  // No reflection is lost that the crystal would give, and none is invented.
  claim result == scatters_in_phase(self, triple)

  Hkl { h, k, l } = triple
  match self {
    :primitive => true
    :a_face => is_even(k + l)
    :b_face => is_even(h + l)
    :c_face => is_even(h + k)
    :body => is_even(h + k + l)
    :all_faces => is_even(h + k) and is_even(k + l)
    :rhombohedral => (-h + k + l) % 3 == 0
  }
}

fn is_even(n: Int) -> Bool { n % 2 == 0 }

// The physics behind the rules: a reflection survives when each extra lattice point in the cell
// scatters in phase with the corner. The points' positions are in sixths of the cell's edges.
pub spec fn scatters_in_phase(centring: Centring, triple: Hkl) -> Bool {
  match centring {
    :primitive => true
    :a_face => is_in_phase(triple, 0, 3, 3)
    :b_face => is_in_phase(triple, 3, 0, 3)
    :c_face => is_in_phase(triple, 3, 3, 0)
    :body => is_in_phase(triple, 3, 3, 3)
    :all_faces =>
      is_in_phase(triple, 0, 3, 3) and is_in_phase(triple, 3, 0, 3) and is_in_phase(triple, 3, 3, 0)
    :rhombohedral => is_in_phase(triple, 4, 2, 2) and is_in_phase(triple, 2, 4, 4)
  }
}

spec fn is_in_phase(triple: Hkl, x: Int, y: Int, z: Int) -> Bool {
  (triple.h * x + triple.k * y + triple.l * z) % 6 == 0
}
