// Beams, a camera and cells, for the tests of several modules.
import ./bragg { Beam }
import ./camera { Camera }
import ./cell { Angle, Cell, Length }
import ./centring { Centring }
import ./pattern { Experiment, Family }
import ./textbook { Setup }

pub const copper = Beam { alpha1: 1.540562, alpha2: 1.54439 }
pub const unfiltered_copper = Beam { ..copper, beta: 1.392218 }

// A degree of θ is a millimetre of its film, or very nearly.
pub const small_camera = Camera { radius: 28.65 }

pub fn right_angled(lengths: [Length; 3]) -> Cell {
  Cell(lengths, [90.0, 90.0, 90.0]) catch _ { panic("right angles make a cell") }
}

pub fn cube(edge: Length) -> Cell { right_angled([edge, edge, edge]) }

// The cell's list, in copper radiation.
pub fn families_of(cell: Cell, centring: Centring = :primitive) -> List<Family> {
  Experiment(cell, centring, copper).families()
}

// The same cell, for the textbook's formulas.
pub fn setup_of(cell: Cell, centring: Centring = :primitive, radius: F64 = 28.65) -> Setup {
  [a, b, c] = cell.lengths
  [alpha, beta, gamma] = cell.angles
  Setup { lengths: [a, b, c], angles: [alpha, beta, gamma], centring: centring.letter, radius }
}

pub table Shape | lengths: [Length; 3] | angles: [Angle; 3] {
  cubic         | [4.1, 4.1, 4.1]      | [90.0, 90.0, 90.0]
  hexagonal     | [3.2, 3.2, 5.3]      | [90.0, 90.0, 120.0]
  tetragonal    | [4.6, 4.6, 2.9]      | [90.0, 90.0, 90.0]
  rhombohedral  | [4.7, 4.7, 4.7]      | [57.2, 57.2, 57.2]
  orthorhombic  | [2.9, 5.8, 4.9]      | [90.0, 90.0, 90.0]
  monoclinic    | [5.1, 3.3, 4.3]      | [90.0, 129.2, 90.0]
  triclinic     | [3.1, 4.2, 5.3]      | [77.0, 98.5, 107.3]
}

pub fn Shape.cell(self) -> Cell {
  Cell(@lengths, @angles) catch _ { panic("samples are real cells") }
}
