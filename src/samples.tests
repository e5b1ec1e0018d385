// A beam, and a cell of each shape, for the tests of several modules.
import ./bragg { Beam }
import ./cell { Angle, Cell, Length }

pub const copper = Beam { alpha1: 1.540562, alpha2: 1.54439 }
pub const unfiltered_copper = Beam { ..copper, beta: 1.392218 }

pub table Shape | lengths: [Length; 3] | angles: [Angle; 3] {
  cubic         | [4.1, 4.1, 4.1]      | [90.0, 90.0, 90.0]
  hexagonal     | [3.2, 3.2, 5.3]      | [90.0, 90.0, 120.0]
  tetragonal    | [4.6, 4.6, 2.9]      | [90.0, 90.0, 90.0]
  rhombohedral  | [4.7, 4.7, 4.7]      | [57.2, 57.2, 57.2]
  orthorhombic  | [2.9, 5.8, 4.9]      | [90.0, 90.0, 90.0]
  monoclinic    | [5.1, 3.3, 4.3]      | [90.0, 129.2, 90.0]
  triclinic     | [3.1, 4.2, 5.3]      | [77.0, 98.5, 107.3]
}

pub fn Shape.cell(self) -> Cell {
  Cell(@lengths, @angles) catch _ { panic("samples are real cells") }
}
