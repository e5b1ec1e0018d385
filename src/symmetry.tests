import ./samples { Shape }

fn order(shape: Shape, centring: Centring) -> Int {
  Symmetry(shape.cell(), centring).operations.size
}

// The orders of the Laue groups. A centring can take away some of the cell's symmetry.
test order {
  :cubic, :primitive        => 48
  :cubic, :body             => 48
  :cubic, :all_faces        => 48
  :cubic, :c_face           => 16
  :hexagonal, :primitive    => 24
  :hexagonal, :rhombohedral => 12
  :tetragonal, :body        => 16
  :tetragonal, :a_face      => 8
  :rhombohedral, :primitive => 12
  :orthorhombic, :all_faces => 8
  :monoclinic, :c_face      => 4
  :triclinic, :primitive    => 2
}

fn primitive_order(lengths: [Length; 3], angles: [cell.Angle; 3]) -> Int {
  Symmetry(Cell(lengths, angles), :primitive).operations.size
}

// Any axis may be the special one, and a cell that's only nearly symmetric has no such symmetry.
test primitive_order {
  [2.9, 4.6, 4.6], [90.0, 90.0, 90.0]          => 16
  [4.6, 2.9, 4.6], [90.0, 90.0, 90.0]          => 16
  [5.1, 3.3, 4.3], [99.0, 90.0, 90.0]          => 4
  [5.1, 3.3, 4.3], [90.0, 90.0, 99.0]          => 4
  [4.7, 4.7, 4.7], [75.0, 105.0, 105.0]        => 12
  [5.3, 3.2, 3.2], [120.0, 90.0, 90.0]         => 24
  [3.2, 5.3, 3.2], [90.0, 60.0, 90.0]          => 24
  [3.2, 3.2, 5.3], [90.0, 120.0, 90.0]         => 4
  [5.4309, 5.4309, 5.4310], [90.0, 90.0, 90.0] => 16
  [4.1, 4.1, 4.1], [90.0, 90.0, 90.0001]       => 8
  [3.2, 3.2001, 5.3], [90.0, 90.0, 120.0]      => 4
  [3.2, 3.2, 5.3], [90.0, 90.0, 120.0001]      => 8
}

fn name(shape: Shape, triple: Hkl) -> Text { "{Symmetry(shape.cell(), :primitive).leader(triple)}" }

test name {
  :cubic, hkl(-1, 3, -2)      => "3 2 1"
  :tetragonal, hkl(0, -1, -3) => "1 0 3"
  :hexagonal, hkl(2, -1, 0)   => "1 1 0"
  :hexagonal, hkl(-3, 1, -1)  => "2 1 1"
  :monoclinic, hkl(-1, -1, 1) => "1 1 -1"
  :triclinic, hkl(-1, 0, 0)   => "1 0 0"
}

test "equivalent triples have the same spacing, leader and centring rule" (indices: [i8; 3]) {
  triple = hkl(indices[0], indices[1], indices[2])
  if triple == hkl(0, 0, 0) { return }
  for shape in Shape.all {
    cell = shape.cell()
    spacing = cell.spacing(triple)
    for centring in Centring.all {
      symmetry = Symmetry(cell, centring)
      leader = symmetry.leader(triple)
      for operation in symmetry.operations {
        image = apply(operation, triple)
        expect cell.spacing(image).is_near(spacing, spacing * 1e-12)
        expect symmetry.leader(image) == leader
        expect centring.allows(image) == centring.allows(triple)
      }
    }
  }
}
