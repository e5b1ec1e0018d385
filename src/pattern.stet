// The powder pattern: every family of reflections that gives a ring.
import arrays
import ./bragg { Beam, Doublet }
import ./cell { Cell }
import ./centring { Centring, scatters_in_phase }
import ./miller { Hkl, hkl }
import ./symmetry { Symmetry }

// Every reflection is held in memory. This allows a cubic cell of 100 Å in copper radiation.
pub const max_triples = 20_000_000

pub type Family {
  pub readonly leader: Hkl,
  pub readonly members: List<Hkl>,
  pub readonly spacing: F64,
  pub readonly doublet: Doublet,
}
  claim @members.all_distinct(triple => triple)

pub fn Family.multiplicity(self) -> Int {
  // The members are all different, so this is the number of distinct triples.
  claim result == @members.size

  @members.size
}

type Bound = Int where 0 <= it <= max_triples

// A crystal in a beam. No reflection with an index beyond its bound can give a ring.
pub type Experiment {
  pub readonly cell: Cell,
  pub readonly centring: Centring,
  pub readonly beam: Beam,
  symmetry: Symmetry,
  bounds: [Bound; 3],
}

// There would be more than `max_triples` to search.
pub data TooManyReflections {}

pub fn Experiment.new(cell: Cell, centring: Centring, beam: Beam) -> Experiment {
  // The planes hkl cut the edge a into h parts, so d <= a / |h|, and a ring needs d >= λ / 2. The
  // extra 1 covers rounding.
  [h, k, l] = arrays.map(cell.lengths, length => (2.0 * length / beam.alpha1).floor() + 1.0)
  if (2.0 * h + 1.0) * (2.0 * k + 1.0) * (2.0 * l + 1.0) > F64(max_triples) {
    fail TooManyReflections {}
  }

  bounds = [to_bound(h), to_bound(k), to_bound(l)]
  Experiment { cell, centring, beam, symmetry: Symmetry(cell, centring), bounds }
}

fn to_bound(index: F64) -> Bound {
  index.to_int(0, max_triples) else panic("no side is longer than the whole search")
}

// The families from the widest spacing to the narrowest, which is from low angles to high.
pub fn Experiment.families(self) -> List<Family> {
  var families = List<Family>()
  for leader, members in @reflections().group_by(triple => @symmetry.leader(triple)) {
    spacing = @cell.spacing(leader)
    doublet = @beam.doublet(spacing) else panic("only reflections with a ring were kept")
    families.push(Family { leader, members, spacing, doublet })
  }

  families.sort_by(family => -family.spacing)
  families
}

// Counts down, so that each family's list starts with its positive indices.
fn Experiment.reflections(self) -> List<Hkl> {
  [max_h, max_k, max_l] = @bounds
  var found = List<Hkl>()
  for h in reverse -max_h..max_h + 1 {
    for k in reverse -max_k..max_k + 1 {
      for l in reverse -max_l..max_l + 1 {
        triple = hkl(h, k, l)
        if @centring.allows(triple) and @has_ring(triple) { found.push(triple) }
      }
    }
  }

  found
}

// This goes by the leader's spacing, so that rounding can't keep just a part of a family.
fn Experiment.has_ring(self, triple: Hkl) -> Bool {
  triple != hkl(0, 0, 0) and bragg.diffracts(@beam.alpha1, @cell.spacing(@symmetry.leader(triple)))
}
