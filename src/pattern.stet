// The powder pattern: every family of reflections that gives a ring.
part proofs/pattern

import ./bragg { Beam, Doublet }
import ./cell { Cell }
import ./centring { Centring, scatters_in_phase }
import ./miller { Hkl, hkl }
import ./symmetry { Symmetry }

// Every reflection is held in memory. This allows a cubic cell of 100 Å in copper radiation.
const max_triples = 20_000_000

pub type Family {
  pub readonly leader: Hkl,
  pub readonly members: List<Hkl>,
  pub readonly spacing: F64,
  pub readonly doublet: Doublet,
}
  claim not @members.is_empty() and @members.all_distinct(triple => triple)

pub fn Family.multiplicity(self) -> Int {
  // It's the number of distinct triples in the family.
  claim result == Set.of(@members).size

  @members.size
}

type Bound = Int where 0 <= it <= max_triples

// A crystal in a beam. No reflection with an index beyond its bound can give a ring.
pub type Experiment {
  pub readonly cell: Cell,
  pub readonly centring: Centring,
  pub readonly beam: Beam,
  symmetry: Symmetry,
  bounds: [Bound; 3],
}
  claim @symmetry.is_of(@cell)
  claim reaches(@bounds[0], @cell.lengths[0], @beam)
    and reaches(@bounds[1], @cell.lengths[1], @beam)
    and reaches(@bounds[2], @cell.lengths[2], @beam)

// There would be more than `max_triples` to search.
pub data TooManyReflections {}

pub TooManyReflections is Shown {
  fn text(self) -> Text { "that's over {max_triples.with_commas()} triples to search" }
}

pub fn Experiment.new(cell: Cell, centring: Centring, beam: Beam) -> Experiment {
  claim if succeeds {
    identical(result.cell, cell) and result.centring == centring and identical(result.beam, beam)
  }

  [a, b, c] = cell.lengths
  (h, k, l) = (index_limit(a, beam), index_limit(b, beam), index_limit(c, beam))
  if (2.0 * h + 1.0) * (2.0 * k + 1.0) * (2.0 * l + 1.0) > F64(max_triples) {
    fail TooManyReflections {}
  }

  bounds = [to_bound(h), to_bound(k), to_bound(l)]

  // The reason is the same along each axis.
  proof limit_reaches(bounds[0], a, beam)
  proof limit_reaches(bounds[1], b, beam)
  proof limit_reaches(bounds[2], c, beam)
  Experiment { cell, centring, beam, symmetry: Symmetry(cell, centring), bounds }
}

// The same cell and beam, with no reflection forbidden.
pub fn Experiment.as_primitive(self) -> Experiment {
  claim identical(result.cell, @cell)
    and identical(result.beam, @beam)
    and result.centring is :primitive

  Experiment { ..self, centring: :primitive, symmetry: Symmetry(@cell, :primitive) }
}

// The same crystal, in a beam of one wavelength.
pub fn Experiment.at_wavelength(self, wavelength: Length) -> Experiment {
  claim if succeeds {
    identical(result.cell, @cell)
      and result.centring == @centring
      and result.beam.alpha1 == wavelength
  }

  Experiment(@cell, @centring, Beam { alpha1: wavelength, alpha2: wavelength })
}

// The planes hkl cut the edge a into h parts, so d <= a / |h|, and a ring needs d >= λ / 2. The
// extra 1 covers rounding.
fn index_limit(edge: F64, beam: Beam) -> F64 { (2.0 * edge / beam.alpha1).floor() + 1.0 }

fn to_bound(index: F64) -> Bound {
  index.to_int(0, max_triples) else panic("no side is longer than the whole search")
}

// The families from the widest spacing to the narrowest, which is from low angles to high.
pub fn Experiment.families(self) -> List<Family> {
  // Nothing is listed that the centring forbids, and nothing else within reach is left out.
  claim every family in result {
    every triple in family.members { @should_list(triple) }
  }

  claim every triple: Hkl {
    if @should_list(triple) {
      any family in result { family.members.has(triple) }
    }
  }

  // The same by each triple's own spacing, with no word of the search's bounds or of leaders.
  claim every triple: Hkl {
    if @is_reflection(triple) and @sine(triple) <= 1.0 - @cell.slack() {
      any family in result { family.members.has(triple) }
    }
  }

  claim every family in result {
    every triple in family.members {
      @is_reflection(triple) and @sine(triple) <= 1.0 + @cell.slack()
    }
  }

  // No triple is in two families, since each is under its own leader.
  claim result.all_distinct(family => family.leader)
  claim every family in result {
    every triple in family.members { @symmetry.leader(triple) == family.leader }
  }

  // A family's spacing is that of every triple in it, by the textbook's equation.
  claim every family in result {
    every triple in family.members { @cell.has_spacing(triple, family.spacing, 2e-12) }
  }

  // Each family's rings are the ones that Bragg's law gives for its spacing.
  claim every family in result {
    identical(family.spacing, @cell.spacing(family.leader))
      and @beam.doublet(family.spacing) is some(doublet)
      and identical(family.doublet, doublet)
  }

  proof leaders_decide_rightly(self)
  groups = @groups()
  var families = List<Family>()
  for leader, members in groups {
    invariant families.all_distinct(family => family.leader)
    invariant every family in families {
      not _rest.has(family.leader) and groups.get(family.leader) == family.members
    }

    invariant every key, _ in groups {
      _rest.has(key) or any family in families { family.leader == key }
    }

    spacing = @cell.spacing(leader)
    doublet = @beam.doublet(spacing) else panic("only reflections with a ring were kept")
    families.push(Family { leader, members, spacing, doublet })
  }

  spec unsorted = families
  families.sort_by(family => -family.spacing)
  proof permutation_distinct(unsorted, families, family => family.leader)
  prove every family in families { groups.get(family.leader) == family.members }
  prove every key, _ in groups {
    any family in families { family.leader == key }
  }

  prove every _, members in groups {
    any family in families { family.members == members }
  }

  families
}

// The reflections, under their leaders.
fn Experiment.groups(self) -> Map<Hkl, List<Hkl>> {
  claim every _, members in result { not members.is_empty() }
  claim every _, members in result { members.all_distinct(triple => triple) }
  claim every leader, members in result {
    every triple in members { @should_list(triple) and @symmetry.leader(triple) == leader }
  }

  claim every leader, members in result {
    every triple in members { @cell.has_spacing(triple, @cell.spacing(leader), 2e-12) }
  }

  claim every triple: Hkl {
    if @should_list(triple) {
      any _, members in result { members.has(triple) }
    }
  }

  reflections = @reflections()
  prove every triple in reflections {
    @cell.has_spacing(triple, @cell.spacing(@symmetry.leader(triple)), 2e-12)
  } by {
    symmetry.shares_leaders_spacing(@symmetry, @cell, triple, @symmetry.leader(triple))
  }

  groups = reflections.group_by(triple => @symmetry.leader(triple))
  prove every triple in reflections {
    any _, members in groups { members.has(triple) }
  }

  groups
}

spec fn Experiment.is_reflection(self, triple: Hkl) -> Bool {
  scatters_in_phase(@centring, triple) and not triple.is_origin()
}

// sin θ for Kα1, by Bragg's law.
spec fn Experiment.sine(self, triple: Hkl) -> F64 { @beam.alpha1 / (2.0 * @cell.spacing(triple)) }

// Within the search's bounds, allowed by the centring, and with a sin θ of at most one for Kα1.
spec fn Experiment.should_list(self, triple: Hkl) -> Bool {
  triple.h.abs() <= @bounds[0]
    and triple.k.abs() <= @bounds[1]
    and triple.l.abs() <= @bounds[2]
    and @is_reflection(triple)
    and @sine(@symmetry.leader(triple)) <= 1.000_000_000_001
}

// Counts down, so that each family's list starts with its positive indices.
fn Experiment.reflections(self) -> List<Hkl> {
  claim every triple: Hkl { result.has(triple) == @should_list(triple) }
  claim result.all_distinct(triple => triple)

  [max_h, max_k, max_l] = @bounds
  var found = List<Hkl>()
  for h in reverse -max_h..max_h + 1 {
    for k in reverse -max_k..max_k + 1 {
      for l in reverse -max_l..max_l + 1 {
        invariant every other: Hkl {
          found.has(other)
            == (@should_list(other)
              and (other.h > h
                or (other.h == h and (other.k > k or (other.k == k and other.l >= l)))))
        }

        triple = hkl(h, k, l)
        if @centring.allows(triple) and @has_ring(triple) { found.push(triple) }
      }
    }
  }

  found
}

// This goes by the leader's spacing, so that rounding can't keep just a part of a family.
fn Experiment.has_ring(self, triple: Hkl) -> Bool {
  triple != hkl(0, 0, 0) and bragg.diffracts(@beam.alpha1, @cell.spacing(@symmetry.leader(triple)))
}
