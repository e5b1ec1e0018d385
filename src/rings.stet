// The rings at one wavelength, in order along the film, and which of them are near a measured arc.
part proofs/rings

import ./bragg { bragg_angle }
import ./camera { Arc, Camera }
import ./cell { Length }
import ./miller { Hkl }
import ./pattern { Family }

pub type Tolerance = F64 where 0.001 <= it <= 10.0, "has to be from 0.001 to 10 mm"

// Spacings that agree to this part share a ring.
const same_spacing = 1e-12

pub data Ring { arc: Arc, family: read Family }

// A cell can have millions, so they're sorted by arc and searched by halving.
pub type Rings { pub readonly sorted: List<Ring> }
  claim every i in 0..@sorted.size {
    every j in i..@sorted.size { @sorted[i].arc <= @sorted[j].arc }
  }

pub fn Rings.new(families: [Family], camera: Camera, wavelength: Length) -> Rings {
  claim result.are_of(families, camera, wavelength)

  var sorted = List<Ring>()
  for family in families {
    if arc_of(family, camera, wavelength) is some(arc) { sorted.push(Ring { arc, family }) }
  }

  sorted.sort_by(ring => ring.arc)
  Rings { sorted }
}

// Returns none if the family has no ring at this wavelength.
pub fn arc_of(family: Family, camera: Camera, wavelength: Length) -> Arc? {
  claim (result is not none) == has_ring(family, wavelength)
  claim if result is some(arc) { identical(arc, ring_arc(family, camera, wavelength)) }

  camera.arc(try bragg.angle(wavelength, family.spacing))
}

// Where a measured arc is, as seen from a ring.
pub type Side = inside | near | outside

// An arc is near a ring that it misses by at most the tolerance, either way.
pub fn side_of(arc: Arc, ring: Arc, tolerance: Tolerance) -> Side {
  miss = arc - ring
  if miss < -tolerance { :inside } else if miss > tolerance { :outside } else { :near }
}

pub fn Rings.near(self, arc: Arc, tolerance: Tolerance) -> [Ring] {
  claim result.is_empty() == not @has_near(arc, tolerance)

  first = @sorted.partition_point(ring => side_of(arc, ring.arc, tolerance) is :outside)
  end = @sorted.partition_point(ring => side_of(arc, ring.arc, tolerance) is not :inside)
  @sorted[first..end]
}

// An arc less its nearest ring's, and the name of every family that shares that ring.
pub data Nearest { miss: F64, names: List<Hkl> }

// Returns none if there are no rings at all.
pub fn Rings.nearest(self, arc: Arc) -> Nearest? {
  claim (result is none) == @sorted.is_empty()
  claim if result is some(nearest) {
    @has_none_nearer(arc, nearest.miss) and @is_named_by(nearest, arc)
  }

  at = try @find_nearest(arc)
  Nearest { miss: arc - @sorted[at].arc, names: names_on_ring(@sorted, at) }
}

// Of two that are equally near, this finds the inner one, whose spacing is wider.
fn Rings.find_nearest(self, arc: Arc) -> Size? {
  claim (result is none) == @sorted.is_empty()
  claim if result is some(at) {
    at < @sorted.size and @has_none_nearer(arc, arc - @sorted[at].arc)
  }

  if @sorted.is_empty() { return none }
  outer = @sorted.partition_point(ring => ring.arc < arc)
  if outer == 0 { return outer }
  inner = outer - 1
  if outer == @sorted.size { return inner }
  if (arc - @sorted[inner].arc).abs() <= (arc - @sorted[outer].arc).abs() { inner } else { outer }
}

// Names every family that shares the ring at a position, by the largest h, then k, then l. The
// rings are in order along the film, so those are its neighbours.
pub fn names_on_ring(sorted: [Ring], at: Size) -> List<Hkl> {
  family = sorted[at].family
  var first = at, end = at + 1
  while first > 0 and share_ring(family, sorted[first - 1].family) { first -= 1 }
  while end < sorted.size and share_ring(family, sorted[end].family) { end += 1 }

  names = sorted[first..end].map(ring => ring.family.leader)
  names.sorted_by(name => (-name.h, -name.k, -name.l))
}

fn share_ring(family: Family, other: Family) -> Bool {
  (family.spacing - other.spacing).abs() <= same_spacing * family.spacing
}
