// The listed families that should have been on the film, but that no reading is near.
import ./bragg { Beam, Component }
import ./camera { Arc, Camera, hole_radius }
import ./miller { Hkl }
import ./pattern { Family }
import ./readings { Reading }
import ./rings { Ring, Tolerance, side_of }

const max_names = 10

pub data Unseen { count: Size, first_names: List<Hkl> }

// The families are from the widest spacing down, as they're listed.
pub fn Unseen.new(
  families: [Family],
  camera: Camera,
  beam: Beam,
  readings: [Reading],
  tolerance: Tolerance,
) -> Unseen {
  largest = readings.map(reading => reading.arc).max() else panic("there's at least one reading")
  var unseen = List<Ring>()
  for family in families {
    arc = camera.arc(family.doublet.alpha1)
    if hole_radius <= arc <= largest { unseen.push(Ring { arc, family }) }
  }

  for component in Component.all {
    wavelength = beam.wavelength(component) else continue
    arcs = readings
      .filter(reading => reading.component == component)
      .map(reading => reading.arc)
      .sorted()
    unseen.retain(listed => {
      ring = rings.arc_of(listed.family, camera, wavelength) else return true
      not is_any_near(arcs, ring, tolerance)
    })
  }

  Unseen { count: unseen.size, first_names: first_names(unseen) }
}

fn is_any_near(sorted_arcs: [Arc], ring: Arc, tolerance: Tolerance) -> Bool {
  first = sorted_arcs.partition_point(arc => side_of(arc, ring, tolerance) is :inside)
  first < sorted_arcs.size and side_of(sorted_arcs[first], ring, tolerance) is :near
}

// A shared ring is put in order whole, since the cut may fall inside it.
fn first_names(unseen: [Ring]) -> List<Hkl> {
  var names = List<Hkl>()
  while names.size < min(max_names, unseen.size) {
    names.append(rings.names_on_ring(unseen[names.size..], 0))
  }

  names.truncate(max_names)
  names
}
