// The listed families that should have been on the film, but that no reading is near.
import ./bragg { Beam, Component }
import ./camera { Arc, Camera, hole_radius }
import ./miller { Hkl }
import ./pattern { Family }
import ./readings { Reading }
import ./rings { Tolerance }

const max_names = 10

pub data Unseen { count: Size, first_names: List<Hkl> }

// The families are from the widest spacing down, as they're listed.
pub fn Unseen.new(
  families: [Family],
  camera: Camera,
  beam: Beam,
  readings: [Reading],
  tolerance: Tolerance,
) -> Unseen {
  largest = readings.map(reading => reading.arc).max() else panic("there's at least one reading")
  var unseen = List<read Family>()
  for family in families {
    if hole_radius <= camera.arc(family.doublet.alpha1) <= largest { unseen.push(family) }
  }

  for component in Component.all {
    wavelength = beam.wavelength(component) else continue
    arcs = readings
      .filter(reading => reading.component == component)
      .map(reading => reading.arc)
      .sorted()
    unseen.retain(family => {
      ring = rings.arc_of(family, camera, wavelength) else return true
      not is_any_near(arcs, ring, tolerance)
    })
  }

  Unseen { count: unseen.size, first_names: first_names(unseen) }
}

fn is_any_near(sorted_arcs: [Arc], ring: Arc, tolerance: Tolerance) -> Bool {
  first = sorted_arcs.partition_point(arc => arc - ring < -tolerance)
  first < sorted_arcs.size and sorted_arcs[first] - ring <= tolerance
}

// A shared ring is put in order whole, since the cut may fall inside it.
fn first_names(families: [read Family]) -> List<Hkl> {
  var names = List<Hkl>()
  while names.size < min(max_names, families.size) {
    rest = families[names.size..]
    end = rest.find_where(family => not rings.share_ring(rest[0], family)) else rest.size
    names.append(rest[..end].map(family => family.leader).sorted_by(rings.place_in_ring))
  }

  names.truncate(max_names)
  names
}
