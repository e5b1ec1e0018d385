// Why a sample that's exposed is near a ring.
part of exposure

proof fn line_is_a_ring(camera: Camera, families: [Family], lines: [Int], at: Int) {
  require 0 <= at < lines.size <= 4_000_000, has_line_near(lines, at)
  require every centre, total in lines {
    total == families.sum(family => intensity_at(camera, family, centre))
  }

  claim any family in families { has_ring_near(camera, family.doublet, F64(at) / 100.0, 0.46) }

  if range_list(0, lines.size).first_where(each => lines[each] != 0 and (each - at).abs() <= 45)
      is some(centre) {
    if families.first_where(each => intensity_at(camera, each, centre) != 0) is some(family) {
      within_reach(camera.arc(family.doublet.alpha1), centre, at)
      if family.doublet.alpha2 is some(theta) { within_reach(camera.arc(theta), centre, at) }
    }
  }
}

proof fn within_reach(arc: F64, centre: Int, at: Int) {
  require 0 <= centre <= 4_000_000, 0 <= at <= 4_000_000, (centre - at).abs() <= 45
  claim if falls_on(arc, centre) { (arc - F64(at) / 100.0).abs() <= 0.46 }

  if falls_on(arc, centre) { sample_is_near(arc, centre) }
}

proof fn sample_is_near(arc: F64, at: Int) {
  require 0 <= at <= 4_000_000, falls_on(arc, at)
  claim (arc - F64(at) / 100.0).abs() <= 0.006

  prove arc.abs() <= 1e5
}

proof fn sample_stands_for_arc(camera: Camera, families: [Family], arc: F64, at: Int) {
  require 0 <= at <= 4_000_000, falls_on(arc, at)
  require any family in families { has_ring_near(camera, family.doublet, F64(at) / 100.0, 0.46) }
  claim any family in families { has_ring_near(camera, family.doublet, arc, 0.5) }

  sample_is_near(arc, at)
  if families.first_where(each => has_ring_near(camera, each.doublet, F64(at) / 100.0, 0.46))
      is some(family) {
    still_near(camera.arc(family.doublet.alpha1), F64(at) / 100.0, arc)
    if family.doublet.alpha2 is some(theta) { still_near(camera.arc(theta), F64(at) / 100.0, arc) }
  }
}

proof fn still_near(ring: F64, sample: F64, arc: F64) {
  require 0.0 <= sample <= 1e5, (arc - sample).abs() <= 0.006
  claim if (ring - sample).abs() <= 0.46 { (ring - arc).abs() <= 0.5 }
}
