// What it means for a lookup to be right about the families, with no word of their sorted rings.
part of candidates

import ../rings { has_ring, have_same_spacing, ring_arc }

// A reading, the families that it's compared with, and all that decides where their rings are.
pub spec data Probe { arc: Arc, families: [Family], wavelength: Length, camera: Camera }

pub spec fn Candidates.probe(self, reading: Reading, camera: Camera) -> Probe? {
  wavelength = try @beam.wavelength(reading.component)
  Probe { arc: reading.arc, families: try @families_for(reading.component), wavelength, camera }
}

spec fn Candidates.families_for(self, component: Component) -> [Family]? {
  if component is :beta { try @at_beta } else { @listed }
}

pub spec fn Lookup.is_right_about(self, probe: Probe, tolerance: Tolerance) -> Bool {
  (@near_count > 0) == probe.has_near(tolerance)
    and if @nearest is some(nearest) {
      probe.has_none_nearer(nearest.miss) and probe.is_named_by(nearest)
    } else {
      probe.has_no_rings()
    }
}

spec fn Probe.miss(self, family: Family) -> F64 { @arc - ring_arc(family, @camera, @wavelength) }

pub spec fn Probe.has_no_rings(self) -> Bool {
  every family in @families { not has_ring(family, @wavelength) }
}

pub spec fn Probe.has_near(self, tolerance: Tolerance) -> Bool {
  any family in @families {
    has_ring(family, @wavelength) and @miss(family).abs() <= tolerance
  }
}

pub spec fn Probe.has_none_nearer(self, miss: F64) -> Bool {
  every family in @families {
    if has_ring(family, @wavelength) { miss.abs() <= @miss(family).abs() }
  }
}

// The miss is from a named family's ring, and each other name is of a family with that spacing.
pub spec fn Probe.is_named_by(self, nearest: Nearest) -> Bool {
  any family in @families {
    has_ring(family, @wavelength)
      and nearest.miss == @miss(family)
      and nearest.names.has(family.leader)
      and every name in nearest.names {
        any other in @families { other.leader == name and have_same_spacing(family, other) }
      }
  }
}
