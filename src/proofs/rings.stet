// What the searches' claims mean by a family's ring, and by near and nearest.
part of rings

// Whether these are the families' rings, all of them and no others.
pub spec fn Rings.are_of(self, families: [Family], camera: Camera, wavelength: Length) -> Bool {
  (every family in families {
    if has_ring(family, wavelength) {
      any ring in @sorted { identical(ring.arc, ring_arc(family, camera, wavelength)) }
    }
  })
    and every ring in @sorted {
      any family in families {
        has_ring(family, wavelength)
          and identical(ring.arc, ring_arc(family, camera, wavelength))
          and ring.family.leader == family.leader
          and identical(ring.family.spacing, family.spacing)
      }
    }
}

pub spec fn has_ring(family: Family, wavelength: Length) -> Bool {
  wavelength / (2.0 * family.spacing) <= 1.000_000_000_001
}

pub spec fn ring_arc(family: Family, camera: Camera, wavelength: Length) -> F64 {
  2.0 * bragg_angle(wavelength, family.spacing) * camera.radius
}

pub spec fn have_same_spacing(family: Family, other: Family) -> Bool {
  identical(family.spacing, other.spacing)
    or (family.spacing - other.spacing).abs() <= 1e-12 * family.spacing
}

pub spec fn Rings.has_near(self, arc: Arc, tolerance: Tolerance) -> Bool {
  any ring in @sorted { (arc - ring.arc).abs() <= tolerance }
}

pub spec fn Rings.has_none_nearer(self, arc: Arc, miss: F64) -> Bool {
  every ring in @sorted { miss.abs() <= (arc - ring.arc).abs() }
}

pub spec fn Rings.is_named_by(self, nearest: Nearest, arc: Arc) -> Bool {
  any ring in @sorted {
    nearest.miss == arc - ring.arc
      and nearest.names.has(ring.family.leader)
      and every name in nearest.names {
        any other in @sorted {
          other.family.leader == name and have_same_spacing(ring.family, other.family)
        }
      }
  }
}
