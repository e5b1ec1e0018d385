// What it means for a row to be right about the families, and why their sorted rings make it so.
part of comparison

import ../camera { Arc }
import ../cell { Length }
import ../rings { has_ring, have_same_spacing, ring_arc }

// A reading, with all that decides where a family's ring is for it.
spec data Probe { arc: Arc, wavelength: Length, camera: Camera }

spec fn Row.probe(self, camera: Camera, beam: Beam) -> Probe {
  Probe { arc: @reading.arc, wavelength: beam.wavelength(@reading.component), camera }
}

// The families that a reading is compared with.
spec fn candidates(component: Component, listed: [Family], at_beta: [Family]) -> [Family] {
  if component is :beta { at_beta } else { listed }
}

spec fn Row.is_right_about(
  self,
  allowed: [Family],
  camera: Camera,
  beam: Beam,
  tolerance: Tolerance,
) -> Bool {
  probe = @probe(camera, beam)
  (@verdict is :indexed) == probe.has_near(allowed, tolerance)
    and if @nearest is some(nearest) {
      probe.has_none_nearer(allowed, nearest.miss)
        and (@verdict is :forbidden or probe.is_named_by(allowed, nearest))
    } else {
      every family in allowed { not has_ring(family, probe.wavelength) }
    }
}

spec fn Row.is_right_about_p(
  self,
  primitive: [Family],
  camera: Camera,
  beam: Beam,
  tolerance: Tolerance,
) -> Bool {
  probe = @probe(camera, beam)
  (@verdict is :forbidden) == (@verdict is not :indexed and probe.has_near(primitive, tolerance))
    and if @verdict is :forbidden {
      @nearest is some(nearest)
        and probe.has_none_nearer(primitive, nearest.miss)
        and probe.is_named_by(primitive, nearest)
    }
}

spec fn Probe.miss(self, family: Family) -> F64 { @arc - ring_arc(family, @camera, @wavelength) }

spec fn Probe.has_near(self, families: [Family], tolerance: Tolerance) -> Bool {
  any family in families {
    has_ring(family, @wavelength) and @miss(family).abs() <= tolerance
  }
}

spec fn Probe.has_none_nearer(self, families: [Family], miss: F64) -> Bool {
  every family in families {
    if has_ring(family, @wavelength) { miss.abs() <= @miss(family).abs() }
  }
}

// The miss is from a named family's ring, and each other name is of a family with that spacing.
spec fn Probe.is_named_by(self, families: [Family], nearest: Nearest) -> Bool {
  any family in families {
    has_ring(family, @wavelength)
      and nearest.miss == @miss(family)
      and nearest.names.has(family.leader)
      and every name in nearest.names {
        any other in families { other.leader == name and have_same_spacing(family, other) }
      }
  }
}

// The same rules, in terms of the sorted rings.
spec fn Row.follows(self, allowed: Rings, primitive: Rings, tolerance: Tolerance) -> Bool {
  arc = @reading.arc
  (@verdict is :indexed) == allowed.has_near(arc, tolerance)
    and (@verdict is :forbidden)
      == (@verdict is not :indexed and primitive.has_near(arc, tolerance))
    and if @nearest is some(nearest) {
      allowed.has_none_nearer(arc, nearest.miss)
        and if @verdict is :forbidden {
          primitive.has_none_nearer(arc, nearest.miss) and primitive.is_named_by(nearest, arc)
        } else {
          allowed.is_named_by(nearest, arc)
        }
    } else {
      @verdict is :unexplained and allowed.sorted.is_empty()
    }
}

spec fn RingSets.are_of(
  self,
  families: [Family],
  at_beta: [Family],
  camera: Camera,
  beam: Beam,
) -> Bool {
  every component: Component {
    if beam.has(component) {
      @of(component)
        .are_of(candidates(component, families, at_beta), camera, beam.wavelength(component))
    }
  }
}

proof fn rows_are_right(
  rows: [Row],
  allowed: RingSets,
  primitive: RingSets,
  families: [Family],
  at_beta: [Family],
  primitive_families: [Family],
  primitive_at_beta: [Family],
  camera: Camera,
  beam: Beam,
  tolerance: Tolerance,
) {
  require allowed.are_of(families, at_beta, camera, beam)
  require primitive.are_of(primitive_families, primitive_at_beta, camera, beam)
  require every row in rows { beam.has(row.reading.component) }
  require every row in rows {
    row.follows(allowed.of(row.reading.component), primitive.of(row.reading.component), tolerance)
  }

  claim every row in rows {
    row.is_right_about(
      candidates(row.reading.component, families, at_beta),
      camera,
      beam,
      tolerance,
    )
      and row.is_right_about_p(
        candidates(row.reading.component, primitive_families, primitive_at_beta),
        camera,
        beam,
        tolerance,
      )
  } by {
    rings_stand_for_families(
      allowed.of(row.reading.component),
      candidates(row.reading.component, families, at_beta),
      row.probe(camera, beam),
      row.nearest,
      tolerance,
    )
    rings_stand_for_families(
      primitive.of(row.reading.component),
      candidates(row.reading.component, primitive_families, primitive_at_beta),
      row.probe(camera, beam),
      row.nearest,
      tolerance,
    )
  }
}

proof fn rings_stand_for_families(
  sorted: Rings,
  families: [Family],
  probe: Probe,
  named: Nearest?,
  tolerance: Tolerance,
) {
  require sorted.are_of(families, probe.camera, probe.wavelength)
  claim sorted.has_near(probe.arc, tolerance) == probe.has_near(families, tolerance)
  claim if named is some(nearest) and sorted.has_none_nearer(probe.arc, nearest.miss) {
    probe.has_none_nearer(families, nearest.miss)
  }

  claim if named is some(nearest) and sorted.is_named_by(nearest, probe.arc) {
    probe.is_named_by(families, nearest)
  }
}
