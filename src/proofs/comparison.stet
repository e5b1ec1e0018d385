// What it means for a row to be right about the allowed families, and about P's.
part of comparison

import ../candidates { Probe }

spec fn Row.is_right_about(self, allowed: Probe, tolerance: Tolerance) -> Bool {
  (@verdict is :indexed) == allowed.has_near(tolerance)
    and if @nearest is some(nearest) {
      allowed.has_none_nearer(nearest.miss)
        and (@verdict is :forbidden or allowed.is_named_by(nearest))
    } else {
      allowed.has_no_rings()
    }
}

spec fn Row.is_right_about_p(self, primitive: Probe, tolerance: Tolerance) -> Bool {
  (@verdict is :forbidden) == (@verdict is not :indexed and primitive.has_near(tolerance))
    and if @verdict is :forbidden {
      @nearest is some(nearest)
        and primitive.has_none_nearer(nearest.miss)
        and primitive.is_named_by(nearest)
    }
}
