// The geometry of a Debye-Scherrer camera, in millimetres.
//
// The film is in the Straumanis mounting: it goes once around the sample, with the beam's exit hole
// a quarter of the way along and its entry hole three quarters. A point on it is x from the left
// end and y from the centre line.
import math { pi, tau }

pub type Radius = F64 where 1.0 <= it <= 10_000.0, "has to be from 1 to 10,000 mm"

// A distance from the exit hole along the centre line. In the largest camera, it's up to 31,416 mm.
pub type Arc = F64 where 0.0 <= it <= 32_000.0

pub const film_width = 35.0
pub const hole_radius = 2.5

pub data Camera { radius: Radius }

pub fn Camera.film_length(self) -> F64 { tau * @radius }

// The entry hole's arc, which is the furthest that a ring can be.
pub fn Camera.largest_arc(self) -> F64 { pi * @radius }

// How far from the exit hole the ring with Bragg angle θ crosses the centre line.
pub fn Camera.arc(self, theta: F64) -> F64 { 2.0 * theta * @radius }

// The Bragg angle θ of the ring at an arc.
pub fn Camera.theta(self, arc: Arc) -> F64 { arc / (2.0 * @radius) }

// The `arc` of the ring that passes through a point.
pub fn Camera.arc_through(self, x: F64, y: F64) -> F64 {
  around = (x - @film_length() / 4.0) / @radius
  cos_two_theta = around.cos() * @radius / (@radius * @radius + y * y).sqrt()
  cos_two_theta.acos() * @radius
}

// How far a point is from the rim of the nearer hole. It's negative inside the hole.
pub fn Camera.distance_from_hole(self, x: F64, y: F64) -> F64 {
  from_middle = (x - @film_length() / 2.0).abs()
  (from_middle - @film_length() / 4.0).hypot(y) - hole_radius
}
