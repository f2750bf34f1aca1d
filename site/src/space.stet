// The room's coordinates, which are all in steps. `x` runs along the route, `y` runs back toward
// the wall, and `z` is up.
import vectors { Vec3 }
import ./balance
import ./corners { Corner }

pub type Point = Vec3<F64>

pub const cell = F64(balance.span)
pub const wall_y = 2.0 * cell + 1.0

pub fn point(x: F64, y: F64, z: F64) -> Point { Point { x, y, z } }

// The middle of the four cells that a place's chair stands on.
pub fn middle_of(place: Int, z: F64) -> Point { point(F64(place + 1) * cell, cell, z) }

// The middle of the cell that's under one of that chair's feet.
pub fn under(place: Int, corner: Corner, z: F64) -> Point {
  middle_of(place, z) + point(F64(corner.x), F64(corner.y), 0.0) * (cell / 2.0)
}

// The `x` of the left side of the next stair and its piles, where that chair's own cells end.
pub fn next_column_edge(place: Int) -> F64 { F64(place + 2) * cell }

// How far `value` has got from `from` to `to`, as a share from 0 to 1.
pub fn progress(value: F64, from: F64, to: F64) -> F64 {
  ((value - from) / (to - from)).clamp(0.0, 1.0)
}

pub fn smooth(share: F64) -> F64 { share * share * (3.0 - 2.0 * share) }

pub fn mix(from: F64, to: F64, share: F64) -> F64 { from + (to - from) * share }

// A number from 0 to 1 that looks random, but is always the same for the same seed.
pub fn scatter(seed: Int) -> F64 { ((F64(seed) * 12.9898).sin() * 43758.5453).floor_mod(1.0) }
