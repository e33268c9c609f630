// The valley's shape. Places are in the map's own units, with y running down.
import shading { Vec2, abs, sin, vec2 }

pub const size = vec2(224, 116)
pub const river_half_width: F32 = 2.3

// The river winds from the top of the map to the bottom.
pub fn river_x(y: F32) -> F32 { 88 + sin(y * 0.055 + 0.6) * 6 + sin(y * 0.13) * 2.2 }

// About how far a place is from the water, which is negative in it.
pub fn distance_to_river(at: Vec2) -> F32 { abs(at.x - river_x(at.y)) - river_half_width }

pub fn is_in_valley(at: Vec2) -> Bool { 10 <= at.x <= size.x - 10 and 10 <= at.y <= size.y - 4 }

pub fn is_by_river(at: Vec2) -> Bool { distance_to_river(at) <= 8 }

pub fn has_room_at(at: Vec2) -> Bool { is_in_valley(at) and not is_by_river(at) }
