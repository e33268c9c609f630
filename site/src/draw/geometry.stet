// Finding what the pointer is near.
import shading { Vec2, saturate }

pub fn distance_to_path(at: Vec2, points: [Vec2]) -> F32 {
  var nearest = (at - points[0]).length()
  for k in 1..points.size {
    (from, span) = (points[k - 1], points[k] - points[k - 1])
    along = saturate((at - from).dot(span) / max(span.length_squared(), 0.0001))
    nearest = min(nearest, (at - from - span * along).length())
  }

  nearest
}

// The nearest item, unless they're all out of reach.
pub fn nearest<T: Copy>(items: [T], reach: F32, distance_to: fn(T) -> F32) -> T? {
  var best: T? = none, least = reach
  for item in items {
    distance = distance_to(item)
    if distance < least { (best, least) = (item, distance) }
  }

  best
}

expect distance_to_path(shading.vec2(3, 4), [shading.vec2(0, 0), shading.vec2(10, 0)]) == 4
expect distance_to_path(shading.vec2(13, 4), [shading.vec2(0, 0), shading.vec2(10, 0)]) == 5
expect nearest([9, 2, 5], 3, it => F32(it)) == 2 and nearest([9, 5], 3, it => F32(it)) is none
