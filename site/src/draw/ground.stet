// The fields and the river by moonlight. These functions run on the GPU, for each pixel.
import shading {
  Rgb, Vec2, abs, direction, floor, fract, noise, random, sin, smoothstep, srgb, vec2,
}
import ../town/land

const pasture = srgb(0x1f4a4c)
const plowed = srgb(0x22384f)
const stubble = srgb(0x386360)
const hedge = srgb(0x132e38)
const bank = srgb(0x3a5f66)
const deep_water = srgb(0x1b4470)
const shallow_water = srgb(0x32739a)
const moonlight = srgb(0xa5d2f0)

const field_size = vec2(27, 17)

pub fn color_at(at: Vec2, time: F32, pixel_size: F32) -> Rgb {
  to_water = land.distance_to_river(at) + (noise(at * 0.35) - 0.5) * 0.7
  meadow = fields(at, pixel_size).mix(pasture, smoothstep(6, 3.5, to_water))
  shore = meadow.mix(bank, smoothstep(0.9, 0.5, to_water))
  color = shore.mix(water(at, to_water, time), smoothstep(pixel_size, -pixel_size, to_water))

  clouds = noise(at * 0.016 + vec2(time * 0.02, time * 0.007))
  mist = noise(at * vec2(0.05, 0.11) - vec2(time * 0.06, 0)) * smoothstep(22, 0, to_water)
  off_map = ((at - land.size / 2) / land.size).length()
  color * (0.72 + clouds * 0.5) * (1 - 0.5 * smoothstep(0.4, 0.9, off_map))
    + moonlight * (mist * mist * 0.035)
}

// Fields are laid like bricks, and then bent so that they look old.
fn fields(at: Vec2, pixel_size: F32) -> Rgb {
  bend = vec2(noise(at * 0.021), noise(at * 0.024 + 40)) * 16
  grid = (at + bend).rotate(direction(0.2)) / field_size
  row = floor(grid.y)
  along = grid.x + random(row.to_int_clamped(-999, 999)) * 3
  seed = (floor(along) * 7 + row * 301).to_int_clamped(-99_999, 99_999)
  within = vec2(fract(along), fract(grid.y)) * field_size

  crop = plowed
    .mix(pasture, smoothstep(0.1, 0.4, random(seed)))
    .mix(stubble, smoothstep(0.6, 1, random(seed)))
  across_furrows = if random(seed +% 1) < 0.5 { within.x } else { within.y }
  furrows = sin(across_furrows * 4.6) * smoothstep(0.3, 0.8, random(seed +% 2))
    * smoothstep(0.7, 0.25, pixel_size)
  soil = crop * (0.9 + furrows * 0.13 + noise(at * 0.5) * 0.14)

  to_edge = min(min(within.x, field_size.x - within.x), min(within.y, field_size.y - within.y))
  leaves = to_edge - 0.15 - noise(at * 1.1) * 0.55
  soil.mix(hedge, smoothstep(pixel_size, -pixel_size, leaves) * 0.85)
}

fn water(at: Vec2, to_water: F32, time: F32) -> Rgb {
  across = at.x - land.river_x(at.y)
  ripples = noise(vec2(across * 1.1, at.y * 0.9 - time * 1.1)) * noise(at * 0.7 + time * 0.3)
  shallow_water.mix(deep_water, smoothstep(0, 2, abs(to_water)))
    + moonlight * (smoothstep(0.45, 0.7, ripples) * 0.22)
}
