// The valley is all cool colors, so that the warm ones can mean something. style.css repeats those.
import shading { srgb }

pub const flour = srgb(0xf1eee4)
pub const suspect = srgb(0xffa318)
pub const notice = srgb(0xff4a66)
pub const rye = srgb(0xa96bff)
pub const preview = srgb(0x6cc4ff)
pub const clean = srgb(0x6fe3d0)

pub const ink = srgb(0x0b1622)
pub const lamp = srgb(0xcfe9ff)
pub const plaster = srgb(0xb9c9d6)
pub const slate = srgb(0x3d5478)
pub const timber = srgb(0x2a3447)
