// The four kinds of building. Each stands on y = 0, and leaves room on its left for a bin.
import math { tau }
import shading { Vec2, direction, fract, sin, srgb, vec2 }
import ../town/network { Kind }
import ./colors { flour, ink, lamp, plaster, slate, timber }
import ./pen { Pen }

pub const scale: F32 = 1.15

const barn_boards = srgb(0x8d5a72)
const brick = srgb(0x7d7fa6)
const straw = srgb(0xa9bba4)
const awning = srgb(0x2f9c9c)

pub fn draw(edit pen: Pen, kind: Kind, time: F32) {
  pen.oval(2.4, -0.2, 11, 2, ink, alpha: 0.4)
  match kind {
    :farm => draw_farm(edit pen)
    :mill => draw_mill(edit pen, time)
    :bakery => draw_bakery(edit pen, time)
    :shop => draw_shop(edit pen)
  }
}

fn draw_window(edit pen: Pen, x: F32, y: F32, width: F32, height: F32) {
  pen.box(x, y, width, height, lamp, round: 0.2)
  pen.glow(vec2(x, y), 3.5 + width, lamp, 0.22)
}

fn draw_farm(edit pen: Pen) {
  for (x, size) in [(-6.6, 2.6), (-4.4, 3.2)] {
    pen.box(F32(x), -F32(size) / 2 - 0.3, F32(size), F32(size), straw, round: 1.2, shade: 0.5)
  }

  pen.roof(1.6, -6.1, 9.8, 3, slate, top: 0.62)
  pen.roof(1.6, -8.3, 6.1, 1.5, slate)
  pen.roof(1.6, -6, 8, 2.3, barn_boards * 1.15, top: 0.64)
  pen.roof(1.6, -7.6, 5.1, 1, barn_boards * 1.15)
  pen.box(1.6, -2.6, 8, 4.7, barn_boards, shade: 0.35)
  pen.box(1.6, -2, 3.8, 3.5, plaster)
  pen.box(1.6, -1.85, 3.2, 3.2, barn_boards * 0.5)
  pen.line(vec2(0.1, -3.3), vec2(3.1, -0.4), 0.3, plaster)
  pen.line(vec2(3.1, -3.3), vec2(0.1, -0.4), 0.3, plaster)
  draw_window(edit pen, 1.6, -5.8, 1.2, 1.2)
}

fn draw_mill(edit pen: Pen, time: F32) {
  pen.oval(2, -8.4, 4.4, 4.2, slate * 1.3, shade: 0.5)
  pen.roof(2, -4.3, 6.4, 8.2, plaster, top: 0.6)
  pen.box(2, -8.4, 4.8, 0.6, timber, round: 0.3)
  pen.box(2, -1.4, 1.6, 2.4, timber, round: 0.5)
  draw_window(edit pen, 2, -4.3, 0.9, 1.2)

  hub = vec2(2, -8.8)
  for k in 0..4 {
    along = direction(time * 0.9 + F32(k) * tau / 4)
    side = along.perpendicular() * 0.65
    pen.line(hub + along * 2.2 + side, hub + along * 5.4 + side, 1.3, flour * 0.75, alpha: 0.9)
    pen.line(hub, hub + along * 6.1, 0.32, timber)
  }

  pen.dot(hub, 0.55, timber)
}

fn draw_bakery(edit pen: Pen, time: F32) {
  for k in 0..6 {
    age = fract(time * 0.22 + F32(k) / 6)
    drift = vec2(age * age * 5 + sin(age * 7 + F32(k)) * 0.4, -age * 6)
    pen.dot(vec2(4.6, -9.6) + drift, 0.5 + age * 1.3, plaster, alpha: 0.3 * (1 - age) * (1 - age))
  }

  pen.box(4.6, -7.6, 1.4, 3.8, brick * 0.8, shade: 0.4)
  pen.box(4.6, -9.4, 1.8, 0.5, timber)
  pen.box(2, -2.7, 8.4, 4.9, brick, shade: 0.35)
  pen.roof(2, -6.4, 9.8, 2.8, slate * 1.25, top: 0.6)
  pen.box(4.4, -1.7, 1.7, 2.9, timber, round: 0.3)
  draw_window(edit pen, 0.6, -2.5, 3.4, 2)
  pen.oval(0.6, -2.25, 2.3, 1.15, timber)
  for k in -1..=1 {
    pen.line(vec2(0.5 + F32(k) * 0.55, -2.3), vec2(0.7 + F32(k) * 0.55, -2.7), 0.15, lamp)
  }
}

fn draw_shop(edit pen: Pen) {
  pen.box(1.6, -3.4, 7.4, 6.3, plaster * 0.8, shade: 0.35)
  pen.box(1.6, -6.6, 8.2, 0.8, slate * 1.3, round: 0.2)
  pen.box(1.6, -5.5, 4.4, 0.8, timber, round: 0.3)
  pen.box(3.9, -1.6, 1.5, 2.7, timber, round: 0.2)
  draw_window(edit pen, 0.6, -1.9, 3.8, 1.9)
  for k in 0..7 {
    stripe = if k % 2 == 0 { awning } else { flour * 0.85 }
    pen.box(-1.85 + F32(k) * 1.15, -3.9, 1.2, 1.7, stripe, round: 0.45)
  }
}
