// Plain grounds for tests, whose right answers can be worked out by hand.
import math { tau }
import ./body { Place }
import ./picture { Picture }
import ./tint { Tint }

pub const middle = Place { x: 384, y: 128 }

pub fn flat(color: Tint) -> Picture { Picture((_, _) => color.color()) }

// Waves of brown from 0.2 to 0.5, whose lines lean clockwise from upright.
pub fn waves(wavelength: F64, degrees: F64) -> Picture {
  (cos, sin) = (degrees.to_radians().cos(), degrees.to_radians().sin())
  Picture((x, y) => {
    phase = tau * (F64(x) * cos + F64(y) * sin) / wavelength
    Tint { brown: 0.35 + 0.15 * phase.sin() }.color()
  })
}
