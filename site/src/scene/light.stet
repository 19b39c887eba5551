// The light at one moment. Everything is colored by it, which makes the parts look like one place.
import math { pi }
import shading { Rgb, Vec2, exp, mix, rgb, smoothstep, vec2 }
import ../rules/clock
import ./stage

// `night` and `dusk` run from 0.0 to 1.0, and dusk includes dawn. `seconds` is real time, for
// things that sway and twinkle. `pixel` is the size of one of the screen's pixels on the stage.
pub data Light { sun_at: Vec2, night: F32, dusk: F32, seconds: F32, pixel: F32 }

// Days that rush by would flicker, so as `steadiness` goes to 1.0 the sun stays in the afternoon.
pub fn Light.new(time: Int, steadiness: F32, seconds: F32, pixel: F32) -> Light {
  angle = mix(clock.sun_progress(time), 0.67, steadiness) * F32(pi)
  height = angle.sin()
  Light {
    sun_at: vec2(stage.width * (0.5 - angle.cos() * 0.52), 4 - height * 40),
    night: smoothstep(0.12, -0.22, height),
    dusk: smoothstep(0.5, 0.05, height.abs()),
    seconds,
    pixel,
  }
}

// The light on things that are far from the lamps.
pub fn Light.outdoors(self) -> Rgb {
  rgb(1.04, 1, 0.94).mix(rgb(1.05, 0.72, 0.52), @dusk * 0.8).mix(rgb(0.07, 0.11, 0.24), @night)
}

// How a color looks on the bench. Lamps come on at night, so that the soil can always be read.
pub fn Light.shade(self, color: Rgb, at: Vec2) -> Rgb {
  from_bench = (at.y - 8) / 52
  color * (@outdoors() + rgb(0.62, 0.48, 0.3) * (@night * exp(-from_bench * from_bench)))
}

// How much of a pixel a shape covers, if its center is this far outside the shape.
pub fn Light.cover(self, distance: F32) -> F32 { smoothstep(@pixel * 0.7, @pixel * -0.7, distance) }
