// The last passes, which make bright things glow and bring their light within the screen's range.
import graphics { Extent, Frame, Texture }
import shading { Vec2, black, exp, smoothstep, transparent, vec2 }
import ../lens { Lens, swapped_if }

// The glow is worked out on a coarse picture, which has this many pixels for each pace.
const glow_detail = 1.6

pub fn develop(take frame: Frame, scene: Texture, lens: Lens) {
  size = lens.camera().size * glow_detail
  bright = highlights(edit frame, scene, size)
  smeared = blur(edit frame, bright, vec2(1 / size.x, 0))
  glow = blur(edit frame, smeared, vec2(0, 1 / size.y))
  frame.render_to_screen(black, (edit pass) => pass.fill(pixel => {
    uv = swapped_if(lens.is_tall, pixel.uv)
    vignette = 1.25 - (uv - 0.5).length_squared() * 0.7
    light = (pixel.sample(scene, uv).rgb() + pixel.sample(glow, uv).rgb() * 0.25) * vignette
    light.map(amount => 1 - exp(-amount))
  }))
}

pub fn extent(pixels: F32) -> Extent { pixels.to_int_clamped(1, 2048) }

fn highlights(edit frame: Frame, scene: Texture, size: Vec2) -> Texture {
  frame.render_to_texture(
    extent(size.x),
    extent(size.y),
    transparent,
    (edit pass) => pass.fill(pixel => {
      var sum = black
      for k in 0..9 {
        offset = vec2(F32(k % 3 - 1), F32(k / 3 - 1)) / 3
        sum += scene.sample(pixel.uv + offset / size).rgb() / 9
      }

      sum * smoothstep(0.1, 1.2, sum.r + sum.g + sum.b)
    }),
  )
}

fn blur(edit frame: Frame, picture: Texture, step: Vec2) -> Texture {
  frame.render_to_texture(
    picture.width,
    picture.height,
    transparent,
    (edit pass) => pass.fill(pixel => {
      var sum = black
      for k in -6..=6 {
        weight = exp(F32(k * k) / -16) / 7
        sum += picture.sample(pixel.uv + step * F32(k)).rgb() * weight
      }

      sum
    }),
  )
}
