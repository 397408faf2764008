// The roofs and the trees. They're kept dim, since they're only there to give the crowd a town.
import shading {
  Quad, Rgb, Rgba, Vec2, abs, fract, noise, random, rgb, saturate, smoothstep, step, vec2,
}
import ../town { Town, lane_width, stadium_radii }
import ./ground { block_size, grid_turn, parkland, river_distance }
import ./light { Setting, Shape, box_distance, lamp_color, with_shadow }
import ./railways

const slate = rgb(0.011, 0.015, 0.034)
const tiles = rgb(0.02, 0.015, 0.03)
const leaves = rgb(0.005, 0.022, 0.022)
const toward_moon = vec2(-0.6, -0.8)

// Each block has three lots by two, inside its streets.
const lot_size = (block_size - 1.8) / vec2(3, 2)

// `quirk` is a random number from 0 to 1.
pub data Lot { at: Vec2, half_size: Vec2, quirk: F32, is_tree: Bool }

pub fn lots(town: Town) -> List<Lot> {
  var all = List<Lot>()
  for row in -20..44 {
    for column in -34..80 {
      seed = (row * 100 + column) * 4
      at = lot_center(column, row)
      room = room_at(at, town)
      size = vec2(random(seed), random(seed + 1))
      if room > 3.2 and parkland(at) < 0.3 and random(seed + 2) < 0.9 {
        all.push(Lot {
          at,
          half_size: lot_size * (size * 0.13 + 0.35),
          quirk: random(seed + 3),
          is_tree: false,
        })
      } else if room > 1.6 {
        all.push(Lot {
          at: at + (size - 0.5) * 2,
          half_size: vec2(1, 1) * (1 + random(seed + 3) * 0.9),
          quirk: size.x,
          is_tree: true,
        })
      }
    }
  }

  all
}

fn lot_center(column: Int, row: Int) -> Vec2 {
  block = vec2(F32(column.floor_div(3)), F32(row.floor_div(2))) + 0.5
  within = vec2(F32(column.floor_mod(3)) - 1, F32(row.floor_mod(2)) - 0.5)
  (block * block_size + within * lot_size).rotate(grid_turn)
}

// The distance to the nearest thing that can't be built on. A walkway that's drawn later goes over
// the roofs.
fn room_at(point: Vec2, town: Town) -> F32 {
  stadium = town.stadium()
  var room = (((point - stadium) / stadium_radii).length() - 1.15) * stadium_radii.y
  if town.river_x is some(x) { room = min(room, river_distance(point, x) - 1) }
  for site in town.sites {
    room = min(room, (point - site.at).length() - 5)
    if site.kind == :station {
      room =
        min(room, box_distance(point - railways.beside(site.at, stadium), railways.half_cutting))
    }
  }

  for id, walkway in town.network.walkways {
    if walkway.width == 0 { continue }
    room = min(room, town.paths[id].distance_to(point) - F32(walkway.width) * lane_width / 2)
  }

  room
}

pub Lot is Shape {
  fn quad(self) -> Quad { Quad.square(@at, max(@half_size.x, @half_size.y) + 1.1) }

  fn color_at(self, point: Vec2, setting: Setting) -> Rgba {
    if @is_tree { @tree_at(point, setting) } else { @roof_at(ground.to_grid(point - @at), setting) }
  }
}

fn Lot.tree_at(self, point: Vec2, setting: Setting) -> Rgba {
  clumps = noise(point * 1.7)
  edge = (point - @at).length() - @half_size.x + clumps * 0.45
  moonlit = saturate(0.3 + (point - @at).dot(toward_moon) * 0.35 + clumps * 0.4)
  with_shadow(
    leaves * (0.4 + moonlit * (0.8 + @quirk)),
    setting.inside(edge),
    smoothstep(0.7, 0, edge) * 0.5,
  )
}

// A roof has a ridge along its longer side, and may have a skylight that's lit for part of the
// night.
fn Lot.roof_at(self, offset: Vec2, setting: Setting) -> Rgba {
  edge = box_distance(offset, @half_size, 0.1)
  slope = if @half_size.x > @half_size.y { offset.y } else { offset.x }
  roof = slate.mix(tiles, @quirk)
    * (0.75 + setting.inside(slope) * 0.55 + setting.stroke(edge + 0.08, 0.14) * 0.4)
  skylight = box_distance(
    offset - (vec2(fract(@quirk * 17), fract(@quirk * 53)) - 0.5) * @half_size * 1.3,
    vec2(0.17, 0.13),
  )
  is_lit = step(fract(@quirk * 131 + setting.time * 0.004), 0.3)
  with_shadow(
    roof + lamp_color * setting.inside(skylight) * is_lit * 0.22,
    setting.inside(edge),
    smoothstep(0.7, 0, edge) * 0.6,
  )
}
