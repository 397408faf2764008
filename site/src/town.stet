// A network that's laid out on the ground. A town is about 190 paces across, with y running down.
import shading { Vec2, vec2 }
import ./geometry { Segment }
import ./rules/network { Kind, Network, Walkway, Width }

pub const stadium_radii = vec2(23, 19)
pub const plaza_radius = 4.0

// No walkway may be longer than this, or one from a station to the stadium would solve everything.
pub const reach = 52.0

// A walkway keeps this far from the places that it passes.
const clearance = 7.0

// How far a fan walks in a beat, and how much room one needs from side to side.
pub const stride = 0.36
pub const lane_width = 0.5

pub data Site { name: Text, kind: Kind, at: Vec2 }

// A walkway that a town begins with: the names of its start and its end, and its width.
pub type NamedWalkway = (Text, Text, Width)

// The network has a walkway, perhaps of no width, wherever one could be drawn. `paths` says where
// each of those runs. If there's a river, it winds down the town around `river_x`.
pub data Town { sites: List<Site>, paths: List<Segment>, network: Network, river_x: F32? }

pub fn Town.new(
  take sites: List<Site>,
  built: [NamedWalkway],
  spare: Size = 0,
  river_x: F32? = none,
) -> Town {
  var paths = List<Segment>(), walkways = List<Walkway>()
  for from, start in sites {
    for to, end in sites {
      paths.push(path_between(sites, from, to) else continue)
      named = built.first_where(it => it.0 == start.name and it.1 == end.name)
      walkways.push(Walkway { from, to, width: named.map(it => it.2) else 0 })
    }
  }

  if walkways.count(walkway => walkway.width > 0) != built.size {
    panic("a walkway can't be built")
  }

  Town { sites, paths, network: Network(sites.map(site => site.kind), walkways, spare), river_x }
}

fn path_between(sites: [Site], from: Size, to: Size) -> Segment? {
  (start, end) = (sites[from], sites[to])
  if from == to or start.kind == :stadium or end.kind == :station { return none }
  path = Segment { start: start.at, end: end.door_toward(start.at) }
  if path.length() > reach { return none }
  for place, site in sites {
    if place == from or place == to { continue }
    if path.distance_to(site.door_toward(path.middle())) < clearance { return none }
  }

  path
}

// Walkways end at the stadium's wall, and in the middle of any other place.
pub fn Site.door_toward(self, point: Vec2) -> Vec2 {
  if @kind != :stadium { return @at }
  @at + ((point - @at) / stadium_radii).normalize_or_zero() * stadium_radii
}

fn Site.covers(self, point: Vec2) -> Bool {
  if @kind == :stadium { return ((point - @at) / stadium_radii).length() < 1.05 }
  (point - @at).length() < plaza_radius + 1.5
}

pub fn Town.stadium(self) -> Vec2 { @sites[@network.stadium()].at }

// How many beats it takes to walk each walkway.
pub fn Town.lengths(self) -> List<Size> {
  @paths.map(path => Size((path.length() / stride).to_int_clamped(1, 1000)))
}

pub fn Town.walkway_between(self, from: Size, to: Size) -> Size? {
  @network.walkways.find_where(walkway => walkway.from == from and walkway.to == to)
}

pub fn Town.walkway_name(self, id: Size) -> Text {
  walkway = @network.walkways[id]
  "{@sites[walkway.from].name} to {@sites[walkway.to].name}"
}

pub fn Town.place_at(self, point: Vec2) -> Size? { @sites.find_where(site => site.covers(point)) }
