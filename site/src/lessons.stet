// The towns that there are to play with. Each has something to teach.
import shading { vec2 }
import ./town { NamedWalkway, Site, Town }

// `slug` names the town in a link. `goal` is a flow to aim for, which the budget is enough to
// reach.
pub table Lesson | title: Str   | slug: Str    | goal: Int {
  riverside      | "Riverside"  | "riverside"  | 23
  village        | "Village"    | "village"    | 13
  wrong_way      | "Wrong Way"  | "wrong-way"  | 22
  one_bridge     | "One Bridge" | "one-bridge" | 18
  ring           | "The Ring"   | "ring"       | 27
}

pub table introduction(lesson: Lesson) -> Str {
  :riverside  => "The bridges look like the trouble, but only the walkways on the bright line hold the crowd back. Widen one."
  :village    => "Every fan has to cross the bright line. Can you find another line that crosses less width?"
  :wrong_way  => "Three wide walkways cross the line backward. They add nothing to it, so their width is going to waste."
  :one_bridge => "The bridge is as wide as a walkway can be. Drag from one plaza to another to draw a second."
  :ring       => "There's no width to spare here. Drag it from a walkway that has room to one that's on the line."
}

pub fn Lesson.town(self) -> Town {
  match self {
    :riverside => riverside()
    :village => village()
    :wrong_way => wrong_way()
    :one_bridge => one_bridge()
    :ring => ring()
  }
}

fn station(name: Str, x: F32, y: F32) -> Site { Site { name, kind: :station, at: vec2(x, y) } }

fn plaza(name: Str, x: F32, y: F32) -> Site { Site { name, kind: :junction, at: vec2(x, y) } }

fn stadium(x: F32, y: F32) -> Site { Site { name: "Stadium", kind: :stadium, at: vec2(x, y) } }

fn riverside() -> Town {
  sites: List<Site> = [
    station("North", 14, 13), station("Central", 12, 44), station("South", 15, 75),
    plaza("Clock", 41, 9), plaza("Market", 39, 33), plaza("Fountain", 40, 57),
    plaza("Tannery", 44, 79), plaza("Mill", 69, 18), plaza("Quay", 68, 45), plaza("Wharf", 72, 71),
    plaza("Chapel", 102, 12), plaza("Statue", 101, 38), plaza("Boathouse", 103, 74),
    plaza("Bandstand", 130, 17), plaza("Arcade", 119, 55), plaza("Orchard", 135, 78),
    plaza("Terrace", 159, 7), stadium(164, 46),
  ]

  walkways: List<NamedWalkway> = [
    ("North", "Clock", 6), ("North", "Market", 5), ("Central", "Market", 6),
    ("Central", "Fountain", 6), ("South", "Fountain", 4), ("South", "Tannery", 3),
    ("Clock", "Mill", 6), ("Market", "Mill", 4), ("Market", "Quay", 3), ("Fountain", "Quay", 3),
    ("Fountain", "Wharf", 2), ("Tannery", "Wharf", 5), ("Mill", "Chapel", 7), ("Mill", "Quay", 2),
    ("Quay", "Statue", 10), ("Wharf", "Boathouse", 7), ("Chapel", "Bandstand", 4),
    ("Statue", "Bandstand", 3), ("Statue", "Arcade", 6), ("Boathouse", "Arcade", 3),
    ("Boathouse", "Orchard", 4), ("Bandstand", "Stadium", 5), ("Bandstand", "Terrace", 3),
    ("Terrace", "Stadium", 4), ("Arcade", "Stadium", 7), ("Orchard", "Stadium", 5),
  ]

  Town(sites, walkways, spare: 4, river_x: 86.0)
}

fn village() -> Town {
  sites: List<Site> = [
    station("Upper", 32, 22), station("Lower", 32, 64), plaza("Market", 64, 25),
    plaza("Pond", 62, 60), plaza("Church", 96, 21), plaza("Orchard", 96, 66), stadium(140, 44),
  ]

  walkways: List<NamedWalkway> = [
    ("Upper", "Market", 8), ("Lower", "Pond", 4), ("Market", "Pond", 2), ("Market", "Church", 3),
    ("Pond", "Orchard", 7), ("Church", "Stadium", 5), ("Orchard", "Stadium", 9),
  ]

  Town(sites, walkways, spare: 3)
}

fn wrong_way() -> Town {
  sites: List<Site> = [
    station("Hill", 14, 22), station("Vale", 14, 66), plaza("Tower", 44, 11),
    plaza("Library", 76, 9), plaza("Museum", 108, 13), plaza("Terrace", 138, 12),
    plaza("Cross", 41, 44), plaza("Circus", 75, 42), plaza("Arcade", 110, 45),
    plaza("Forge", 45, 77), plaza("Brewery", 78, 75), plaza("Garden", 110, 79),
    plaza("Orchard", 139, 77), stadium(164, 45),
  ]

  walkways: List<NamedWalkway> = [
    ("Hill", "Tower", 8), ("Tower", "Library", 8), ("Library", "Museum", 7),
    ("Museum", "Terrace", 4), ("Terrace", "Stadium", 7), ("Hill", "Cross", 3), ("Vale", "Cross", 3),
    ("Cross", "Circus", 8), ("Circus", "Arcade", 9), ("Arcade", "Stadium", 10),
    ("Cross", "Tower", 5), ("Circus", "Library", 6), ("Museum", "Arcade", 2), ("Vale", "Forge", 7),
    ("Forge", "Brewery", 6), ("Brewery", "Garden", 4), ("Circus", "Brewery", 5),
    ("Garden", "Orchard", 6), ("Orchard", "Stadium", 5), ("Garden", "Arcade", 2),
  ]

  Town(sites, walkways, spare: 2)
}

fn one_bridge() -> Town {
  sites: List<Site> = [
    station("North", 14, 24), station("South", 14, 64), plaza("Market", 42, 16),
    plaza("Fountain", 42, 70), plaza("Mill", 72, 12), plaza("Quay", 66, 43), plaza("Wharf", 73, 76),
    plaza("Chapel", 106, 14), plaza("Statue", 103, 43), plaza("Boathouse", 107, 74),
    plaza("Bandstand", 129, 24), plaza("Orchard", 130, 66), stadium(164, 45),
  ]

  walkways: List<NamedWalkway> = [
    ("North", "Market", 10), ("South", "Fountain", 9), ("Market", "Mill", 4), ("Market", "Quay", 6),
    ("Fountain", "Quay", 6), ("Fountain", "Wharf", 3), ("Mill", "Quay", 3), ("Wharf", "Quay", 3),
    ("Quay", "Statue", 12), ("Statue", "Chapel", 2), ("Statue", "Boathouse", 3),
    ("Statue", "Bandstand", 3), ("Statue", "Orchard", 3), ("Statue", "Stadium", 6),
    ("Chapel", "Bandstand", 3), ("Boathouse", "Orchard", 3), ("Bandstand", "Stadium", 5),
    ("Orchard", "Stadium", 5),
  ]

  Town(sites, walkways, spare: 6, river_x: 88.0)
}

fn ring() -> Town {
  sites: List<Site> = [
    station("Heath", 12, 16), station("Harbor", 12, 72), station("Airport", 178, 16),
    station("College", 178, 72), plaza("Clock", 42, 9), plaza("Market", 30, 44),
    plaza("Tannery", 43, 80), plaza("Terrace", 76, 7), plaza("Arcade", 53, 31),
    plaza("Fountain", 55, 59), plaza("Mill", 148, 79), plaza("Circus", 160, 44),
    plaza("Chapel", 147, 8), plaza("Orchard", 114, 81), plaza("Statue", 137, 57),
    plaza("Bandstand", 135, 29), stadium(95, 44),
  ]

  walkways: List<NamedWalkway> = [
    ("Heath", "Clock", 6), ("Heath", "Market", 3), ("Harbor", "Market", 4),
    ("Harbor", "Tannery", 4), ("Clock", "Terrace", 2), ("Clock", "Arcade", 3),
    ("Market", "Arcade", 3), ("Market", "Fountain", 2), ("Tannery", "Fountain", 2),
    ("Terrace", "Stadium", 5), ("Arcade", "Stadium", 4), ("Fountain", "Stadium", 5),
    ("College", "Mill", 7), ("College", "Circus", 3), ("Airport", "Circus", 4),
    ("Airport", "Chapel", 4), ("Mill", "Orchard", 5), ("Mill", "Statue", 2),
    ("Circus", "Statue", 1), ("Circus", "Bandstand", 3), ("Chapel", "Bandstand", 3),
    ("Orchard", "Stadium", 3), ("Statue", "Stadium", 6), ("Bandstand", "Stadium", 4),
  ]

  Town(sites, walkways)
}
