// Places, the one-way walkways between them, and the budget of width that the walkways share.

// The paving has room for this many lanes.
pub const max_width = 12

// A number of fans for each beat.
pub type Width = Int where 0 <= it <= max_width

pub type Kind = station | junction | stadium

// `from` and `to` are the numbers of places. A walkway that hasn't been drawn yet, or has been
// closed, has a width of 0. So drawing one is just another move of width.
pub data Walkway { from: Size, to: Size, width: Width }

// Somewhere that a unit of width can be.
pub type Holder = spare | walkway(Size)

pub type Network {
  pub readonly places: List<Kind>,
  pub readonly walkways: List<Walkway>,
  pub readonly spare: Size,
  pub readonly budget: Int,
}
  claim every walkway in @walkways { walkway.from < @places.size and walkway.to < @places.size }
  // All of the budget is either in a walkway or spare.
  claim @spare + @walkways.sum(walkway => walkway.width) == @budget

pub fn Network.new(take places: List<Kind>, take walkways: List<Walkway>, spare: Size) -> Network {
  require walkways.all(walkway => walkway.from < places.size and walkway.to < places.size)

  budget = spare + walkways.sum(walkway => walkway.width)
  Network { places, walkways, spare, budget }
}

pub fn Network.stadium(self) -> Size { @places.find(:stadium) else panic("there's no stadium") }

pub fn Network.held_by(self, holder: Holder) -> Int {
  match holder {
    :spare => @spare
    :walkway(id) => @walkways[id].width
  }
}

pub fn Network.is_full(self, holder: Holder) -> Bool {
  holder is :walkway(id) and @walkways[id].width == max_width
}

// Moves one unit of width, and returns whether it could.
pub fn Network.move_width(edit self, from: Holder, to: Holder) -> Bool {
  claim result == (from != to and old @held_by(from) > 0 and not old @is_full(to))
  claim if not result { identical(self, old self) }
  claim if result { @held_by(from) == old @held_by(from) - 1 }
  claim if result { @held_by(to) == old @held_by(to) + 1 }
  claim @budget == old @budget and @places == old @places
  claim @walkways.size == old @walkways.size
  claim every id, before in old @walkways {
    @walkways[id].from == before.from and @walkways[id].to == before.to
  }

  claim every id, before in old @walkways {
    from == :walkway(id) or to == :walkway(id) or @walkways[id].width == before.width
  }

  if from == to or @held_by(from) == 0 or @is_full(to) { return false }
  match from {
    :spare => @spare -= 1
    :walkway(id) => @walkways[id].width -= 1
  }

  match to {
    :spare => @spare += 1
    :walkway(id) => @walkways[id].width += 1
  }

  true
}
