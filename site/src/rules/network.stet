// Places, the one-way walkways between them, and the budget of width that the walkways share.

// The paving has room for this many lanes.
pub const max_width = 12

// A number of fans for each beat.
pub type Width = Int where 0 <= it <= max_width

pub type Kind = station | junction | stadium

// `from` and `to` are the numbers of places. A walkway that hasn't been drawn yet, or has been
// closed, has a width of 0. So drawing one is just another move of width.
pub data Walkway { from: Size, to: Size, width: Width }

// Whether it starts behind a line and ends beyond it. The claims have their own `leads_out`, in
// cuts.stet, which is kept apart so that they check this one.
pub fn Walkway.leads_out(self, is_near: [Bool]) -> Bool { is_near[@from] and not is_near[@to] }

// Somewhere that a unit of width can be.
pub type Holder = spare | walkway(Size)

pub type Network {
  pub readonly places: List<Kind>,
  pub readonly walkways: List<Walkway>,
  pub readonly spare: Size,
  pub readonly budget: Int,
}
  claim every walkway in @walkways { walkway.from < @places.size and walkway.to < @places.size }
  // All of the budget is either in a walkway or spare.
  claim @spare + @walkways.sum(walkway => walkway.width) == @budget

pub fn Network.new(take places: List<Kind>, take walkways: List<Walkway>, spare: Size) -> Network {
  require walkways.all(walkway => walkway.from < places.size and walkway.to < places.size)

  budget = spare + walkways.sum(walkway => walkway.width)
  Network { places, walkways, spare, budget }
}

pub fn Network.stadium(self) -> Size { @places.find(:stadium) else panic("there's no stadium") }

pub fn Network.widths(self) -> List<Width> { @walkways.map(walkway => walkway.width) }

pub fn Network.held_by(self, holder: Holder) -> Int {
  match holder {
    :spare => @spare
    :walkway(id) => @walkways[id].width
  }
}

pub fn Network.is_full(self, holder: Holder) -> Bool {
  holder is :walkway(id) and @walkways[id].width == max_width
}

// One holder has a unit less and the other has a unit more, and nothing else differs.
pub spec fn is_one_move(before: Network, after: Network, from: Holder, to: Holder) -> Bool {
  after.places == before.places
    and after.budget == before.budget
    and after.spare == before.spare + gain_of(:spare, from, to)
    and after.walkways.size == before.walkways.size
    and every id, walkway in before.walkways {
      after.walkways[id].from == walkway.from
        and after.walkways[id].to == walkway.to
        and after.walkways[id].width == walkway.width + gain_of(:walkway(id), from, to)
    }
}

spec fn gain_of(holder: Holder, from: Holder, to: Holder) -> Int {
  Int(holder == to) - Int(holder == from)
}

// Moves one unit of width, and returns whether it could.
pub fn Network.move_width(edit self, from: Holder, to: Holder) -> Bool {
  claim result == (from != to and old @held_by(from) > 0 and not old @is_full(to))
  claim if result { is_one_move(old self, self, from, to) } else { identical(self, old self) }

  // A move is never refused if there's a network that it could lead to.
  claim result or from == to or every after: Network { not is_one_move(old self, after, from, to) }

  if from == to or @held_by(from) == 0 or @is_full(to) { return false }
  match from {
    :spare => @spare -= 1
    :walkway(id) => @walkways[id].width -= 1
  }

  match to {
    :spare => @spare += 1
    :walkway(id) => @walkways[id].width += 1
  }

  true
}

// They differ at most in how the budget is shared out.
pub spec fn differ_only_in_widths(one: Network, other: Network) -> Bool {
  other.places == one.places
    and other.budget == one.budget
    and other.walkways.size == one.walkways.size
    and every id, walkway in one.walkways {
      other.walkways[id].from == walkway.from and other.walkways[id].to == walkway.to
    }
}

// The same walkways with other widths, unless they'd take more than the budget.
pub fn Network.with_widths(self, widths: [Width]) -> Network? {
  require widths.size == @walkways.size
  claim if result is some(after) {
    after.widths() == widths and differ_only_in_widths(self, after)
  }

  // If there's a network with those widths, it's the result.
  claim every after: Network {
    if after.widths() == widths and differ_only_in_widths(self, after) { result == after }
  }

  walkways = List.filled_by(widths.size, id => Walkway { ..@walkways[id], width: widths[id] })
  spare = try Size.of(@budget - walkways.sum(walkway => walkway.width))
  Network { places: @places, walkways, spare, budget: @budget }
}
