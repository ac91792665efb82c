// Sets of bittings that a new key has to keep out of, and which of them a bitting is in.
import ./schedule { Depth }

// Some of the depths at one pin. `near` has those that are less than `distance` from `center`.
pub type Zone =
  | any_depth
  | near(center: Depth, distance: Depth)
  | at_most(Depth)
  | at_least(Depth)
  | among(List<Depth>)

// A hazard has a zone for each pin, and catches a bitting if each cut is in its zone.
pub type Hazard = List<Zone>

pub spec fn catches(hazard: [Zone], cuts: [Depth]) -> Bool {
  hazard.size == cuts.size and every pin in 0..cuts.size { hazard[pin].has(cuts[pin]) }
}

pub spec fn is_caught(hazards: [Hazard], cuts: [Depth]) -> Bool {
  any hazard in hazards { catches(hazard, cuts) }
}

pub fn Zone.has(self, depth: Depth) -> Bool {
  match self {
    :any_depth => true
    :near(center, distance) => (depth - center).abs() < distance
    :at_most(most) => depth <= most
    :at_least(least) => depth >= least
    :among(depths) => depths.has(depth)
  }
}

// Given a depth in the zone, returns the next one that may be outside it.
pub fn Zone.skip(self, depth: Depth) -> Depth? {
  proved require @has(depth)
  claim if result is some(next) { next > depth }
  claim every other: Depth {
    if other >= depth and not @has(other) { result is some(next) and next <= other }
  }

  match self {
    :near(center, distance) => try center.checked_add(distance)
    :at_most(most) => try most.checked_add(1)
    :any_depth | :at_least(_) => none
    :among(_) => try depth.checked_add(1)
  }
}

// The bittings that are shallower than `floor` at this pin, and no deeper at an earlier one.
fn below_at(floor: [Depth], lower_pin: Size) -> Hazard {
  require lower_pin < floor.size, floor[lower_pin] > 0
  claim result.size == floor.size
  claim every cuts: List<Depth> {
    if catches(result, cuts) { cuts < floor }
  }

  List.filled_by(floor.size, pin => {
    if pin > lower_pin { return Zone.any_depth }
    Zone.at_most(if pin == lower_pin { floor[pin] - 1 } else { floor[pin] })
  })
}

// Hazards that catch only bittings that are lower than `floor`. A search that has them starts
// there.
pub fn below(floor: [Depth]) -> List<Hazard> {
  claim result.size <= floor.size
  claim every hazard in result { hazard.size == floor.size }
  claim every cuts: List<Depth> {
    if is_caught(result, cuts) { cuts < floor }
  }

  var hazards = List<Hazard>()
  for pin, cut in floor {
    if cut > 0 { hazards.push(below_at(floor, pin)) }
  }

  hazards
}

// Each bitting that's tried mostly starts like the one before, so this keeps the work for those
// pins. `left[n]` has the indexes of the hazards that the first n of `cuts` are in.
pub data Sieve { cuts: List<Depth>, left: List<List<Size>> }

spec fn is_left(left: [Size], hazards: [Hazard], cuts: [Depth], count: Int) -> Bool {
  0 <= count <= cuts.size and every index: Size {
    left.has(index)
      == (index < hazards.size and every pin in 0..count {
        pin < hazards[index].size and hazards[index][pin].has(cuts[pin])
      })
  }
}

pub spec fn Sieve.is_for(self, hazards: [Hazard]) -> Bool {
  @left.size == @cuts.size + 1 and every n in 0..@left.size { is_left(@left[n], hazards, @cuts, n) }
}

pub fn Sieve.of(hazards: [Hazard]) -> Sieve {
  claim result.is_for(hazards) and result.cuts.size == 0

  Sieve { cuts: [], left: [List.filled_by(hazards.size, index => Size(index))] }
}

// Returns the indexes of the hazards that catch the bitting.
pub fn Sieve.catching(edit self, hazards: [Hazard], cuts: [Depth]) -> List<Size> {
  proved require @is_for(hazards), @cuts.size <= cuts.size
  proved require every hazard in hazards { hazard.size == cuts.size }
  claim @is_for(hazards) and @cuts.size == cuts.size
  claim every index: Size {
    result.has(index) == (index < hazards.size and catches(hazards[index], cuts))
  }

  var same = 0
  while same < @cuts.size and @cuts[same] == cuts[same] { same += 1 }

  @cuts.truncate(same)
  @left.truncate(same + 1)
  for pin in same..cuts.size {
    invariant @cuts == cuts[..pin] and @left.size == pin + 1

    left = @left[pin].filter(index => hazards[index][pin].has(cuts[pin]))
    @left.push(left)
    @cuts.push(cuts[pin])
  }

  @left[cuts.size]
}
