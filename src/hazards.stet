// Sets of bittings that a new key has to keep out of, and which of them a bitting is in.
import ./schedule { Depth }

// Some of the depths at one pin. `near` has those that are less than `distance` from `center`.
pub type Zone =
  | near(center: Depth, distance: Depth)
  | at_most(Depth)
  | at_least(Depth)
  | among(List<Depth>)

// A hazard has a zone for each pin, and catches a bitting if each cut is in its zone.
pub type Hazard = List<Zone>

pub fn Zone.has(self, depth: Depth) -> Bool {
  match self {
    :near(center, distance) => (depth - center).abs() < distance
    :at_most(most) => depth <= most
    :at_least(least) => depth >= least
    :among(depths) => depths.has(depth)
  }
}

// Given a depth in the zone, returns the next one that may be outside it.
pub fn Zone.skip(self, depth: Depth) -> Depth? {
  match self {
    :near(center, distance) => try center.checked_add(distance)
    :at_most(most) => try most.checked_add(1)
    :at_least(_) => none
    :among(_) => try depth.checked_add(1)
  }
}

// Each bitting that's tried mostly starts like the one before, so this keeps the work for those
// pins. `left[n]` has the indexes of the hazards that the first n of `cuts` are in.
pub data Sieve { cuts: List<Depth>, left: List<List<Size>> }

pub fn Sieve.of(hazards: [Hazard]) -> Sieve {
  Sieve { cuts: [], left: [List.filled_by(hazards.size, index => Size(index))] }
}

// Returns the indexes of the hazards that catch the bitting.
pub fn Sieve.catching(edit self, hazards: [Hazard], cuts: [Depth]) -> List<Size> {
  var same = 0
  while same < @cuts.size and @cuts[same] == cuts[same] { same += 1 }

  @cuts.truncate(same)
  @left.truncate(same + 1)
  for pin in same..cuts.size {
    left = @left[pin].filter(index => hazards[index][pin].has(cuts[pin]))
    @left.push(left)
    @cuts.push(cuts[pin])
  }

  @left[cuts.size]
}
