// How a lock is set up to accept its intended keys, and what else it then opens for.
import ./schedule { Depth, Schedule }

// The depths that a lock accepts at one position, from the shallowest. Each depth after the first
// takes a master wafer.
pub data Chamber { depths: List<Depth> }
  where depths.size > 0, every i in 1..depths.size { depths[i - 1] < depths[i] }

pub data Pinning { chambers: List<Chamber> }

// Whether the pinning has just the depths that this lock needs.
pub spec fn Pinning.is_for(self, schedule: Schedule, lock: Int) -> Bool {
  @chambers.size == schedule.pins and every position in 0..schedule.pins {
    every depth: Depth {
      @chambers[position].depths.has(depth) == schedule.lock_has_depth(lock, position, depth)
    }
  }
}

fn chamber_for(schedule: Schedule, lock: Size, position: Size) -> Chamber {
  require lock < schedule.locks.size, position < schedule.pins
  claim every depth: Depth {
    result.depths.has(depth) == schedule.lock_has_depth(lock, position, depth)
  }

  var depths = schedule.locks[lock].intended.map(key => schedule.keys[key].cuts[position])
  depths.sort()
  depths.dedup()
  Chamber { depths }
}

pub fn Pinning.of(schedule: Schedule, lock: Size) -> Pinning {
  require lock < schedule.locks.size
  claim result.is_for(schedule, lock)

  Pinning {
    chambers: List.filled_by(schedule.pins, position => chamber_for(schedule, lock, position)),
  }
}

pub fn Pinning.accepts(self, cuts: [Depth]) -> Bool {
  require cuts.size == @chambers.size
  claim result == every position in 0..cuts.size { @chambers[position].depths.has(cuts[position]) }

  for position, chamber in @chambers {
    if not chamber.depths.has(cuts[position]) { return false }
  }

  true
}
