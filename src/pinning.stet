// How a lock is set up to accept its intended keys, and what else it then opens for.
import ./schedule { Depth, Schedule }

// The depths that a lock accepts at one position, from the shallowest. Each depth after the first
// takes a master wafer.
pub data Chamber { depths: List<Depth> }
  where depths.size > 0, every i in 1..depths.size { depths[i - 1] < depths[i] }

pub data Pinning { chambers: List<Chamber> }

// Whether the pinning has just the depths that this lock needs.
pub spec fn Pinning.is_for(self, schedule: Schedule, lock: Int) -> Bool {
  @chambers.size == schedule.pins and every position in 0..schedule.pins {
    every depth: Depth {
      @chambers[position].depths.has(depth) == schedule.lock_has_depth(lock, position, depth)
    }
  }
}

fn chamber_for(schedule: Schedule, lock: Size, position: Size) -> Chamber {
  require lock < schedule.locks.size, position < schedule.pins
  claim every depth: Depth {
    result.depths.has(depth) == schedule.lock_has_depth(lock, position, depth)
  }

  var depths = schedule.locks[lock].intended.map(key => schedule.keys[key].cuts[position])
  depths.sort()
  depths.dedup()
  Chamber { depths }
}

pub fn Pinning.of(schedule: Schedule, lock: Size) -> Pinning {
  require lock < schedule.locks.size
  claim result.is_for(schedule, lock)

  Pinning {
    chambers: List.filled_by(schedule.pins, position => chamber_for(schedule, lock, position)),
  }
}

pub fn Pinning.accepts(self, cuts: [Depth]) -> Bool {
  require cuts.size == @chambers.size
  claim result == every position in 0..cuts.size { @chambers[position].depths.has(cuts[position]) }

  for position, chamber in @chambers {
    if not chamber.depths.has(cuts[position]) { return false }
  }

  true
}

// A master wafer, which fills the gap between two depths at one position.
pub data Wafer { position: Size, shallow: Depth, deep: Depth }

pub fn Wafer.thickness(self) -> Int { @deep - @shallow }

// Whether the wafer's two depths are next to each other in the chamber.
pub spec fn Chamber.holds(self, wafer: Wafer) -> Bool {
  any i in 1..@depths.size { @depths[i - 1] == wafer.shallow and @depths[i] == wafer.deep }
}

pub spec fn Pinning.holds(self, wafer: Wafer) -> Bool {
  wafer.position < @chambers.size and @chambers[wafer.position].holds(wafer)
}

fn Chamber.wafers(self, position: Size) -> List<Wafer> {
  claim every wafer: Wafer {
    result.has(wafer) == (wafer.position == position and @holds(wafer))
  }

  List.filled_by(@depths.size - 1, i => Wafer {
    position,
    shallow: @depths[i],
    deep: @depths[i + 1],
  })
}

pub fn Pinning.wafers(self) -> List<Wafer> {
  claim every wafer: Wafer { result.has(wafer) == @holds(wafer) }

  var wafers = List<Wafer>()
  for position, chamber in @chambers { wafers.append(chamber.wafers(position)) }

  wafers
}

// The wafer that sits on a depth is no thicker than the distance to any deeper one.
proof fn wafer_fits_between(pinning: Pinning, position: Size, shallow: Depth, deep: Depth) {
  require position < pinning.chambers.size, shallow < deep
  require pinning.chambers[position].depths.has(shallow)
  require pinning.chambers[position].depths.has(deep)
  claim any wafer: Wafer { pinning.holds(wafer) and wafer.thickness() <= deep - shallow }

  depths = pinning.chambers[position].depths

  if depths.find(shallow) is some(at) {
    prove pinning.holds(Wafer { position, shallow, deep: depths[at + 1] })
  }
}

// So keys that differ by too little always show up as a thin wafer.
pub proof fn close_keys_need_thin_wafer(
  schedule: Schedule,
  lock: Size,
  pinning: Pinning,
  min_wafer: Depth,
) {
  require lock < schedule.locks.size, pinning.is_for(schedule, lock)
  claim if schedule.needs_thin_wafer(lock, min_wafer) {
    any wafer: Wafer { pinning.holds(wafer) and wafer.thickness() < min_wafer }
  }

  prove every position in 0..schedule.pins {
    every a in schedule.locks[lock].intended {
      every b in schedule.locks[lock].intended {
        if 0 < schedule.keys[b].cuts[position] - schedule.keys[a].cuts[position] < min_wafer {
          any wafer: Wafer { pinning.holds(wafer) and wafer.thickness() < min_wafer }
        }
      }
    }
  } by {
    wafer_fits_between(
      pinning,
      position,
      schedule.keys[a].cuts[position],
      schedule.keys[b].cuts[position],
    )
  }
}

// And a thin wafer always comes from two such keys.
pub proof fn thin_wafer_needs_close_keys(
  schedule: Schedule,
  lock: Size,
  pinning: Pinning,
  wafer: Wafer,
  min_wafer: Depth,
) {
  require lock < schedule.locks.size, pinning.is_for(schedule, lock)
  require pinning.holds(wafer), wafer.thickness() < min_wafer
  claim schedule.needs_thin_wafer(lock, min_wafer)

  prove wafer.shallow < wafer.deep
  prove schedule.lock_has_depth(lock, wafer.position, wafer.shallow)
  prove schedule.lock_has_depth(lock, wafer.position, wafer.deep)
}
