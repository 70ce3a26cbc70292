// A quick stand-in for a Distribution. It counts a large fleet's aircraft in each hidden state, and
// rounds so that the risks it gives are never too high.
import ./floor { Floor }
import ./parts { PartCount, PartId, has_part, with_part }
import ./ratio { Ratio }

const fleet_size = 1 << 60

// Floors of a chance, and of one minus that chance.
pub data Split { hit: Floor, miss: Floor }

pub fn Split.of(chance: Ratio) -> Split {
  Split { hit: Floor.of(chance), miss: Floor.of(chance.complement()) }
}

pub type Fleet {
  hidden_count: PartCount,
  counts: List<Floor>,  // by state, and never too high
  flying: u64,          // never too low
}

pub fn Fleet.new(hidden_count: PartCount) -> Fleet {
  var counts = List.filled(1 << hidden_count, Floor.zero())
  counts[0] = Floor.whole(fleet_size)
  Fleet { hidden_count, counts, flying: fleet_size }
}

pub fn Fleet.wear(edit self, part: PartId, failure: Split) {
  require part < @hidden_count

  @counts = with_part_set(@counts, part, true, failure)
}

pub fn Fleet.repair(edit self, part: PartId, detects: Split) {
  if part < @hidden_count { @counts = with_part_set(@counts, part, false, detects) }
}

// With this chance, the part ends up failed or working, as `is_failed` says.
fn with_part_set(counts: [Floor], part: PartId, is_failed: Bool, chance: Split) -> List<Floor> {
  List.filled_by(counts.size, state => {
    if has_part(state, part) != is_failed { return counts[state].times(chance.miss) }
    counts[state].plus(counts[with_part(state, part, not is_failed)].times(chance.hit))
  })
}

// Each state survives with its own chance. Returns a floor of the flight's risk, or none if no
// aircraft is left to count.
pub fn Fleet.land(edit self, survival: [Split]) -> Floor? {
  require survival.size == @counts.size

  var lost = Floor.zero()
  for state, chance in survival {
    lost = lost.plus(@counts[state].times(chance.miss))
    @counts[state] = @counts[state].times(chance.hit)
  }

  if lost.whole_part() >= @flying or @counts.all(count => count.is_zero()) { return none }
  risk = lost.over(@flying)
  @flying -= lost.whole_part()
  risk
}
