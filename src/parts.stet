// Parts by number, and sets of them.

// There's a state for each set of failed hidden parts, so each hidden part doubles the time and the
// memory. A noticed part adds no state, but it counts toward this limit too.
pub const max_parts = 20

pub type PartCount = Int where 0 <= it <= max_parts
pub type PartId = Int where 0 <= it < max_parts

// Part n is in the set if bit n is one. So the sets of k parts are the numbers below 2^k.
pub type PartSet = Int where 0 <= it < 1 << max_parts

pub fn has_part(set: PartSet, part: PartId) -> Bool {
  claim result == (set / (1 << part) % 2 == 1)

  (set >> part) & 1 == 1
}

pub fn has_all(set: PartSet, wanted: PartSet) -> Bool {
  claim result == every part: PartId {
    if has_part(wanted, part) { has_part(set, part) }
  }

  set & wanted == wanted
}

// Returns the set with this part put in or taken out.
pub fn with_part(set: PartSet, part: PartId, is_in: Bool) -> PartSet {
  claim every each: PartId {
    has_part(result, each) == if each == part { is_in } else { has_part(set, each) }
  }

  claim result
    == if has_part(set, part) == is_in {
      set
    } else if is_in {
      set + (1 << part)
    } else {
      set - (1 << part)
    }

  if is_in { set | (1 << part) } else { set & ~(1 << part) }
}

expect with_part(0b101, 1, true) == 0b111 and with_part(0b101, 2, false) == 0b001
expect has_all(0b111, 0b101) and not has_all(0b110, 0b101)
