// Every length in this program is a whole number of millimeters.

// Nothing on a person measures five meters, so a range that reaches this has no upper end.
pub const beyond_anyone = 5000

// The measurements that are more than `above`, and at most `up_to`.
pub data Range { above: Int, up_to: Int }

pub const anything = Range { above: 0, up_to: beyond_anyone }

// A range that someone could have. It isn't empty, and holds only lengths that a body could be.
pub type BodyRange = Range where anything.above <= it.above < it.up_to <= anything.up_to

pub fn Range.has(self, body: Int) -> Bool { @above < body <= @up_to }

pub fn Range.is_empty(self) -> Bool { @up_to <= @above }

pub fn Range.has_floor(self) -> Bool { @above > 0 }

pub fn Range.has_ceiling(self) -> Bool { @up_to < beyond_anyone }

pub fn Range.has_both_ends(self) -> Bool { @has_floor() and @has_ceiling() }

pub fn Range.is_within(self, other: Range) -> Bool {
  @above >= other.above and @up_to <= other.up_to
}

// The measurements that it's read to have. "84.5–89.5 cm" takes in 84.5, and "over 84.5 cm"
// doesn't.
pub fn Range.as_printed(self) -> Range {
  if @has_both_ends() { Range { ..self, above: @above - 1 } } else { self }
}

pub fn Range.overlap(self, other: Range) -> Range {
  claim every body: Int { result.has(body) == (@has(body) and other.has(body)) }

  Range { above: max(@above, other.above), up_to: min(@up_to, other.up_to) }
}
