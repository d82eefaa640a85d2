// Which way a range with one end is open.
import ./fit { Feel }
import ./range { Range }

// `feel` is the answer that gives such a range, and `sign` is which way its open end lies.
pub table Way | feel: Feel | sign: Int {
  over        | :too_tight | 1
  at_most     | :too_loose | -1
}

pub fn Way.is_open(self, range: Range) -> Bool {
  if self == :over { not range.has_ceiling() } else { not range.has_floor() }
}

// A range with neither end is open both ways, and this gives the first.
pub fn open_way(range: Range) -> Way? {
  claim (result is none) == range.has_both_ends()
  claim if result is some(way) { way.is_open(range) }

  Way.all.first_where(way => way.is_open(range))
}
