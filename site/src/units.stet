// Millimeters, as a shopper reads them.
import ./range { Range }

pub table Unit | symbol: Str | micrometers: Int {
  centimeters  | "cm"        | 10_000
  inches       | "in"        | 25_400
}

// To the nearest tenth, which is fine enough that no two ends of a range print alike.
fn Unit.number(self, length: Int) -> Text {
  tenths = (length * 10_000 + @micrometers / 2) / @micrometers
  if tenths % 10 == 0 { "{tenths / 10}" } else { "{tenths / 10}.{tenths % 10}" }
}

pub fn Unit.length(self, length: Int) -> Text { "{@number(length)} {@symbol}" }

pub fn Unit.range(self, range: Range) -> Text {
  match (range.has_floor(), range.has_ceiling()) {
    (true, true) => "{@number(range.above)}–{@length(range.up_to)}"
    (true, false) => "over {@length(range.above)}"
    (false, true) => "at most {@length(range.up_to)}"
    (false, false) => "not known yet"
  }
}

expect Unit.centimeters.range(Range { above: 895, up_to: 960 }) == "89.5–96 cm"
expect Unit.inches.range(Range { above: 895, up_to: 960 }) == "35.2–37.8 in"
expect Unit.inches.length(1015) == "40 in"
