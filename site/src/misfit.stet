// How badly a size is likely to fit. This is a matter of taste, and only ranks the sizes that
// advice.stet has already allowed.
import ./body { Area }
import ./fit { Bands, Cut, Feel }
import ./range { Range }

// Tight is worse than loose, and a hem or a cuff matters less than either, since it can be turned
// up.
table penalty(is_length: Bool, feel: Feel) -> Int {
  _     | :right     => 0
  false | :too_tight => 4000
  false | :snug      => 600
  false | :loose     => 500
  false | :too_loose => 1400
  true  | :too_tight => 900
  true  | :snug      => 300
  true  | :loose     => 150
  true  | :too_loose => 500
}

// Past the last band the penalty keeps growing, or every baggy size would be as good as the next.
fn discomfort(bands: Bands, area: Area, body: Int) -> Int {
  overshoot = max(0, max(bands.too_loose - body, body - bands.snug))
  per_millimeter = if area.is_length { 3 } else { 20 }
  penalty(area.is_length, bands.feel(body)) + overshoot * per_millimeter
}

// "More than 100 cm" is likelier to be 104 than 140, so an open end is taken to be near the other.
fn likely_part(range: Range, area: Area) -> Range? {
  reach = 3 * area.margin
  match (range.has_floor(), range.has_ceiling()) {
    (true, true) => range
    (true, false) => Range { ..range, up_to: range.above + reach }
    (false, true) => Range { ..range, above: range.up_to - reach }
    (false, false) => none
  }
}

// The average penalty over the range. It's rounded up, so that any chance of a misfit counts.
pub fn misfit(cut: Cut, area: Area, range: Range) -> Int {
  require not range.is_empty()

  likely = likely_part(range, area) else return 0
  bands = cut.bands(area)
  var total = 0
  for body in likely.above + 1..=likely.up_to { total += discomfort(bands, area, body) }
  total.ceil_div(likely.up_to - likely.above)
}

// How far she's likely to be from the body that a cut was made for. This only settles ties.
pub fn distance(cut: Cut, area: Area, range: Range) -> Int {
  likely = likely_part(range, area) else return 0
  ((likely.above + likely.up_to) / 2 - cut.intended_body()).abs()
}
