// How badly a garment is likely to fit. This is a matter of taste, and only ranks the sizes and
// lengths that have already been allowed.
import ./body { Area }
import ./catalog { Garment, LabelSize }
import ./fit { Bands, Cut, Feel }
import ./range { BodyRange, Range, anything }
import ./way { Way }

// Tight is worse than loose, and short is worse than long. A penalty along a limb is never added to
// one around the body, so the two scales needn't agree.
table penalty(is_length: Bool, feel: Feel) -> Int {
  _     | :right     => 0
  false | :too_tight => 4000
  false | :snug      => 600
  false | :loose     => 500
  false | :too_loose => 1400
  true  | :too_tight => 900
  true  | :snug      => 300
  true  | :loose     => 150
  true  | :too_loose => 500
}

// No penalty reaches this, which shows that their sums can't overflow.
pub const worst = 1_000_000

// Past the last band the penalty keeps growing, or every baggy size would be as good as the next.
fn discomfort(bands: Bands, area: Area, body: Int) -> Int {
  require -10_000 <= body <= 10_000
  claim 0 <= result <= worst and (result == 0) == (bands.feel(body) == :right)
  claim never panics

  overshoot = max(0, max(bands.too_loose - body, body - bands.snug))
  per_millimeter = if area.is_length { 3 } else { 20 }
  penalty(area.is_length, bands.feel(body)) + overshoot * per_millimeter
}

// "Over 100 cm" is likelier to be 104 than 140, so an open end is taken to be near the other.
fn likely_part(range: BodyRange, area: Area) -> Range? {
  claim never panics

  reach = 3 * area.margin
  match (range.has_floor(), range.has_ceiling()) {
    (true, true) => range
    (true, false) => Range { ..range, up_to: range.above + reach }
    (false, true) => Range { ..range, above: range.up_to - reach }
    (false, false) => none
  }
}

// The average penalty over the range. It's rounded up, so that any chance of a misfit counts.
pub fn misfit(cut: Cut, area: Area, range: BodyRange) -> Int {
  claim never panics

  // Nothing counts against a cut that's sure to be right, and something does if it might not be.
  spec is_right = every body: Int {
    if range.has(body) { cut.bands(area).feel(body) == :right }
  }

  claim 0 <= result <= worst
  claim if is_right or range == anything { result == 0 }
  claim if result == 0 and range.has_both_ends() { is_right }

  likely = likely_part(range, area) else return 0
  bands = cut.bands(area)
  var total = 0
  for body in likely.above + 1..likely.up_to + 1 {
    invariant 0 <= total <= (body - likely.above - 1) * worst

    // Stated because the prover doesn't always find it.
    invariant (total == 0) == every done: Int {
      if likely.above < done < body { bands.feel(done) == :right }
    }

    total += discomfort(bands, area, body)
  }

  total.ceil_div(likely.up_to - likely.above)
}

// What she's choosing between: a style's sizes in one length, or its lengths in one size.
pub type Axis = sizes | lengths

// The garment and its rivals.
fn Axis.choices(self, garment: Garment) -> List<Garment> {
  claim result.has(garment)
  claim every other: Garment {
    result.has(other)
      == (other.style == garment.style and match self {
        :sizes => other.length == garment.length
        :lengths => other.size == garment.size
      })
  }

  match self {
    :sizes => LabelSize.all.map(size => Garment { ..garment, size })
    :lengths => garment.style.lengths().map(length => Garment { ..garment, length })
  }
}

// This grows with the size, or with the length.
fn Axis.place(self, garment: Garment) -> Int {
  if self == :sizes { Int(garment.size) } else { Int(garment.length) }
}

// "Over 100 cm" can show that a garment is too small, but not that it's too big. So this counts it
// as no worse than any smaller or shorter one, or for "at most 100 cm", any larger or longer one.
pub fn one_sided_misfit(
  garment: Garment,
  axis: Axis,
  area: Area,
  range: BodyRange,
  way: Way,
) -> Int {
  require garment.style.covers(area)
  claim 0 <= result <= worst
  claim if range == anything { result == 0 }
  claim every other in axis.choices(garment) {
    if is_toward_the_end(way, axis.place(garment), axis.place(other)) {
      result <= misfit(other.cut(area), area, range)
    }
  }

  claim any other in axis.choices(garment) {
    is_toward_the_end(way, axis.place(garment), axis.place(other))
      and result == misfit(other.cut(area), area, range)
  }

  axis.choices(garment)
      .filter(other => is_toward_the_end(way, axis.place(garment), axis.place(other)))
      .map(other => misfit(other.cut(area), area, range))
      .min()
    else panic("the garment itself is among them")
}

// Whether going from one place to another leads no further toward the open end.
fn is_toward_the_end(way: Way, from: Int, to: Int) -> Bool { way.sign * to <= way.sign * from }

// "Over 100 cm" never favors a smaller size, and "at most 100 cm" never favors a larger one.
pub proof fn an_end_never_attracts(
  garment: Garment,
  size: LabelSize,
  area: Area,
  range: BodyRange,
  way: Way,
) {
  require garment.style.covers(area)
  require is_toward_the_end(way, Int(garment.size), Int(size))
  claim one_sided_misfit(garment, :sizes, area, range, way)
    <= one_sided_misfit(Garment { ..garment, size }, :sizes, area, range, way)
}

// How far she's likely to be from the body that a cut was made for. This only settles ties.
pub fn distance(cut: Cut, area: Area, range: BodyRange) -> Int {
  claim 0 <= result <= worst
  claim never panics

  likely = likely_part(range, area) else return 0
  ((likely.above + likely.up_to) / 2 - cut.intended_body()).abs()
}
