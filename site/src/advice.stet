// Which size and length of a new garment to buy.
import ./body { Area }
import ./catalog { Garment, LabelSize, Style, smaller_is_never_looser }
import ./estimate { all_agree_with, could_measure, estimate, share_only }
import ./lengths { in_best_length, least_limb_misfit }
import ./misfit { an_end_never_attracts, distance, misfit, one_sided_misfit, worst }
import ./outlook { Outlook, outlook }
import ./range { Range, anything }
import ./wardrobe { Answer, Wardrobe }

pub type Advice =
  | buy(Garment)
  | correct_answers  // Some answers clash, in an area that this style covers.
  | tell_more        // Nothing is known of any area where this style could be tight.
  | all_too_tight

pub fn forecast(owned: Wardrobe, garment: Garment, area: Area) -> Outlook? {
  require garment.style.covers(area)

  // Answers that clash get no forecast.
  claim (result is none) == (estimate(owned, area) is :impossible(_))

  // It allows for how the garment would feel on anyone who could have given the answers,
  claim every body: Int {
    if could_measure(owned, area, body) {
      result is some(it)
        and Int(it.tightest) <= Int(garment.bands(area).feel(body)) <= Int(it.loosest)
    }
  }

  // and is no vaguer than that.
  claim if result is some(it) {
    (any body: Int {
      could_measure(owned, area, body) and garment.bands(area).feel(body) == it.tightest
    })
      and (any body: Int {
        could_measure(owned, area, body) and garment.bands(area).feel(body) == it.loosest
      })
  }

  range = estimate(owned, area).range() else return none
  outlook(garment.bands(area), range)
}

// Whether the garment is too tight in this area on everyone who could have given the answers.
pub fn must_pull(owned: Wardrobe, garment: Garment, area: Area) -> Bool {
  claim result
    == (can_be_tight(garment.style, area)
      and (any body: Int { could_measure(owned, area, body) })
      and every body: Int {
        if could_measure(owned, area, body) { garment.bands(area).feel(body) == :too_tight }
      })

  can_be_tight(garment.style, area) and forecast(owned, garment, area)?.loosest == :too_tight
}

// Whether it's too tight there on anyone who could have given them.
pub fn might_pull(owned: Wardrobe, garment: Garment, area: Area) -> Bool {
  claim result
    == (can_be_tight(garment.style, area) and any body: Int {
      could_measure(owned, area, body) and garment.bands(area).feel(body) == :too_tight
    })

  can_be_tight(garment.style, area) and forecast(owned, garment, area)?.tightest == :too_tight
}

// Whether it's baggy there on anyone who could have given them.
pub fn might_hang(owned: Wardrobe, garment: Garment, area: Area) -> Bool {
  claim result
    == (can_be_tight(garment.style, area) and any body: Int {
      could_measure(owned, area, body) and garment.bands(area).feel(body) == :too_loose
    })

  can_be_tight(garment.style, area) and forecast(owned, garment, area)?.loosest == :too_loose
}

fn can_be_tight(style: Style, area: Area) -> Bool { style.covers(area) and not area.is_length }

pub fn is_ruled_out(owned: Wardrobe, garment: Garment) -> Bool {
  claim result == any area: Area { must_pull(owned, garment, area) }

  Area.all.any(area => must_pull(owned, garment, area))
}

pub fn advise(owned: Wardrobe, style: Style) -> Advice {
  // A size that's certain to be too tight anywhere is never recommended.
  claim if result is :buy(garment) { garment.style == style and not is_ruled_out(owned, garment) }

  // Of the other sizes, none ranks better.
  claim if result is :buy(garment) {
    every other: LabelSize {
      is_ruled_out(owned, Garment { style, size: other })
        or rank(owned, Garment { style, size: garment.size })
          <= rank(owned, Garment { style, size: other })
    }
  }

  // It takes some answer about an area where the style could be tight.
  claim if result is :buy(_) {
    any area: Area {
      can_be_tight(style, area) and estimate(owned, area) != :within(anything)
    }
  }

  // No size is recommended on the strength of answers that clash, and each refusal has its reason.
  claim (result is :correct_answers) == any area: Area {
    style.covers(area) and estimate(owned, area) is :impossible(_)
  }

  claim if result is :tell_more {
    every area: Area {
      if can_be_tight(style, area) { estimate(owned, area) == :within(anything) }
    }
  }

  claim if result is :all_too_tight {
    every size: LabelSize { is_ruled_out(owned, Garment { style, size }) }
  }

  if Area.all.any(area => style.covers(area) and estimate(owned, area) is :impossible(_)) {
    return :correct_answers
  }

  if not Area.all.any(
    area => can_be_tight(style, area) and estimate(owned, area) != :within(anything)
  ) {
    return :tell_more
  }

  allowed = LabelSize.all.filter(size => not is_ruled_out(owned, Garment { style, size }))
  best = allowed.min_by(size => rank(owned, Garment { style, size }))
  :buy(in_best_length(owned, Garment { style, size: best else return :all_too_tight }))
}

// Less is better. The misfit around the body comes first, then that of the sleeves and legs, then
// the distance around the body, and then the smaller size.
fn rank(owned: Wardrobe, garment: Garment) -> (Int, Int, Int, Int) {
  claim result.0 >= 0
  claim (result.0 == 0) == every area: Area { has_no_misfit(owned, garment, area) }

  scores = Area.all.map(area => score(owned, garment, area))
  limbs = least_limb_misfit(owned, garment)
  (scores.sum(it => it.misfit), limbs, scores.sum(it => it.distance), Int(garment.size))
}

data Score { misfit: Int where 0 <= it <= worst = 0, distance: Int where 0 <= it <= worst = 0 }

fn score(owned: Wardrobe, garment: Garment, area: Area) -> Score {
  if not can_be_tight(garment.style, area) { return Score {} }
  range = estimate(owned, area).range() else return Score {}

  // She may be far from a range's only end, so it mustn't draw her away from a firmer measurement.
  if is_measured_for(owned, garment.style) and not range.has_both_ends() {
    return Score { misfit: one_sided_misfit(garment, area, range) }
  }

  cut = garment.cut(area)
  Score { misfit: misfit(cut, area, range), distance: distance(cut, area, range) }
}

// Whether her range has both of its ends in some area where the style could be tight.
fn is_measured_for(owned: Wardrobe, style: Style) -> Bool {
  Area.all.any(
    area => can_be_tight(style, area)
      and estimate(owned, area).range() is some(range)
      and range.has_both_ends()
  )
}

spec fn has_no_misfit(owned: Wardrobe, garment: Garment, area: Area) -> Bool {
  score(owned, garment, area).misfit == 0
}

// On a border, a garment has its one feel, or both if its feel changes just there.
pub proof fn a_border_has_both_feels(owned: Wardrobe, garment: Garment, area: Area, body: Int) {
  require garment.style.covers(area) and share_only(owned, area, body)

  spec bands = garment.bands(area)
  claim forecast(owned, garment, area)
    == Outlook { tightest: bands.feel(body + 1), loosest: bands.feel(body) }
}

// She's never sent to buy something that she has said is too tight, in any length.
pub proof fn never_what_already_pulls(owned: Wardrobe, answer: Answer) {
  require owned.answers.has(answer) and answer.feel == :too_tight and not answer.area.is_length
  claim if advise(owned, answer.garment.style) returns :buy(garment) {
    garment.size != answer.garment.size
  }

  if advise(owned, answer.garment.style) returns :buy(garment)
      and garment.size == answer.garment.size {
    prove not must_pull(owned, answer.garment, answer.area)
  }
}

// Where a size must pull, so must every smaller one.
pub proof fn smaller_pulls_too(owned: Wardrobe, garment: Garment, area: Area, size: LabelSize) {
  require must_pull(owned, garment, area) and Int(size) <= Int(garment.size)
  claim must_pull(owned, Garment { ..garment, size }, area)

  smaller_is_never_looser(Garment { ..garment, size }, garment, area)
}

// What she's sent to buy can stretch round some measurement that agrees with all her answers.
pub proof fn the_cloth_can_reach(owned: Wardrobe, garment: Garment, area: Area) {
  require advise(owned, garment.style) == :buy(garment) and can_be_tight(garment.style, area)

  spec cut = garment.cut(area)
  claim any body: Int {
    could_measure(owned, area, body)
      and all_agree_with(owned, area, body)
      and body * 100 <= cut.measure * (100 + cut.stretch)
  }

  // The smallest body in her range is one.
  prove not must_pull(owned, garment, area)
  if estimate(owned, area).range() is some(range) {
    smallest = range.above + 1
    prove range.has(smallest) and could_measure(owned, area, smallest)
    prove all_agree_with(owned, area, smallest)
  }
}

// Whether the garment is right in this area on everyone who could have given the answers.
spec fn must_be_right(owned: Wardrobe, garment: Garment, area: Area) -> Bool {
  every body: Int {
    if garment.style.covers(area) and could_measure(owned, area, body) {
      garment.bands(area).feel(body) == :right
    }
  }
}

// If some size is sure to be right wherever anything is known of her, then so is the one that she's
// sent to buy.
pub proof fn a_sure_fit_wins(owned: Wardrobe, sure: Garment, picked: Garment, area: Area) {
  require every other: Area {
    estimate(owned, other) == :within(anything) or must_be_right(owned, sure, other)
  }

  require advise(owned, sure.style) == :buy(picked)

  claim estimate(owned, area) == :within(anything) or must_be_right(owned, picked, area)

  prove every other: Area {
    has_no_misfit(owned, sure, other) and not must_pull(owned, sure, other)
  } by {
    a_sure_fit_has_no_misfit(owned, sure, other)
  }

  prove not is_ruled_out(owned, sure)

  no_misfit_is_a_sure_fit(owned, sure, picked, area)
}

proof fn a_sure_fit_has_no_misfit(owned: Wardrobe, sure: Garment, area: Area) {
  require estimate(owned, area) == :within(anything) or must_be_right(owned, sure, area)
  claim has_no_misfit(owned, sure, area) and not must_pull(owned, sure, area)

  range = estimate(owned, area).range() else return
  if not sure.style.covers(area) or estimate(owned, area) == :within(anything) { return }

  // It's right at each end of her range, so neither is open. Without this, the search is long.
  prove could_measure(owned, area, range.above + 1) and could_measure(owned, area, range.up_to)
}

// A range has both of its ends if any size is sure to be right on it, so all of it is scored.
proof fn no_misfit_is_a_sure_fit(owned: Wardrobe, sure: Garment, garment: Garment, area: Area) {
  require garment.style == sure.style and has_no_misfit(owned, garment, area)
  require estimate(owned, area) == :within(anything) or must_be_right(owned, sure, area)
  claim estimate(owned, area) == :within(anything) or must_be_right(owned, garment, area)

  range = estimate(owned, area).range() else return
  if not garment.style.covers(area) or estimate(owned, area) == :within(anything) { return }
  prove could_measure(owned, area, range.above + 1) and could_measure(owned, area, range.up_to)
}

// Say that her answers have fixed both ends of some measurement where the style could be tight, and
// she then gives the first ones about another area. If those only show that she's over some size,
// as "too tight" does, she isn't sent to a smaller one. Nor does "baggy" send her to a larger one.
pub proof fn a_bad_fit_never_misleads(
  before: Wardrobe,
  after: Wardrobe,
  style: Style,
  area: Area,
  size: LabelSize,
  next: LabelSize,
) {
  require any other: Area {
    can_be_tight(style, other)
      and estimate(before, other).range() is some(range)
      and range.has_both_ends()
  }

  require estimate(before, area) == :within(anything)
  require every other: Area {
    other == area or estimate(after, other) == estimate(before, other)
  }

  require advise(before, style) is :buy(first) and first.size == size
  require advise(after, style) is :buy(second) and second.size == next

  claim if estimate(after, area) is :within(range) {
    (range.has_ceiling() or Int(next) >= Int(size))
      and (range.has_floor() or Int(next) <= Int(size))
  }

  :within(range) = estimate(after, area) else return
  if size == next or range.has_both_ends() { return }
  spec kept = Garment { style, size }
  spec rival = Garment { style, size: next }
  one_end_only_adds_its_misfit(before, after, kept, area, range)
  one_end_only_adds_its_misfit(before, after, rival, area, range)

  // A size on the wrong side lost to hers before, and has gained nothing on it.
  prove not is_ruled_out(before, rival)
  prove rank(before, kept) < rank(before, rival)
  if (not range.has_ceiling() and Int(next) < Int(size))
      or (not range.has_floor() and Int(next) > Int(size)) {
    if must_pull(after, kept, area) { smaller_pulls_too(after, kept, area, next) }
    prove not is_ruled_out(after, kept)
    if can_be_tight(style, area) and range != anything {
      an_end_never_attracts(kept, next, area, range)
    }
  }
}

proof fn one_end_only_adds_its_misfit(
  before: Wardrobe,
  after: Wardrobe,
  garment: Garment,
  area: Area,
  range: Range,
) {
  require is_measured_for(before, garment.style) and estimate(before, area) == :within(anything)
  require estimate(after, area) == :within(range) and not range.has_both_ends()
  require every other: Area {
    other == area or estimate(after, other) == estimate(before, other)
  }

  spec added = if can_be_tight(garment.style, area) {
    one_sided_misfit(garment, area, range)
  } else {
    0
  }

  claim rank(after, garment).0 == rank(before, garment).0 + added
  claim rank(after, garment).1 == rank(before, garment).1
  claim rank(after, garment).2 == rank(before, garment).2
  claim rank(after, garment).3 == rank(before, garment).3

  prove is_measured_for(after, garment.style)
  prove every other: Area {
    other == area or score(after, garment, other) == score(before, garment, other)
  }

  prove score(before, garment, area) == Score {}
  prove score(after, garment, area).misfit == added and score(after, garment, area).distance == 0
}
