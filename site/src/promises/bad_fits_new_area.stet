// Why a first bad fit in some area never moves her usual size the wrong way, once another area has
// a range with both ends. bad_fits.stet has the rule that this serves.
import ../advice { advise }
import ../body { Area }
import ../catalog { Garment, LabelSize, Style }
import ../estimate { estimate }
import ../forecast {
  can_be_tight, forecast, is_ruled_out, must_pull, only_girths_rule_out, smaller_pulls_too,
}
import ../misfit { an_end_never_attracts, one_sided_misfit }
import ../one_way { one_way_size }
import ../preference { Preference }
import ../range { Range, anything }
import ../ranking {
  Score, best_limbs_misfit_for_size, has_found_right, is_measured_for, limb_misfit_for_size, rank,
  score,
}
import ../wardrobe { Wardrobe }
import ../way { Way, open_way }

// Whether nothing was known of this area before, and what's known of every other is unchanged.
pub spec fn learns_only_of(before: Wardrobe, after: Wardrobe, area: Area) -> Bool {
  estimate(before, area) == :within(anything) and every other: Area {
    other == area or estimate(after, other) == estimate(before, other)
  }
}

pub spec fn finds_the_same_right(before: Wardrobe, after: Wardrobe, style: Style) -> Bool {
  every size: LabelSize {
    has_found_right(after, Garment { style, size })
      == has_found_right(before, Garment { style, size })
  }
}

pub proof fn her_usual_size_follows_a_new_area(
  before: Wardrobe,
  after: Wardrobe,
  style: Style,
  preference: Preference,
  area: Area,
  way: Way,
  first: Garment,
  second: Garment,
) {
  require is_measured_for(before, style)
  require learns_only_of(before, after, area) and finds_the_same_right(before, after, style)
  require estimate(after, area) is :within(range) and way.is_open(range)
  require advise(before, style, preference) is :buy(_, usual) and usual == first
  require advise(after, style, preference) is :buy(_, usual) and usual == second

  spec size = first.size
  spec next = second.size
  claim way.sign * Int(next) >= way.sign * Int(size)

  :within(range) = estimate(after, area) else return
  if size == next { return }
  spec kept = Garment { style, size }
  spec rival = Garment { style, size: next }
  one_end_only_adds_its_misfit(before, after, kept, area, range)
  one_end_only_adds_its_misfit(before, after, rival, area, range)
  a_new_area_only_adds_its_pull(before, after, kept, area)

  only_girths_rule_out(before, before, first, kept)
  only_girths_rule_out(after, after, second, rival)

  // She has a range with both ends, so it's the ranking that decides.
  prove one_way_size(before, style) is none and one_way_size(after, style) is none

  // A size on the wrong side lost to hers before, and has gained nothing on it.
  prove not is_ruled_out(before, rival)
  prove rank(after, kept).is_untried == rank(before, kept).is_untried
    and rank(after, rival).is_untried == rank(before, rival).is_untried
  prove rank(before, kept) < rank(before, rival)
  if way.sign * Int(next) < way.sign * Int(size) {
    prove way == :over or not must_pull(after, kept, area)
    if must_pull(after, kept, area) { smaller_pulls_too(after, kept, area, next) }

    // The new range adds at least as much to its misfit as to hers.
    if can_be_tight(style, area) and range != anything {
      an_end_never_attracts(kept, next, area, range, way)
    }
  }
}

// "Over" can only rule out more sizes, and "at most" changes none.
pub proof fn one_end_only_rules_out_more(
  before: Wardrobe,
  after: Wardrobe,
  style: Style,
  area: Area,
  way: Way,
) {
  require learns_only_of(before, after, area)
  require estimate(after, area) is :within(range) and way.is_open(range)
  claim every size: LabelSize {
    if is_ruled_out(after, Garment { style, size })
        != is_ruled_out(before, Garment { style, size }) {
      is_ruled_out(after, Garment { style, size }) and way == :over
    }
  }

  prove every size: LabelSize {
    is_ruled_out(after, Garment { style, size })
      == (is_ruled_out(before, Garment { style, size })
        or must_pull(after, Garment { style, size }, area))
  } by {
    a_new_area_only_adds_its_pull(before, after, Garment { style, size }, area)
  }

  prove every size: LabelSize {
    way == :over or not must_pull(after, Garment { style, size }, area)
  }
}

proof fn a_new_area_only_adds_its_pull(
  before: Wardrobe,
  after: Wardrobe,
  garment: Garment,
  area: Area,
) {
  require learns_only_of(before, after, area)
  claim is_ruled_out(after, garment)
    == (is_ruled_out(before, garment) or must_pull(after, garment, area))

  prove every other: Area {
    other == area or must_pull(after, garment, other) == must_pull(before, garment, other)
  } by {
    if other != area and can_be_tight(garment.style, other) {
      prove forecast(after, garment, other) == forecast(before, garment, other)
    }
  }
}

proof fn one_end_only_adds_its_misfit(
  before: Wardrobe,
  after: Wardrobe,
  garment: Garment,
  area: Area,
  range: Range,
) {
  require is_measured_for(before, garment.style) and learns_only_of(before, after, area)
  require estimate(after, area) == :within(range) and not range.has_both_ends()

  spec added = if can_be_tight(garment.style, area) and open_way(range) is some(way) {
    one_sided_misfit(garment, :sizes, area, range, way)
  } else {
    0
  }

  claim rank(after, garment).misfit_around == rank(before, garment).misfit_around + added
  claim rank(after, garment).misfit_of_limbs == rank(before, garment).misfit_of_limbs
  claim rank(after, garment).distance == rank(before, garment).distance
  claim rank(after, garment).size == rank(before, garment).size

  one_end_is_not_counted(before, after, garment, area)
  prove is_measured_for(after, garment.style)
  one_score_moves_the_rank(before, after, garment, area)
}

proof fn one_score_moves_the_rank(before: Wardrobe, after: Wardrobe, garment: Garment, area: Area) {
  require score(before, garment, area) == Score {}
  require every other: Area {
    other == area or score(after, garment, other) == score(before, garment, other)
  }

  claim rank(after, garment).misfit_around
    == rank(before, garment).misfit_around + score(after, garment, area).misfit
  claim rank(after, garment).distance
    == rank(before, garment).distance + score(after, garment, area).distance
}

// Going from no range to one with a single end changes nothing that chooses between sizes here.
proof fn one_end_is_not_counted(before: Wardrobe, after: Wardrobe, garment: Garment, area: Area) {
  require learns_only_of(before, after, area)
  require estimate(after, area) is :within(range) and not range.has_both_ends()
  claim best_limbs_misfit_for_size(after, garment) == best_limbs_misfit_for_size(before, garment)

  prove every other: Garment {
    limb_misfit_for_size(after, other, :arm) == limb_misfit_for_size(before, other, :arm)
  }

  prove every other: Garment {
    limb_misfit_for_size(after, other, :leg) == limb_misfit_for_size(before, other, :leg)
  }
}
