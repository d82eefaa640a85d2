// A size that's sure to be right, or that she has tried and found right, isn't passed over.
import ../advice { is_usual }
import ../body { Area }
import ../catalog { Garment, lengths_are_alike_around }
import ../estimate { could_measure, estimate }
import ../forecast { can_be_tight, is_ruled_out, must_be_short, must_pull }
import ../lengths { in_best_length, limb_misfit_for_length }
import ../one_way { one_way_size, size_by }
import ../range { anything }
import ../ranking {
  best_limbs_misfit_for_size, both_limbs_misfit_for_size, has_found_right, has_no_misfit,
  limb_misfit_for_size, rank, she_calls_right,
}
import ../wardrobe { Wardrobe }

// Whether the garment is right in this area on everyone who could have given the answers.
spec fn must_be_right(owned: Wardrobe, garment: Garment, area: Area) -> Bool {
  every body: Int {
    if garment.style.covers(area) and could_measure(owned, area, body) {
      garment.bands(area).feel(body) == :right
    }
  }
}

spec fn is_right_if_known(owned: Wardrobe, garment: Garment, area: Area) -> Bool {
  estimate(owned, area) == :within(anything) or must_be_right(owned, garment, area)
}

// If some garment is sure to be right wherever anything is known of her, then so is her usual
// one.
pub proof fn a_sure_fit_wins(owned: Wardrobe, sure: Garment, picked: Garment, area: Area) {
  require every other: Area { is_right_if_known(owned, sure, other) }
  require is_usual(owned, picked) and picked.style == sure.style
  claim is_right_if_known(owned, picked, area)

  if not area.is_length {
    a_sure_fit_around_wins(owned, sure, picked, area)
    return
  }

  a_sure_size_has_no_misfit(owned, sure)
  regular = Garment { style: sure.style, size: picked.size }
  prove rank(owned, regular) <= rank(owned, Garment { style: sure.style, size: sure.size })
  sure_limbs_win(owned, sure, regular, area)
}

// The same goes for a garment that's only sure to be right around the body, however wrong its
// sleeves and legs are.
pub proof fn a_sure_fit_around_wins(owned: Wardrobe, sure: Garment, picked: Garment, area: Area) {
  require every other: Area { other.is_length or is_right_if_known(owned, sure, other) }
  require is_usual(owned, picked) and picked.style == sure.style and not area.is_length
  claim is_right_if_known(owned, picked, area)

  a_sure_size_has_no_misfit(owned, sure)
  regular = Garment { style: sure.style, size: picked.size }
  prove rank(owned, regular).misfit_around == 0
  no_misfit_is_a_sure_fit(owned, sure, regular, area)
  if sure.style.covers(area) { lengths_are_alike_around(regular, picked, area) }
}

// If she says that some garment is right everywhere, her usual size in its style is one that she
// has said that of. A border is left out, since that very garment may then be uncertain.
pub proof fn she_keeps_a_size_she_has_tried(owned: Wardrobe, tried: Garment, picked: Garment) {
  require she_calls_right(owned, tried)
  require every area: Area {
    if tried.style.covers(area) { estimate(owned, area) is not :about(_) }
  }

  require is_usual(owned, picked) and picked.style == tried.style
  claim any length in picked.style.lengths() {
    she_calls_right(owned, Garment { ..picked, length })
  }

  prove every area: Area { is_right_if_known(owned, tried, area) }

  a_sure_size_has_no_misfit(owned, tried)
  regular = Garment { style: tried.style, size: tried.size }
  sure_limbs_have_no_misfit(owned, tried)
  prove has_found_right(owned, regular)
  rival = Garment { style: tried.style, size: picked.size }
  prove rank(owned, rival) <= rank(owned, regular)
  prove not rank(owned, rival).is_untried
  prove has_found_right(owned, rival)
}

proof fn a_sure_size_has_no_misfit(owned: Wardrobe, sure: Garment) {
  require every area: Area { area.is_length or is_right_if_known(owned, sure, area) }

  spec regular = Garment { style: sure.style, size: sure.size }
  claim rank(owned, regular).misfit_around == 0 and not is_ruled_out(owned, regular)
  claim one_way_size(owned, sure.style) is none

  a_sure_fit_is_not_one_way(owned, sure)
  prove every area: Area {
    has_no_misfit(owned, regular, area) and not must_pull(owned, regular, area)
  } by {
    if can_be_tight(sure.style, area) {
      lengths_are_alike_around(regular, sure, area)
      a_sure_fit_has_no_misfit(owned, regular, area)
    }
  }
}

// No garment is sure to be right on a range with one end.
proof fn a_sure_fit_is_not_one_way(owned: Wardrobe, sure: Garment) {
  require every area: Area { area.is_length or is_right_if_known(owned, sure, area) }
  claim one_way_size(owned, sure.style) is none

  area = Area.all.first_where(it => size_by(owned, sure.style, it) is not none) else return
  range = estimate(owned, area).range() else return
  prove could_measure(owned, area, range.above + 1) and could_measure(owned, area, range.up_to)
  prove range.has_both_ends()
}

proof fn a_sure_fit_has_no_misfit(owned: Wardrobe, sure: Garment, area: Area) {
  require is_right_if_known(owned, sure, area) and not area.is_length
  claim has_no_misfit(owned, sure, area) and not must_pull(owned, sure, area)

  range = estimate(owned, area).range() else return
  if not sure.style.covers(area) or estimate(owned, area) == :within(anything) { return }

  // It's right at each end of her range, so neither is open. Without this, the search is long.
  prove could_measure(owned, area, range.above + 1) and could_measure(owned, area, range.up_to)
}

// A range has both of its ends if any size is sure to be right on it, so all of it is scored.
proof fn no_misfit_is_a_sure_fit(owned: Wardrobe, sure: Garment, garment: Garment, area: Area) {
  require garment.style == sure.style and has_no_misfit(owned, garment, area)
  require is_right_if_known(owned, sure, area) and not area.is_length
  claim is_right_if_known(owned, garment, area)

  range = estimate(owned, area).range() else return
  if not garment.style.covers(area) or estimate(owned, area) == :within(anything) { return }
  prove could_measure(owned, area, range.above + 1) and could_measure(owned, area, range.up_to)
}

proof fn sure_limbs_have_no_misfit(owned: Wardrobe, sure: Garment) {
  require is_right_if_known(owned, sure, :arm) and is_right_if_known(owned, sure, :leg)
  claim best_limbs_misfit_for_size(owned, Garment { ..sure, length: :regular }) == 0

  no_misfit_is_a_sure_limb(owned, sure, sure, :arm)
  no_misfit_is_a_sure_limb(owned, sure, sure, :leg)
}

// If some garment's sleeves and legs are sure to be right, then so are those of the length that's
// picked for any size that does as well by them.
proof fn sure_limbs_win(owned: Wardrobe, sure: Garment, garment: Garment, area: Area) {
  require is_right_if_known(owned, sure, :arm) and is_right_if_known(owned, sure, :leg)
  require garment.style == sure.style and area.is_length
  require best_limbs_misfit_for_size(owned, garment)
    <= best_limbs_misfit_for_size(owned, Garment { ..sure, length: :regular })
  claim if in_best_length(owned, garment) returns picked { is_right_if_known(owned, picked, area) }

  sure_limbs_have_no_misfit(owned, sure)

  // So this size has a length with no misfit, which isn't left out.
  length = garment.style.lengths()
      .first_where(it => both_limbs_misfit_for_size(owned, Garment { ..garment, length: it }) == 0)
    else return
  flawless = Garment { ..garment, length }
  no_misfit_is_a_sure_limb(owned, sure, flawless, :arm)
  no_misfit_is_a_sure_limb(owned, sure, flawless, :leg)
  if in_best_length(owned, garment) returns picked {
    prove limb_misfit_for_length(owned, picked, area) == 0
    no_misfit_is_a_sure_limb(owned, sure, picked, area)
  }
}

// A range has both of its ends if any garment is sure to be right on it, so all of it is scored.
proof fn no_misfit_is_a_sure_limb(owned: Wardrobe, sure: Garment, garment: Garment, area: Area) {
  require garment.style == sure.style and is_right_if_known(owned, sure, area)
  claim limb_misfit_for_length(owned, garment, area) == limb_misfit_for_size(owned, garment, area)
  claim (limb_misfit_for_size(owned, garment, area) == 0) == is_right_if_known(owned, garment, area)
  claim if is_right_if_known(owned, garment, area) { not must_be_short(owned, garment, area) }

  range = estimate(owned, area).range() else return

  // The sure garment is right at each end of her range, so neither is open.
  prove could_measure(owned, area, range.above + 1) and could_measure(owned, area, range.up_to)
  if not garment.style.covers(area) or estimate(owned, area) == :within(anything) { return }
  prove range.has_both_ends()
}
