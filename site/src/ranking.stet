// How the sizes of a style compare, going by all that she has said.
import ./body { Area }
import ./catalog { Garment, Style }
import ./estimate { estimate }
import ./forecast { can_be_tight }
import ./misfit { distance, misfit, one_sided_misfit, worst }
import ./wardrobe { Answer, Wardrobe }
import ./way { open_way }

// Less is better, and each field only counts where those above it are equal.
pub data Rank {
  misfit_around: Int,
  misfit_of_limbs: Int,
  is_untried: Bool,
  distance: Int,
  size: Int,
}

Rank is Ordered

pub fn rank(owned: Wardrobe, garment: Garment) -> Rank {
  claim result.misfit_around >= 0
  claim (result.misfit_around == 0) == every area: Area { has_no_misfit(owned, garment, area) }

  scores = Area.all.map(area => score(owned, garment, area))
  Rank {
    misfit_around: scores.sum(it => it.misfit),
    misfit_of_limbs: best_limbs_misfit_for_size(owned, garment),
    is_untried: not has_found_right(owned, garment),
    distance: scores.sum(it => it.distance),
    size: Int(garment.size),
  }
}

// What one area around the body adds to a rank.
pub data Score { misfit: Int where 0 <= it <= worst = 0, distance: Int where 0 <= it <= worst = 0 }

pub fn score(owned: Wardrobe, garment: Garment, area: Area) -> Score {
  if not can_be_tight(garment.style, area) { return Score {} }
  range = estimate(owned, area).range() else return Score {}

  // She may be far from a range's only end, so it mustn't draw her away from a firmer measurement.
  if is_measured_for(owned, garment.style) and open_way(range) is some(way) {
    return Score { misfit: one_sided_misfit(garment, :sizes, area, range, way) }
  }

  cut = garment.cut(area)
  Score { misfit: misfit(cut, area, range), distance: distance(cut, area, range) }
}

// Whether her range has both of its ends in some area where the style could be tight.
pub fn is_measured_for(owned: Wardrobe, style: Style) -> Bool {
  Area.all.any(
    area => can_be_tight(style, area)
      and estimate(owned, area).range() is some(range)
      and range.has_both_ends()
  )
}

pub spec fn has_no_misfit(owned: Wardrobe, garment: Garment, area: Area) -> Bool {
  score(owned, garment, area).misfit == 0
}

// The misfit of the sleeves and legs in the most comfortable length of this garment's size.
pub fn best_limbs_misfit_for_size(owned: Wardrobe, garment: Garment) -> Int {
  claim result >= 0
  claim every length in garment.style.lengths() {
    result <= both_limbs_misfit_for_size(owned, Garment { ..garment, length })
  }

  claim any length in garment.style.lengths() {
    result == both_limbs_misfit_for_size(owned, Garment { ..garment, length })
  }

  garment.style.lengths()
      .map(length => both_limbs_misfit_for_size(owned, Garment { ..garment, length }))
      .min()
    else panic("every style comes in Regular")
}

pub fn both_limbs_misfit_for_size(owned: Wardrobe, garment: Garment) -> Int {
  limb_misfit_for_size(owned, garment, :arm) + limb_misfit_for_size(owned, garment, :leg)
}

// What a sleeve or a leg counts in choosing a size. That's only a range with both ends, since she
// may be far from a range's only end.
pub fn limb_misfit_for_size(owned: Wardrobe, garment: Garment, area: Area) -> Int {
  claim result >= 0

  if not garment.style.covers(area) { return 0 }
  range = estimate(owned, area).range() else return 0
  if range.has_both_ends() { misfit(garment.cut(area), area, range) } else { 0 }
}

// Whether she owns this style and size in some length, and says that one is right everywhere.
pub fn has_found_right(owned: Wardrobe, garment: Garment) -> Bool {
  claim result == any length in garment.style.lengths() {
    she_calls_right(owned, Garment { ..garment, length })
  }

  garment.style.lengths().any(length => garment.style.areas().all(area => owned.answers.has(Answer {
    garment: Garment { ..garment, length },
    area,
    feel: :right,
  })))
}

pub spec fn she_calls_right(owned: Wardrobe, garment: Garment) -> Bool {
  every area: Area {
    if garment.style.covers(area) { owned.answers.has(Answer { garment, area, feel: :right }) }
  }
}
