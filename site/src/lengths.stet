// How comfortable a size's sleeves and legs are in each of its lengths, and which of those to buy.
import ./body { Area }
import ./catalog { Garment, Length }
import ./estimate { estimate }
import ./forecast { must_be_short }
import ./misfit { misfit, one_sided_misfit, worst }
import ./range { anything }
import ./wardrobe { Wardrobe }
import ./way { open_way }

// The same style and size, in the length to buy.
pub fn in_best_length(owned: Wardrobe, garment: Garment) -> Garment {
  claim result.style == garment.style and result.size == garment.size

  // Of the lengths that aren't left out, none ranks better.
  claim not is_left_out(owned, result)
  claim every length in garment.style.lengths() {
    is_left_out(owned, Garment { ..garment, length })
      or length_rank(owned, result) <= length_rank(owned, Garment { ..garment, length })
  }

  allowed =
    garment.style.lengths().filter(length => not is_left_out(owned, Garment { ..garment, length }))
  best = allowed.min_by(length => length_rank(owned, Garment { ..garment, length }))
  Garment { ..garment, length: best else panic("a style's longest is never left out") }
}

// A hem can't be let down.
fn is_left_out(owned: Wardrobe, garment: Garment) -> Bool {
  claim result
    == (garment.length != :tall and any area: Area { must_be_short(owned, garment, area) })

  garment.length != :tall and Area.all.any(area => must_be_short(owned, garment, area))
}

// Less is better.
data LengthRank { misfit: Int, place_in_a_tie: Int }
LengthRank is Ordered

fn length_rank(owned: Wardrobe, garment: Garment) -> LengthRank {
  LengthRank {
    misfit: limb_misfit_for_length(owned, garment, :arm)
      + limb_misfit_for_length(owned, garment, :leg),
    place_in_a_tie: place_in_a_tie(garment.length),
  }
}

// What a sleeve or a leg counts in choosing a length. Here a range with one end counts too.
pub fn limb_misfit_for_length(owned: Wardrobe, garment: Garment, area: Area) -> Int {
  claim 0 <= result <= worst
  claim if estimate(owned, area) == :within(anything) { result == 0 }

  if not garment.style.covers(area) { return 0 }
  range = estimate(owned, area).range() else return 0
  way = open_way(range) else return misfit(garment.cut(area), area, range)
  one_sided_misfit(garment, :lengths, area, range, way)
}

table place_in_a_tie(length: Length) -> Int {
  :regular => 0
  :tall    => 1
  :petite  => 2
}
