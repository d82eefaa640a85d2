// How comfortable a size's sleeves and legs are in each of its lengths, and which of those to buy.
import ./advice { forecast }
import ./body { Area }
import ./catalog { Garment, Length }
import ./estimate { estimate }
import ./misfit { length_misfit, misfit }
import ./range { Range }
import ./wardrobe { Wardrobe }

// The same style and size, in the length to buy.
pub fn in_best_length(owned: Wardrobe, garment: Garment) -> Garment {
  allowed =
    garment.style.lengths().filter(length => not is_left_out(owned, Garment { ..garment, length }))
  best = allowed.min_by(length => length_rank(owned, Garment { ..garment, length }))
  Garment { ..garment, length: best else panic("a style's longest is never left out") }
}

// A hem can't be let down.
fn is_left_out(owned: Wardrobe, garment: Garment) -> Bool {
  garment.length != :tall and Area.all.any(area => must_be_short(owned, garment, area))
}

fn must_be_short(owned: Wardrobe, garment: Garment, area: Area) -> Bool {
  area.is_length
    and garment.style.covers(area)
    and forecast(owned, garment, area)?.loosest is some(:too_tight | :snug)
}

// Less is better.
fn length_rank(owned: Wardrobe, garment: Garment) -> (Int, Int) {
  total = Area.all.sum(
    area => length_misfit(garment, area, limb_range(owned, garment, area) else return 0)
  )
  (total, place_in_a_tie(garment.length))
}

table place_in_a_tie(length: Length) -> Int {
  :regular => 0
  :tall    => 1
  :petite  => 2
}

// The misfit of the sleeves and legs in the most comfortable length of this garment's size.
pub fn least_limb_misfit(owned: Wardrobe, garment: Garment) -> Int {
  garment.style.lengths().map(length => firm_misfit(owned, Garment { ..garment, length })).min()
    else panic("every style comes in Regular")
}

// This only counts ranges with both ends, since she may be far from a range's only end.
fn firm_misfit(owned: Wardrobe, garment: Garment) -> Int {
  Area.all.sum(area => {
    range = limb_range(owned, garment, area) else return 0
    if range.has_both_ends() { misfit(garment.cut(area), area, range) } else { 0 }
  })
}

// It's none unless the area is the garment's sleeves or legs.
fn limb_range(owned: Wardrobe, garment: Garment, area: Area) -> Range? {
  if area.is_length and garment.style.covers(area) { estimate(owned, area).range() } else { none }
}
