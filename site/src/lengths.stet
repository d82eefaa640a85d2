// How comfortable a size's sleeves and legs are in each of its lengths.
import ./body { Area }
import ./catalog { Garment }
import ./estimate { estimate }
import ./misfit { misfit, worst }
import ./range { Range }
import ./wardrobe { Wardrobe }

// The misfit of the sleeves and legs in the most comfortable length of this garment's size.
pub fn least_limb_misfit(owned: Wardrobe, garment: Garment) -> Int {
  garment.style.lengths().map(length => firm_misfit(owned, Garment { ..garment, length })).min()
    else panic("every style comes in Regular")
}

// This only counts ranges with both ends, since she may be far from a range's only end.
fn firm_misfit(owned: Wardrobe, garment: Garment) -> Int {
  Area.all.sum(area => {
    range = limb_range(owned, garment, area) else return 0
    if range.has_both_ends() { misfit(garment.cut(area), area, range) } else { 0 }
  })
}

// It's none unless the area is the garment's sleeves or legs.
fn limb_range(owned: Wardrobe, garment: Garment, area: Area) -> Range? {
  if area.is_length and garment.style.covers(area) { estimate(owned, area).range() } else { none }
}
