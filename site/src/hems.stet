// How much of a sleeve or a leg it's safe to take up.
import ./advice { forecast }
import ./body { Area }
import ./catalog { Garment }
import ./estimate { estimate }
import ./wardrobe { Wardrobe }

// It's none unless they're sure to be long or too long, and can be hemmed.
pub fn amount_to_take_up(owned: Wardrobe, garment: Garment, area: Area) -> Int? {
  require garment.style.covers(area)

  if not area.is_length or garment.style.is_knitted() { return none }
  if forecast(owned, garment, area)?.tightest is not some(:loose | :too_loose) { return none }
  garment.cut(area).intended_body() - try estimate(owned, area).upper_end()
}
