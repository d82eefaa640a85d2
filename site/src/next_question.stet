// What she could say next to make the forecast for a garment surer.
import ./body { Area }
import ./catalog { Garment }
import ./estimate { estimate }
import ./forecast { forecast }
import ./wardrobe { Wardrobe }

// `about` is a garment that she has added but not been asked this of. Without one, it takes
// another.
pub data NextQuestion { area: Area, about: Garment? }

pub fn next_question(owned: Wardrobe, wanted: Garment) -> NextQuestion? {
  doubtful = wanted.style.areas().filter(area => doubt(owned, wanted, area) > 0)
  in_order = doubtful.sorted_by(area => -doubt(owned, wanted, area))
  for area in in_order {
    about = owned.garments().first_where(garment => is_worth_asking(owned, garment, area))
    if about is not none { return NextQuestion { area, about } }
  }

  NextQuestion { area: try in_order.first(), about: none }
}

// This is 0 if no answer could make the feel surer. A chance of being too tight counts for more
// than any other doubt.
fn doubt(owned: Wardrobe, garment: Garment, area: Area) -> Int {
  if estimate(owned, area) is :about(_) { return 0 }
  outlook = forecast(owned, garment, area) else return 0
  spread = Int(outlook.loosest) - Int(outlook.tightest)
  if outlook.tightest == :too_tight and not area.is_length { spread * 5 } else { spread }
}

// There's no point in a question whose answer can be foretold.
fn is_worth_asking(owned: Wardrobe, garment: Garment, area: Area) -> Bool {
  garment.style.covers(area)
    and owned.answer(garment, area) is none
    and doubt(owned, garment, area) > 0
}
