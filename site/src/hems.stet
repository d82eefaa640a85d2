// How much of a sleeve or a leg it's safe to take up.
import ./body { Area }
import ./catalog { Garment }
import ./estimate { all_agree_with, could_measure, estimate }
import ./fit { Cut }
import ./forecast { forecast }
import ./wardrobe { Wardrobe }

// It's none unless they're sure to be long or too long, and can be hemmed.
pub fn amount_to_take_up(owned: Wardrobe, garment: Garment, area: Area) -> Int? {
  require garment.style.covers(area)
  claim (result is not none)
    == (area.is_length
      and garment.style is not :turtleneck | :sweater
      and (any body: Int { could_measure(owned, area, body) })
      and every body: Int {
        if could_measure(owned, area, body) {
          garment.bands(area).feel(body) is :loose | :too_loose
        }
      })

  // What's left is made for the largest measurement that agrees with all her answers.
  claim if result is some(amount) {
    amount > 0
      and all_agree_with(owned, area, garment.cut(area).intended_body() - amount)
      and every body: Int {
        if all_agree_with(owned, area, body) { body <= garment.cut(area).intended_body() - amount }
      }
  }

  if not area.is_length or garment.style.is_knitted() { return none }
  if forecast(owned, garment, area)?.tightest is not some(:loose | :too_loose) { return none }
  garment.cut(area).intended_body() - try estimate(owned, area).upper_end()
}

// Taking up the advised amount never leaves a sleeve or a leg short, on anyone who could have given
// the answers. That allows for printing it to a tenth of an inch, which adds under 2 mm.
pub proof fn taking_up_never_leaves_it_short(
  owned: Wardrobe,
  garment: Garment,
  area: Area,
  hemmed: Cut,
  body: Int,
) {
  require garment.style.covers(area) and hemmed.ease == garment.cut(area).ease
  require amount_to_take_up(owned, garment, area) is some(amount)
    and hemmed.measure >= garment.cut(area).measure - amount - 2
  require could_measure(owned, area, body) or all_agree_with(owned, area, body)
  claim hemmed.bands(area).feel(body) is not :too_tight | :snug
}
