// Made-up shoppers. Answers that are picked at random nearly always clash, so these describe
// clothes of about their own size on one body.
import random
import ./body { Area }
import ./catalog { Garment, LabelSize, Style }
import ./fit { Feel }
import ./helpers { wardrobe_of }
import ./model
import ./wardrobe { Answer, Wardrobe }

// `slips` is how many percent of her answers are picked at random, and `error` is how many
// millimeters each of the others may be off by.
pub fn shopper(seed: Int, slips: Int = 0, error: Int = 0) -> Wardrobe {
  var rng = random.new(seed), answers = List<Answer>()

  // Her build is in hundredths of a size, from below XS to above 3XL, and each area strays from it.
  build = rng.below(800) - 100
  var bodies = Area.all.map(area => body_of_size(area, build + rng.below(240) - 120))

  // Her limbs go from shorter than a Petite's to longer than a Tall's, and needn't match.
  height = rng.below(121) - 60
  for limb in [Area.arm, :leg] { bodies[Int(limb)] += height + rng.below(41) - 20 }
  for _ in 0..=rng.below(5) {
    size = LabelSize.all[(build / 100 + rng.below(3) - 1).clamp(0, 6)]
    style = Style.all[rng.below(Style.all.size)]
    lengths = model.lengths(style)
    garment = Garment { style, size, length: lengths[rng.below(lengths.size)] }
    for area in model.areas(garment.style) {
      off_by = if error == 0 { 0 } else { rng.below(2 * error + 1) - error }
      var feel: Feel? = model.feel(garment, area, bodies[Int(area)] + off_by)
      if rng.below(100) < slips { feel = Feel.all[rng.below(Feel.all.size)] }
      if rng.below(10) == 0 { feel = none }
      if rng.below(10) > 0 { answers.push(Answer { garment, area, feel }) }
    }
  }

  wardrobe_of(answers)
}

fn body_of_size(area: Area, hundredths: Int) -> Int {
  smallest = model.cut(Garment { style: :boiler_suit, size: :xs }, area)
  step = model.cut(Garment { style: :boiler_suit, size: :s }, area).measure - smallest.measure
  smallest.measure - smallest.ease + step * hundredths / 100
}
