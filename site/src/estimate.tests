import ./helpers { said, wardrobe_of }
import ./model { Figure }
import ./shoppers { shopper }
import ./units { Unit }

// At the chest, the shirt in M is right from 89.5 to 96 cm, and the tee in M from 85.5 to 95.5 cm.
const shirt_is_right = said(:oxford, :m, :chest, :right)

test "with no answer, or an unsure one, a measurement could be anything" {
  expect estimate(Wardrobe(), :chest) == :within(anything)
  expect estimate(wardrobe_of([said(:oxford, :m, :chest, none)]), :chest) == :within(anything)
  expect estimate(wardrobe_of([shirt_is_right]), :waist) == :within(anything)
}

test "a shirt that pulls gives a floor, and a long sleeve a ceiling" {
  owned = wardrobe_of([said(:oxford, :m, :chest, :too_tight), said(:oxford, :l, :arm, :too_loose)])
  expect estimate(owned, :chest) == :within(Range { ..anything, above: 1000 })
  expect estimate(owned, :arm) == :within(Range { ..anything, up_to: 555 })
}

test "each garment narrows the range" {
  expect estimate(wardrobe_of([shirt_is_right]), :chest)
    == :within(Range { above: 895, up_to: 960 })
  both = wardrobe_of([shirt_is_right, said(:tee, :m, :chest, :snug)])
  expect estimate(both, :chest) == :within(Range { above: 955, up_to: 960 })
}

test "ranges that only touch share that measurement" {
  (short, long) = (said(:oxford, :m, :arm, :snug), said(:blazer, :m, :arm, :right))
  expect implied_by(short).above == implied_by(long).up_to
  expect estimate(wardrobe_of([short, long]), :arm) == :about(605)
}

test "the smallest gap is still a clash" {
  (loose, snug) = (said(:blazer, :m, :chest, :loose), said(:oxford, :s, :chest, :snug))
  expect implied_by(loose).up_to == 895 and implied_by(snug).above == 900
  expect estimate(wardrobe_of([loose, snug]), :chest) == :impossible([loose, snug])
}

test "two answers don't outvote a third, and one that agrees with all of them isn't blamed" {
  tee = said(:tee, :m, :chest, :right)
  blazer = said(:blazer, :l, :chest, :too_tight)
  bystander = said(:dress, :xs, :chest, :too_tight)
  owned = wardrobe_of([shirt_is_right, bystander, tee, blazer])
  expect estimate(owned, :chest) == :impossible([shirt_is_right, tee, blazer])
}

test "shoppers whose answers are a little off get the model's ranges, borders and clashes" {
  set_time_limit(120s)
  var borders = 0, clashes = 0
  for seed in 0..300 {
    owned = shopper(seed, error: 15)
    figure = Figure(owned.answers)
    for area in Area.all {
      match estimate(owned, area) {
        :within(range) => { expect figure.reading(area) == Unit.centimeters.range(range) }
        :about(border) => {
          expect figure.reading(area) == "about {Unit.centimeters.length(border)}"
          borders += 1
        }
        :impossible(clashing) => {
          expect clashing == model.clashing(owned.answers, area)
          clashes += 1
        }
      }
    }
  }

  // These shoppers have to reach both, here and in the tests of the advice.
  expect borders >= 30 and clashes >= 30
}
