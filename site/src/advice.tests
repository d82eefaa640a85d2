import ./catalog { Length }
import ./forecast { forecast }
import ./helpers { right_all_over, said, wardrobe_of }
import ./model { Figure }
import ./shoppers { shopper }
import ./wardrobe { Answer }

fn label_for(owned: Wardrobe, style: Style) -> Text? {
  if advise(owned, style, :as_designed) is :buy(garment, _) { garment.label() } else { none }
}

test "a garment that's right all over is recommended again" {
  for style in Style.all {
    for size in LabelSize.all {
      for length in style.lengths() {
        owned = wardrobe_of(right_all_over(style, size, length: length))
        garment = Garment { style, size, length }
        expect advise(owned, style, :as_designed) == :buy(garment, garment)
      }
    }
  }
}

test "a brand that runs small is bought a size up" {
  expect label_for(wardrobe_of(right_all_over(:oxford, :m)), :dress) == "L"
}

test "one area that must pull outweighs three that are right" {
  owned = wardrobe_of(right_all_over(:oxford, :m) + [said(:oxford, :m, :chest, :too_tight)])
  expect LabelSize.all.filter(size => is_ruled_out(owned, Garment { style: :oxford, size }))
    == [:xs, :s, :m]
  expect label_for(owned, :oxford) == "L"
}

test "a single shirt that pulls doesn't send her to the largest size" {
  expect label_for(wardrobe_of([said(:oxford, :s, :chest, :too_tight)]), :oxford) == "L"
}

test "a sweater that's far too big doesn't send her to a larger size" {
  chinos = right_all_over(:chinos, :s)
  sweater = [Area.shoulders, :chest].map(area => said(:sweater, :xxxl, area, :too_loose))
  expect label_for(wardrobe_of(chinos), :oxford) == "S"
  expect label_for(wardrobe_of(chinos + sweater), :oxford) == "S"
}

test "a blazer that's far too small doesn't send her to a smaller size" {
  chinos = right_all_over(:chinos, :xl)
  blazer = [Area.shoulders, :chest].map(area => said(:blazer, :xs, area, :too_tight))
  expect label_for(wardrobe_of(chinos), :oxford) == "XL"
  expect label_for(wardrobe_of(chinos + blazer), :oxford) == "XL"
}

test "no size is recommended if even the largest pulls" {
  owned = wardrobe_of([said(:oxford, :xxxl, :chest, :too_tight)])
  expect advise(owned, :blazer, each(Preference.all)) == :all_too_tight
  expect label_for(owned, :sweater) == "3XL"
}

test "a sleeve that's too short doesn't rule a size out" {
  owned = wardrobe_of(right_all_over(:oxford, :s) + [said(:oxford, :s, :arm, :too_tight)])
  expect label_for(owned, :oxford) == "S Tall"
}

test "long sleeves don't pull her down from the size that's most comfortable around the body" {
  owned = wardrobe_of(right_all_over(:blazer, :m) + [said(:blazer, :m, :arm, :loose)])
  expect label_for(owned, :sweater) == "S Petite"
}

test "sleeves choose between sizes that are equally comfortable, if their range has both ends" {
  chest = said(:oxford, :m, :chest, :snug)
  for size in [LabelSize.s, :m] {
    sweater = Garment { style: :sweater, size }
    expect forecast(wardrobe_of([chest]), sweater, :chest)?.certain_feel() == :right
  }

  expect label_for(wardrobe_of([chest]), :sweater) == "M"
  expect label_for(wardrobe_of([chest, said(:coat, :s, :arm, :right)]), :sweater) == "S"
  expect label_for(wardrobe_of([chest, said(:coat, :s, :arm, :too_loose)]), :sweater) == "M Petite"
}

test "lengths and other parts of the body aren't enough to go on" {
  expect advise(Wardrobe(), :oxford, :as_designed) == :tell_more
  owned = wardrobe_of([said(:oxford, :m, :arm, :right), said(:jeans, :m, :hips, :right)])
  expect advise(owned, :oxford, each(Preference.all)) == :tell_more
}

test "a clash holds up just the styles that cover its area" {
  clashing = [said(:oxford, :m, :chest, :right), said(:blazer, :l, :chest, :too_tight)]
  owned = wardrobe_of(right_all_over(:chinos, :m) + clashing)
  expect advise(owned, :dress, each(Preference.all)) == :correct_answers
  expect label_for(owned, :chinos) == "M"
}

// The tee puts her nearer the body that the 2XL is made for, but its sleeves might be long.
test "a size that's right all over beats one that's made for a nearer body" {
  tee = Style.tee.areas().map(area => said(:tee, :l, area, :snug))
  expect label_for(wardrobe_of(right_all_over(:turtleneck, :xl) + tee), :turtleneck) == "XL"
}

test "a size only wins a tie as tried if one garment is right everywhere, sleeves and all" {
  blazer = right_all_over(:blazer, :l, length: :tall)
  (regular, tall) = (right_all_over(:oxford, :m), right_all_over(:oxford, :m, length: :tall))
  expect label_for(wardrobe_of(blazer + tall), :oxford) == "M Tall"
  expect label_for(wardrobe_of(blazer + tall[..3]), :oxford) == "L Tall"
  expect label_for(wardrobe_of(blazer + regular[..3] + tall[3..]), :oxford) == "L Tall"
}

test "the size and length that are picked are those that the model finds best" (seed: u32) {
  set_time_limit(120s)
  owned = shopper(seed, slips: 5, error: each(0, 15))
  figure = Figure(owned.answers)
  for style in Style.all {
    areas = model.areas(style)
    expected: Advice = if areas.any(
      area => figure.feels(Garment { style, size: :m }, area).is_empty()
    ) {
      :correct_answers
    } else if areas.all(area => model.is_length(area) or not figure.is_known(area)) {
      :tell_more
    } else if figure.best_size(style) is some(size) {
      usual = Garment { style, size, length: figure.best_length(style, size) }
      :buy(usual, usual)
    } else {
      :all_too_tight
    }

    expect advise(owned, style, :as_designed) == expected
    for preference in [Preference.close, :roomy] {
      given = advise(owned, style, preference)
      if expected is :buy(_, usual) {
        size = figure.liked_size(usual, preference)
        expect given
          == :buy(Garment { style, size, length: figure.best_length(style, size) }, usual)
      } else {
        expect given == expected
      }
    }
  }
}

// Made-up shoppers seldom own anything that's right everywhere.
test "with two garments that are right all over, or nearly, her size is the model's" {
  set_time_limit(120s)
  style = each(Style.all)
  for size in [LabelSize.s, :xl] {
    for length in style.lengths() {
      owned = right_all_over(style, size, length: length)
      for other in Style.all {
        for step in [-1, 0, 1] {
          both = owned + right_all_over(other, LabelSize.all[Int(size) + step])
          for answers in [both, both[1..]] {
            :buy(_, usual) = advise(wardrobe_of(answers), style, :as_designed) else continue
            expect usual.size == Figure(wardrobe_of(answers).answers).best_size(style)
          }
        }
      }
    }
  }
}

// This one doesn't depend on how the sizes are scored.
test "a size isn't roomy everywhere if a smaller one can't be snug anywhere" (seed: u32) {
  set_time_limit(120s)
  owned = shopper(seed)
  figure = Figure(owned.answers)
  for style in Style.all {
    :buy(picked, _) = advise(owned, style, :as_designed) else continue
    if picked.size == :xs { continue }
    smaller = Garment { style, size: LabelSize.all[Int(picked.size) - 1] }
    known = model.areas(style).filter(area => not model.is_length(area) and figure.is_known(area))
    expect known.any(area => figure.feels(picked, area)[0] is not :loose | :too_loose)
      or known.any(area => figure.feels(smaller, area)[0] is :too_tight | :snug)
  }
}

// Nor does this one, which starts from real answers where the proof starts from their ranges.
test "no garment that's too small lowers her size, and none that's too big raises it" (
  seed: u32,
  style: Style,
) {
  set_time_limit(120s)
  owned = shopper(seed)
  preference = each(Preference.all)
  :buy(picked, _) = advise(owned, style, preference) else return
  figure = Figure(owned.answers)
  measured = model.areas(style).filter(area => figure.has_both_ends(area))
  if measured.all(area => model.is_length(area)) { return }
  for area in model.areas(style).filter(area => not figure.is_known(area)) {
    for label in LabelSize.all {
      too_small =
        advise(owned.after(:tell(said(:boiler_suit, label, area, :too_tight))), style, preference)
      expect too_small == :all_too_tight
        or (too_small is :buy(next, _) and Int(next.size) >= Int(picked.size))
      too_big =
        advise(owned.after(:tell(said(:boiler_suit, label, area, :too_loose))), style, preference)
      expect too_big is :buy(next, _) and Int(next.size) <= Int(picked.size)
    }
  }
}
