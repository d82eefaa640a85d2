import ./helpers { said, wardrobe_of }
import ./model { Figure }
import ./shoppers { shopper }

fn right_all_over(style: Style, size: LabelSize) -> List<Answer> {
  style.areas().map(area => said(style, size, area, :right))
}

test "a garment that's right all over is recommended again" {
  for style in Style.all {
    for size in LabelSize.all {
      expect advise(wardrobe_of(right_all_over(style, size)), style) == :buy(size)
    }
  }
}

test "a brand that runs small is bought a size up" {
  expect advise(wardrobe_of(right_all_over(:oxford, :m)), :dress) == :buy(:l)
}

test "one area that must pull outweighs three that are right" {
  owned = wardrobe_of(right_all_over(:oxford, :m) + [said(:oxford, :m, :chest, :too_tight)])
  expect LabelSize.all.filter(size => is_ruled_out(owned, Garment { style: :oxford, size }))
    == [:xs, :s, :m]
  expect advise(owned, :oxford) == :buy(:l)
}

test "a single shirt that pulls doesn't send her to the largest size" {
  expect advise(wardrobe_of([said(:oxford, :s, :chest, :too_tight)]), :oxford) == :buy(:l)
}

test "a sweater that's far too big doesn't send her to a larger size" {
  chinos = right_all_over(:chinos, :s)
  sweater = [Area.shoulders, :chest].map(area => said(:sweater, :xxxl, area, :too_loose))
  expect advise(wardrobe_of(chinos), :oxford) == :buy(:s)
  expect advise(wardrobe_of(chinos + sweater), :oxford) == :buy(:s)
}

test "a blazer that's far too small doesn't send her to a smaller size" {
  chinos = right_all_over(:chinos, :xl)
  blazer = [Area.shoulders, :chest].map(area => said(:blazer, :xs, area, :too_tight))
  expect advise(wardrobe_of(chinos), :oxford) == :buy(:xl)
  expect advise(wardrobe_of(chinos + blazer), :oxford) == :buy(:xl)
}

test "no size is recommended if even the largest pulls" {
  owned = wardrobe_of([said(:oxford, :xxxl, :chest, :too_tight)])
  expect advise(owned, :blazer) == :all_too_tight
  expect advise(owned, :sweater) == :buy(:xxxl)
}

test "a sleeve that's too short doesn't rule a size out" {
  owned = wardrobe_of(right_all_over(:oxford, :s) + [said(:oxford, :s, :arm, :too_tight)])
  expect advise(owned, :oxford) == :buy(:s)
}

test "long sleeves don't pull her down from the size that's most comfortable around the body" {
  owned = wardrobe_of(right_all_over(:blazer, :m) + [said(:blazer, :m, :arm, :loose)])
  expect advise(owned, :sweater) == :buy(:s)
}

test "sleeves choose between sizes that are equally comfortable, if their range has both ends" {
  chest = said(:oxford, :m, :chest, :snug)
  for size in [LabelSize.s, :m] {
    sweater = Garment { style: :sweater, size }
    expect forecast(wardrobe_of([chest]), sweater, :chest)?.certain_feel() == :right
  }

  expect advise(wardrobe_of([chest]), :sweater) == :buy(:m)
  expect advise(wardrobe_of([chest, said(:coat, :s, :arm, :right)]), :sweater) == :buy(:s)
  expect advise(wardrobe_of([chest, said(:coat, :s, :arm, :too_loose)]), :sweater) == :buy(:m)
}

test "lengths and other parts of the body aren't enough to go on" {
  expect advise(Wardrobe(), :oxford) == :tell_more
  owned = wardrobe_of([said(:oxford, :m, :arm, :right), said(:jeans, :m, :hips, :right)])
  expect advise(owned, :oxford) == :tell_more
}

test "a clash holds up just the styles that cover its area" {
  clashing = [said(:oxford, :m, :chest, :right), said(:blazer, :l, :chest, :too_tight)]
  owned = wardrobe_of(right_all_over(:chinos, :m) + clashing)
  expect advise(owned, :dress) == :correct_answers
  expect advise(owned, :chinos) == :buy(:m)
}

// How far a shopper is from the standard M in one area, in thousandths.
type Build = Int where -200 <= it <= 400

test "a truthful shopper is never contradicted, and clothes feel as forecast" (
  builds: [Build; 7],
  clothes: List<Garment>,
  wanted: Garment,
) {
  medium = [390, 920, 760, 1000, 570, 590, 780]
  tape = List.filled_by(7, i => medium[i] * (1000 + builds[i]) / 1000)
  var owned = Wardrobe()
  for garment in clothes {
    for area in garment.style.areas() {
      feel = garment.bands(area).feel(tape[Int(area)])
      owned = owned.after(:tell(Answer { garment, area, feel }))
    }
  }

  for area in wanted.style.areas() {
    expected = forecast(owned, wanted, area) else panic("true answers can't clash")
    feel = wanted.bands(area).feel(tape[Int(area)])
    expect Int(expected.tightest) <= Int(feel) <= Int(expected.loosest)
  }
}

// The tee puts her nearer the body that the 2XL is made for, but its sleeves might be long.
test "a size that's right all over beats one that's made for a nearer body" {
  tee = Style.tee.areas().map(area => said(:tee, :l, area, :snug))
  expect advise(wardrobe_of(right_all_over(:turtleneck, :xl) + tee), :turtleneck) == :buy(:xl)
}

test "the size that's picked is the one that the model finds best" (seed: u32) {
  set_time_limit(120s)
  owned = shopper(seed, slips: 5, error: each(0, 15))
  figure = Figure(owned.answers)
  for style in Style.all {
    areas = model.areas(style)
    expected: Advice = if areas.any(
      area => figure.feels(Garment { style, size: :m }, area).is_empty()
    ) {
      :correct_answers
    } else if areas.all(area => model.is_length(area) or not figure.is_known(area)) {
      :tell_more
    } else if figure.best_size(style) is some(size) {
      :buy(size)
    } else {
      :all_too_tight
    }

    expect advise(owned, style) == expected
  }
}

// This one doesn't depend on how the sizes are scored.
test "a size isn't roomy everywhere if a smaller one can't be snug anywhere" (seed: u32) {
  set_time_limit(120s)
  owned = shopper(seed)
  figure = Figure(owned.answers)
  for style in Style.all {
    :buy(size) = advise(owned, style) else continue
    if size == :xs { continue }
    (picked, smaller) =
      (Garment { style, size }, Garment { style, size: LabelSize.all[Int(size) - 1] })
    known = model.areas(style).filter(area => not model.is_length(area) and figure.is_known(area))
    expect known.any(area => figure.feels(picked, area)[0] is not :loose | :too_loose)
      or known.any(area => figure.feels(smaller, area)[0] is :too_tight | :snug)
  }
}

// Nor does this one, which starts from real answers where the proof starts from their ranges.
test "no garment that's too small lowers her size, and none that's too big raises it" (
  seed: u32,
  style: Style,
) {
  set_time_limit(120s)
  owned = shopper(seed)
  :buy(size) = advise(owned, style) else return
  figure = Figure(owned.answers)
  measured = model.areas(style).filter(area => figure.has_both_ends(area))
  if measured.all(area => model.is_length(area)) { return }
  for area in model.areas(style).filter(area => not figure.is_known(area)) {
    for label in LabelSize.all {
      too_small = advise(owned.after(:tell(said(:boiler_suit, label, area, :too_tight))), style)
      expect too_small == :all_too_tight or (too_small is :buy(next) and Int(next) >= Int(size))
      too_big = advise(owned.after(:tell(said(:boiler_suit, label, area, :too_loose))), style)
      expect too_big is :buy(next) and Int(next) <= Int(size)
    }
  }
}
