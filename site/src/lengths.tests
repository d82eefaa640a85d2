import ./catalog { LabelSize, Style }
import ./fit { Feel }
import ./helpers { said, wardrobe_of }
import ./model { Figure }
import ./wardrobe { Answer }

fn length_for(answers: [Answer], style: Style, size: LabelSize) -> Length {
  in_best_length(wardrobe_of(answers), Garment { style, size }).length
}

test "a length that must be short is left out, though it would be the most comfortable" {
  answers = [said(:boiler_suit, :m, :arm, :loose), said(:boiler_suit, :m, :leg, :snug)]
  (owned, suit) = (wardrobe_of(answers), answers[0].garment)
  expect length_rank(owned, suit) < length_rank(owned, Garment { ..suit, length: :tall })
  expect length_for(answers, :boiler_suit, :m) == :tall
}

test "with nothing known of her limbs, it's Regular" {
  expect length_for([], each(Style.all), :m) == :regular
}

test "a garment that's too short never sends her to Petite, nor one that's too long to Tall" {
  (area, size, length) = (each(Area.arm, Area.leg), each(LabelSize.all), each(Length.all))
  styles = Style.all.filter(style => style.covers(area))
  for owned in styles {
    for wanted in styles {
      expect length_for([said(owned, size, area, :too_tight, length: length)], wanted, :m)
        != :petite
      expect length_for([said(owned, size, area, :too_loose, length: length)], wanted, :m) != :tall
    }
  }
}

test "however a suit's sleeves and legs pull apart, each size gets the model's length" {
  length = each(Length.all)
  answers = [
    said(:boiler_suit, :m, :arm, each(Feel.all), length: length),
    said(:boiler_suit, :m, :leg, each(Feel.all), length: length),
  ]
  figure = Figure(answers)
  for size in LabelSize.all {
    expect length_for(answers, :boiler_suit, size) == figure.best_length(:boiler_suit, size)
  }
}
