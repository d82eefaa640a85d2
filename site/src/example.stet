// Someone else's wardrobe, to show what the page does before she has said anything.
import ./catalog { Garment, LabelSize, Style }
import ./fit { Feel }
import ./wardrobe { Answer, Wardrobe }

pub fn example_wardrobe() -> Wardrobe {
  answers = described(:oxford, :s, [:snug, :too_tight, :snug, :right])
    + described(:blazer, :l, [:right, :right, :loose, :loose])
    + described(:jeans, :xl, [:loose, :right, :snug, :right])
  var example = Wardrobe()
  for answer in answers { example = example.after(:tell(answer)) }
  example
}

// `feels` has one for each of the style's areas, in order.
fn described(style: Style, size: LabelSize, feels: [Feel]) -> List<Answer> {
  garment = Garment { style, size }
  areas = style.areas()
  List.filled_by(areas.size, i => Answer { garment, area: areas[i], feel: feels[i] })
}
