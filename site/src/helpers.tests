import ./body { Area }
import ./catalog { Garment, LabelSize, Length, Style }
import ./fit { Feel }
import ./wardrobe { Answer, Wardrobe }

pub fn said(
  style: Style,
  size: LabelSize,
  area: Area,
  feel: Feel?,
  length: Length = :regular,
) -> Answer {
  Answer { garment: Garment { style, size, length }, area, feel }
}

pub fn right_all_over(style: Style, size: LabelSize, length: Length = :regular) -> List<Answer> {
  style.areas().map(area => said(style, size, area, :right, length: length))
}

pub fn wardrobe_of(answers: [Answer]) -> Wardrobe {
  var owned = Wardrobe()
  for answer in answers { owned = owned.after(:tell(answer)) }
  owned
}
