import ./body { Area }
import ./catalog { Garment, LabelSize, Style }
import ./fit { Feel }
import ./wardrobe { Answer, Wardrobe }

pub fn said(style: Style, size: LabelSize, area: Area, feel: Feel?) -> Answer {
  Answer { garment: Garment { style, size }, area, feel }
}

pub fn wardrobe_of(answers: [Answer]) -> Wardrobe {
  var owned = Wardrobe()
  for answer in answers { owned = owned.after(:tell(answer)) }
  owned
}
