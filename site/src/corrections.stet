// Changes to a wardrobe that take several steps.
import ./catalog { Garment, LabelSize }
import ./wardrobe { Answer, Wardrobe }

// Puts back answers that were removed. One that she has given again since then is newer, and stays.
pub fn restored(owned: Wardrobe, removed: [Answer]) -> Wardrobe {
  var updated = owned
  for answer in removed {
    if updated.answer(answer.garment, answer.area) is none {
      updated = updated.after(:tell(answer))
    }
  }

  updated
}

// Moves a garment's answers to another size, unless she has described that size too.
pub fn relabeled(owned: Wardrobe, garment: Garment, size: LabelSize) -> Wardrobe {
  actual = Garment { ..garment, size }
  if owned.has(actual) { return owned }
  moved = owned.answers_about(garment).map(answer => Answer { ..answer, garment: actual })
  restored(owned.after(:remove(garment)), moved)
}
