// What the shopper has said about her clothes. It's all that the page knows of her: every range and
// recommendation is worked out afresh from it.
import json { Json }
import ./body { Area }
import ./catalog { Garment }
import ./fit { Feel }

// `feel` is none if she isn't sure.
pub data Answer { garment: Garment, area: Area, feel: Feel? } where garment.style.covers(area)
pub Answer is Json

pub fn Answer.is_about(self, garment: Garment, area: Area) -> Bool {
  @garment == garment and @area == area
}

pub type Change = tell(Answer) | remove(Garment)

pub fn Change.garment(self) -> Garment {
  match self {
    :tell(answer) => answer.garment
    :remove(garment) => garment
  }
}

// Other files can only change a wardrobe by `after`, so the proof below covers all that they do.
pub type Wardrobe { pub readonly answers: List<Answer> = [] }
  // No question has two answers.
  // allow(slow-guard): The whole catalog has under a thousand questions.
  claim every later in 0..@answers.size {
    every earlier in 0..later {
      not @answers[earlier].is_about(@answers[later].garment, @answers[later].area)
    }
  }

pub Wardrobe is Json

pub fn Wardrobe.new() -> Wardrobe { Wardrobe {} }

pub fn Wardrobe.after(self, change: Change) -> Wardrobe {
  claim identical(result.answers, changed(@answers, change))

  match change {
    :tell(answer) => @with_answer(answer)
    :remove(garment) => @without(garment)
  }
}

fn Wardrobe.with_answer(self, answer: Answer) -> Wardrobe {
  // An answer replaces any earlier one to the same question, and no other.
  claim every other: Answer {
    result.answers.has(other)
      == (other == answer
        or (@answers.has(other) and not other.is_about(answer.garment, answer.area)))
  }

  others = @answers.filter(other => not other.is_about(answer.garment, answer.area))
  Wardrobe { answers: others + [answer] }
}

fn Wardrobe.without(self, garment: Garment) -> Wardrobe {
  Wardrobe { answers: @answers.filter(answer => answer.garment != garment) }
}

pub fn Wardrobe.answer(self, garment: Garment, area: Area) -> Answer? {
  @answers.first_where(answer => answer.is_about(garment, area))
}

pub fn Wardrobe.answers_about(self, garment: Garment) -> List<Answer> {
  @answers.filter(answer => answer.garment == garment)
}

pub fn Wardrobe.has(self, garment: Garment) -> Bool {
  claim result == any area: Area { @answer(garment, area) is not none }

  @answers.any(answer => answer.garment == garment)
}

// These are in the catalog's order, so that correcting an answer doesn't move its garment.
pub fn Wardrobe.garments(self) -> List<Garment> {
  // No answer counts toward her size without its garment being listed, where she can remove it.
  claim every garment: Garment { result.has(garment) == @has(garment) }

  var garments = List<Garment>()
  for answer in @answers {
    if not garments.has(answer.garment) { garments.push(answer.garment) }
  }

  garments.sorted_by(garment => garment.place())
}

pub spec fn changed(answers: [Answer], change: Change) -> [Answer] {
  match change {
    :tell(told) => answers.filter(answer => not answer.is_about(told.garment, told.area)) + [told]
    :remove(garment) => answers.filter(answer => answer.garment != garment)
  }
}

// What a wardrobe that held `start` holds after these changes.
pub spec fn replay(start: [Answer], history: [Change]) -> [Answer] {
  last = history.last() else return start
  changed(replay(start, history[..history.size - 1]), last)
}

// Whatever was said, corrected or removed before, and in whatever order, removing a garment leaves
// the very wardrobe that the same history would have made without any mention of it.
pub proof fn removing_is_never_mentioning(start: [Answer], history: [Change], garment: Garment) {
  claim identical(
    changed(replay(start, history), :remove(garment)),
    replay(
      start.filter(answer => answer.garment != garment),
      history.filter(change => change.garment() != garment),
    ),
  )

  last = history.last() else return
  earlier = history[..history.size - 1]
  removing_is_never_mentioning(start, earlier, garment)
  removal_passes_a_change(replay(start, earlier), last, garment)
}

// A removal wipes out a change to the same garment, and can swap places with any other.
proof fn removal_passes_a_change(answers: [Answer], change: Change, garment: Garment) {
  spec removed = changed(answers, :remove(garment))
  claim identical(
    changed(changed(answers, change), :remove(garment)),
    if change.garment() == garment { removed } else { changed(removed, change) },
  )

  match change {
    :tell(told) => filters_swap(
      answers,
      answer => not answer.is_about(told.garment, told.area),
      answer => answer.garment != garment,
    )
    :remove(other) =>
      filters_swap(answers, answer => answer.garment != other, answer => answer.garment != garment)
  }
}

proof fn filters_swap(answers: [Answer], first: fn(Answer) -> Bool, second: fn(Answer) -> Bool) {
  claim identical(answers.filter(first).filter(second), answers.filter(second).filter(first))

  if answers.size > 0 { filters_swap(answers[1..], first, second) }
}
