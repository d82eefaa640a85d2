// What a wardrobe's answers say about one measurement.
import ./body { Area }
import ./range { Range, anything }
import ./wardrobe { Answer, Wardrobe }

// Answers that can't all be true have no range, so there's nothing that could be averaged.
pub type Estimate = within(Range) | impossible(clashing: List<Answer>)

// The measurements that a forecast has to allow for.
pub fn Estimate.range(self) -> Range? {
  match self {
    :within(range) => range
    :impossible(_) => none
  }
}

// Whether someone who measures `body` would give this answer.
pub spec fn is_true_of(answer: Answer, body: Int) -> Bool {
  if not anything.has(body) { return false }
  answer.feel is none or answer.feel == answer.garment.bands(answer.area).feel(body)
}

// Whether someone who measures `body` in an area would give every one of the answers about it.
pub spec fn could_measure(owned: Wardrobe, area: Area, body: Int) -> Bool {
  anything.has(body) and every answer in owned.answers {
    if answer.area == area { is_true_of(answer, body) }
  }
}

pub fn implied_by(answer: Answer) -> Range {
  claim every body: Int { result.has(body) == is_true_of(answer, body) }
  claim anything.above <= result.above < result.up_to <= anything.up_to

  feel = answer.feel else return anything
  answer.garment.bands(answer.area).bodies_that_feel(feel)
}

// Whether no one could give both answers.
pub fn clash(one: Answer, other: Answer) -> Bool {
  claim result
    == (one.area == other.area
      and every body: Int { not (is_true_of(one, body) and is_true_of(other, body)) })

  if one.area != other.area { return false }
  shared = implied_by(one).overlap(implied_by(other))
  prove shared.is_empty() or (is_true_of(one, shared.up_to) and is_true_of(other, shared.up_to))
  shared.is_empty()
}

pub fn estimate(owned: Wardrobe, area: Area) -> Estimate {
  // A range has just the measurements that agree with every answer, and has at least one.
  claim if result is :within(range) {
    not range.is_empty() and every body: Int { range.has(body) == could_measure(owned, area, body) }
  }

  claim if result is :within(range) {
    anything.above <= range.above and range.up_to <= anything.up_to
  }

  // Otherwise there is none, and every answer that contradicts another is listed.
  claim if result is :impossible(_) {
    every body: Int { not could_measure(owned, area, body) }
  }

  claim if result is :impossible(clashing) {
    every answer: Answer {
      clashing.has(answer)
        == (answer.area == area
          and owned.answers.has(answer)
          and any other in owned.answers { clash(answer, other) })
    }
  }

  claim if result is :impossible(clashing) { not clashing.is_empty() }

  shared = shared_range(owned.answers, area)
  if not shared.is_empty() { return :within(shared) }
  :impossible(
    owned.answers.filter(
      answer => answer.area == area and owned.answers.any(other => clash(answer, other))
    )
  )
}

fn shared_range(answers: [Answer], area: Area) -> Range {
  // Each end comes from some answer, so if the ends have crossed, those two answers clash.
  claim result.above == anything.above or any answer in answers {
    answer.area == area and implied_by(answer).above == result.above
  }

  claim result.up_to == anything.up_to or any answer in answers {
    answer.area == area and implied_by(answer).up_to == result.up_to
  }

  var shared = anything
  for answer in answers {
    if answer.area == area { shared = shared.overlap(implied_by(answer)) }
  }

  shared
}
