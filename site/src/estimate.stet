// What a wardrobe's answers say about one measurement.
import ./body { Area }
import ./range { Range, anything, beyond_anyone }
import ./wardrobe { Answer, Wardrobe }

// The one measurement that her answers share, where their ranges only touch.
pub type Border = Int where 0 < it < beyond_anyone

// Answers that can't all be true have no range, so there's nothing that could be averaged.
pub type Estimate = within(Range) | about(Border) | impossible(clashing: List<Answer>)

// The measurements that a forecast has to allow for. Where ranges only touch, one answer puts her
// at their border and another just past it, so a garment whose feel changes there could have
// either.
pub fn Estimate.range(self) -> Range? {
  match self {
    :within(range) => range
    :about(border) => Range { above: border - 1, up_to: border + 1 }
    :impossible(_) => none
  }
}

// The most that she measures, as it's shown. For a border, that's less than its range reaches.
pub fn Estimate.upper_end(self) -> Int? {
  if self is :about(border) { border } else { @range()?.up_to }
}

// Whether someone who measures `body` would give this answer.
pub spec fn is_true_of(answer: Answer, body: Int) -> Bool {
  if not anything.has(body) { return false }
  answer.feel is none or answer.feel == answer.garment.bands(answer.area).feel(body)
}

// Whether the answer's range has `body`, as it's printed. The three middle feels have a dash.
spec fn agrees_with(answer: Answer, body: Int) -> Bool {
  if not anything.has(body) { return false }
  is_true_of(answer, body)
    or (answer.feel is some(:snug | :right | :loose) and is_true_of(answer, body + 1))
}

pub spec fn all_agree_with(owned: Wardrobe, area: Area, body: Int) -> Bool {
  anything.has(body) and every answer in owned.answers {
    if answer.area == area { agrees_with(answer, body) }
  }
}

// Whether the answers about an area share this measurement, and no other.
pub spec fn share_only(owned: Wardrobe, area: Area, body: Int) -> Bool {
  all_agree_with(owned, area, body) and every other: Int {
    if all_agree_with(owned, area, other) { other == body }
  }
}

// Whether someone who measures `body` in an area would give every one of the answers about it.
spec fn all_are_true_of(owned: Wardrobe, area: Area, body: Int) -> Bool {
  anything.has(body) and every answer in owned.answers {
    if answer.area == area { is_true_of(answer, body) }
  }
}

// If her answers share just one measurement, she could be on either side of that border.
pub spec fn could_measure(owned: Wardrobe, area: Area, body: Int) -> Bool {
  if not anything.has(body) { return false }
  all_are_true_of(owned, area, body)
    or share_only(owned, area, body)
    or share_only(owned, area, body - 1)
}

pub fn implied_by(answer: Answer) -> Range {
  claim every body: Int { result.has(body) == is_true_of(answer, body) }
  claim every body: Int { result.as_printed().has(body) == agrees_with(answer, body) }
  claim anything.above <= result.above < result.up_to <= anything.up_to
  claim result.above % 5 == 0 and result.up_to % 5 == 0

  feel = answer.feel else return anything
  answer.garment.bands(answer.area).bodies_that_feel(feel)
}

// Whether no measurement agrees with both answers.
pub fn clash(one: Answer, other: Answer) -> Bool {
  claim result
    == (one.area == other.area
      and every body: Int { not (agrees_with(one, body) and agrees_with(other, body)) })

  if one.area != other.area { return false }
  shared = implied_by(one).as_printed().overlap(implied_by(other).as_printed())
  prove shared.is_empty() or (agrees_with(one, shared.up_to) and agrees_with(other, shared.up_to))
  shared.is_empty()
}

pub fn estimate(owned: Wardrobe, area: Area) -> Estimate {
  // A range has just the measurements that she could have, and has at least one.
  claim if result.range() is some(range) {
    not range.is_empty() and every body: Int { range.has(body) == could_measure(owned, area, body) }
  }

  claim if result.range() is some(range) {
    anything.above <= range.above and range.up_to <= anything.up_to
  }

  // A range with one end is just what some answer gives.
  claim if result is :within(range) and range.has_floor() != range.has_ceiling() {
    any answer in owned.answers { answer.area == area and implied_by(answer) == range }
  }

  // Ranges that overlap gain nothing from their lower ends.
  claim every body: Int {
    (result is :within(range) and range.has(body)) == all_are_true_of(owned, area, body)
  }

  // What's shown agrees with every answer, and is one measurement just if they share no other.
  claim if result is :within(range) {
    every body: Int {
      if range.has(body) { all_agree_with(owned, area, body) }
    }
  }

  claim every body: Int {
    (result is :about(border) and border == body) == share_only(owned, area, body)
  }

  // Otherwise they share none, and every answer that contradicts another is listed.
  claim if result is :impossible(_) {
    every body: Int {
      not all_agree_with(owned, area, body) and not could_measure(owned, area, body)
    }
  }

  claim if result is :impossible(clashing) {
    every answer: Answer {
      clashing.has(answer)
        == (answer.area == area
          and owned.answers.has(answer)
          and any other in owned.answers { clash(answer, other) })
    }
  }

  claim if result is :impossible(clashing) { not clashing.is_empty() }

  shared = shared_range(owned.answers, area)
  if not shared.is_empty() {
    // Ranges that overlap share at least two measurements.
    prove all_agree_with(owned, area, shared.up_to)
      and all_agree_with(owned, area, shared.up_to - 1)
    return :within(shared)
  }

  is_touching = owned.answers.all(
    answer => answer.area != area or implied_by(answer).as_printed().has(shared.up_to)
  )
  if is_touching { return :about(shared.up_to) }
  :impossible(
    owned.answers.filter(
      answer => answer.area == area and owned.answers.any(other => clash(answer, other))
    )
  )
}

fn shared_range(answers: [Answer], area: Area) -> Range {
  // Each end comes from some answer, so if the ends have crossed, those two answers clash.
  claim result.above == anything.above or any answer in answers {
    answer.area == area and implied_by(answer).above == result.above
  }

  claim result.up_to == anything.up_to or any answer in answers {
    answer.area == area and implied_by(answer).up_to == result.up_to
  }

  claim every answer in answers {
    if answer.area == area {
      implied_by(answer).above <= result.above and result.up_to <= implied_by(answer).up_to
    }
  }

  claim anything.above <= result.above and result.up_to <= anything.up_to
  claim result.above % 5 == 0 and result.up_to % 5 == 0

  var shared = anything
  for answer in answers {
    if answer.area == area { shared = shared.overlap(implied_by(answer)) }
  }

  shared
}
