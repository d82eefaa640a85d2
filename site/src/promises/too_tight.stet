// She's never sent something that can't go round her. `advise` claims the rule itself, and these
// are what it means for her.
import ../advice { advise }
import ../body { Area }
import ../catalog { Garment }
import ../estimate { all_agree_with, could_measure, estimate }
import ../forecast { can_be_tight, must_pull, only_girths_rule_out }
import ../preference { Preference }
import ../wardrobe { Answer, Wardrobe }

// She's never sent to buy something that she has said is too tight, in any length.
pub proof fn never_what_already_pulls(owned: Wardrobe, answer: Answer, preference: Preference) {
  require owned.answers.has(answer) and answer.feel == :too_tight and not answer.area.is_length
  claim if advise(owned, answer.garment.style, preference) returns :buy(garment, _) {
    garment.size != answer.garment.size
  }

  if advise(owned, answer.garment.style, preference) returns :buy(garment, _)
      and garment.size == answer.garment.size {
    only_girths_rule_out(owned, owned, garment, answer.garment)
    what_she_says_pulls_must_pull(owned, answer)
  }
}

proof fn what_she_says_pulls_must_pull(owned: Wardrobe, answer: Answer) {
  require owned.answers.has(answer) and answer.feel == :too_tight and not answer.area.is_length
  require estimate(owned, answer.area) is not :impossible(_)
  claim must_pull(owned, answer.garment, answer.area)

  range = estimate(owned, answer.area).range() else return
  prove all_agree_with(owned, answer.area, range.above + 1)
}

// What she's sent to buy can stretch round some measurement that agrees with all her answers.
pub proof fn the_cloth_can_reach(
  owned: Wardrobe,
  preference: Preference,
  garment: Garment,
  usual: Garment,
  area: Area,
) {
  require advise(owned, garment.style, preference) == :buy(garment, usual)
  require can_be_tight(garment.style, area)

  spec cut = garment.cut(area)
  claim any body: Int {
    could_measure(owned, area, body)
      and all_agree_with(owned, area, body)
      and body * 100 <= cut.measure * (100 + cut.stretch)
  }

  // The smallest body in her range is one.
  prove not must_pull(owned, garment, area)
  if estimate(owned, area).range() is some(range) {
    smallest = range.above + 1
    prove all_agree_with(owned, area, smallest)
  }
}
