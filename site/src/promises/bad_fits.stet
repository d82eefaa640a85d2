// The two cases in which a bad fit never moves her size the wrong way. Each has a file beside this
// one that shows it of her usual size.
import ../advice { advise }
import ../body { Area }
import ../catalog { Style }
import ../estimate { could_measure, estimate, is_true_of }
import ../forecast { can_be_tight }
import ../one_way { all_point, one_way_size }
import ../preference { Preference }
import ../range { anything }
import ../wardrobe { Answer, Wardrobe }
import ../way { Way }
import ./bad_fits_new_area {
  finds_the_same_right, her_usual_size_follows_a_new_area, learns_only_of,
  one_end_only_rules_out_more,
}
import ./bad_fits_one_way { her_usual_size_follows_one_way }
import ./close_and_roomy { every_fit_follows_her_usual }

// While her ranges are all "over", one more "too tight" never lowers her size. Nor does one more
// "baggy" raise it while they're all "at most".
pub proof fn a_bad_fit_never_misleads_one_way(
  before: Wardrobe,
  answer: Answer,
  style: Style,
  preference: Preference,
  way: Way,
) {
  require all_point(before, style, way) and answer.feel == way.feel
  claim if before.after(:tell(answer)) returns after
      and advise(before, style, preference) returns :buy(first, _)
      and advise(after, style, preference) returns :buy(second, _) {
    match way {
      :over => Int(second.size) >= Int(first.size)
      :at_most => Int(second.size) <= Int(first.size)
    }
  }

  if before.after(:tell(answer)) returns after
      and advise(before, style, preference) returns :buy(_, usual)
      and advise(after, style, preference) returns :buy(_, next) {
    her_usual_size_follows_one_way(before, after, answer, style, way)
    prove one_way_size(before, style) is not none
    prove way.sign * Int(next.size) >= way.sign * Int(usual.size)
    every_fit_follows_her_usual(before, after, style, preference, way)
  }
}

// Say that her answers have fixed both ends of some measurement where the style could be tight, and
// she then gives the first ones about another area. If those only show that she's over some size,
// as "too tight" does, she isn't sent to a smaller one. Nor does "baggy" send her to a larger one.
pub proof fn a_bad_fit_never_misleads_in_a_new_area(
  before: Wardrobe,
  after: Wardrobe,
  style: Style,
  preference: Preference,
  area: Area,
  way: Way,
) {
  require any other: Area {
    can_be_tight(style, other)
      and estimate(before, other).range() is some(range)
      and range.has_both_ends()
  }

  require learns_only_of(before, after, area) and finds_the_same_right(before, after, style)
  require estimate(after, area) is :within(range) and way.is_open(range)

  claim if advise(before, style, preference) returns :buy(first, _)
      and advise(after, style, preference) returns :buy(second, _) {
    match way {
      :over => Int(second.size) >= Int(first.size)
      :at_most => Int(second.size) <= Int(first.size)
    }
  }

  if advise(before, style, preference) returns :buy(_, usual)
      and advise(after, style, preference) returns :buy(_, next) {
    her_usual_size_follows_a_new_area(before, after, style, preference, area, way, usual, next)
    one_end_only_rules_out_more(before, after, style, area, way)
    every_fit_follows_her_usual(before, after, style, preference, way)
  }
}

// A bad fit in an area that wasn't known can't take the place of a "Right", so the rule above
// covers it.
pub proof fn a_first_bad_fit_changes_no_right(before: Wardrobe, answer: Answer, style: Style) {
  require estimate(before, answer.area) == :within(anything) and answer.feel != :right
  claim if before.after(:tell(answer)) returns after { finds_the_same_right(before, after, style) }

  if before.after(:tell(answer)) returns after {
    replaced = Answer { ..answer, feel: :right }
    prove could_measure(before, answer.area, anything.up_to)
      and not is_true_of(replaced, anything.up_to)
    prove every other: Answer {
      if other.feel == :right { after.answers.has(other) == before.answers.has(other) }
    }
  }
}
