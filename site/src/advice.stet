// Which size and length of a new garment to buy.
import ./body { Area }
import ./catalog { Garment, LabelSize, Style }
import ./estimate { could_measure, estimate, is_true_of }
import ./forecast {
  can_be_tight, forecast, is_ruled_out, must_pull, only_girths_rule_out, smaller_pulls_too,
}
import ./lengths { in_best_length, one_end_is_not_counted }
import ./misfit { an_end_never_attracts, one_sided_misfit }
import ./one_way { it_is_allowed, one_way_size }
import ./preference { Preference }
import ./promises/close_and_roomy { close_is_one_size_down, roomy_is_one_size_up }
import ./range { Range, anything }
import ./ranking { Score, has_found_right, is_measured_for, rank, score }
import ./wardrobe { Answer, Wardrobe }

// `usual` is what she'd be sent to buy if she liked the fit that the maker meant.
pub type Advice =
  | buy(garment: Garment, usual: Garment)
  | correct_answers  // Some answers clash, in an area that this style covers.
  | tell_more        // Nothing is known of any area where this style could be tight.
  | all_too_tight

pub fn advise(owned: Wardrobe, style: Style, preference: Preference) -> Advice {
  // A size that's certain to be too tight anywhere is never recommended.
  claim if result is :buy(garment, _) {
    garment.style == style and not is_ruled_out(owned, garment)
  }

  // Nor is it her usual size. If her ranges all point one way, one area decides that, and otherwise
  // none of the other sizes ranks better.
  claim if result is :buy(_, usual) { usual.style == style and not is_ruled_out(owned, usual) }
  claim if result is :buy(_, usual) and one_way_size(owned, style) is some(size) {
    usual.size == size
  }

  claim if result is :buy(_, usual) and one_way_size(owned, style) is none {
    every other: LabelSize {
      is_ruled_out(owned, Garment { style, size: other })
        or rank(owned, Garment { style, size: usual.size })
          <= rank(owned, Garment { style, size: other })
    }
  }

  // She gets the size that she'd like if it's made and isn't ruled out, and otherwise her usual
  // one.
  claim if result is :buy(garment, usual) {
    (garment == usual or Int(garment.size) == Int(usual.size) + preference.steps)
      and every size: LabelSize {
        if Int(size) == Int(usual.size) + preference.steps {
          (garment.size == size) == not is_ruled_out(owned, Garment { style, size })
        }
      }
  }

  // A close fit is never larger than her usual size, nor a roomy one smaller.
  claim if result is :buy(garment, usual) {
    match preference {
      :close => Int(garment.size) <= Int(usual.size)
      :as_designed => garment == usual
      :roomy => Int(garment.size) >= Int(usual.size)
    }
  }

  // Each is in its size's best length.
  claim if result is :buy(garment, usual) {
    garment == in_best_length(owned, Garment { style, size: garment.size })
      and usual == in_best_length(owned, Garment { style, size: usual.size })
  }

  // It takes some answer about an area where the style could be tight.
  claim if result is :buy(_, _) {
    any area: Area {
      can_be_tight(style, area) and estimate(owned, area) != :within(anything)
    }
  }

  // No size is recommended on the strength of answers that clash, and each refusal has its reason.
  claim (result is :correct_answers) == any area: Area {
    style.covers(area) and estimate(owned, area) is :impossible(_)
  }

  claim if result is :tell_more {
    every area: Area {
      if can_be_tight(style, area) { estimate(owned, area) == :within(anything) }
    }
  }

  claim if result is :all_too_tight {
    every size: LabelSize { is_ruled_out(owned, Garment { style, size }) }
  }

  if Area.all.any(area => style.covers(area) and estimate(owned, area) is :impossible(_)) {
    return :correct_answers
  }

  if not Area.all.any(
    area => can_be_tight(style, area) and estimate(owned, area) != :within(anything)
  ) {
    return :tell_more
  }

  allowed = LabelSize.all.filter(size => not is_ruled_out(owned, Garment { style, size }))
  if allowed.is_empty() { return :all_too_tight }
  best = if one_way_size(owned, style) is some(size) {
    proof it_is_allowed(owned, Garment { style, size: allowed[0] }, size)
    size
  } else {
    allowed.min_by(size => rank(owned, Garment { style, size })) else panic("it isn't empty")
  }

  regular = Garment { style, size: best }
  usual = in_best_length(owned, regular)
  proof only_girths_rule_out(owned, owned, regular, usual)

  preferred = Garment { style, size: preference.pick(usual.size, allowed) }
  if preferred.size == usual.size { return :buy(usual, usual) }
  picked = in_best_length(owned, preferred)
  proof only_girths_rule_out(owned, owned, preferred, picked)
  :buy(picked, usual)
}

pub spec fn is_usual(owned: Wardrobe, garment: Garment) -> Bool {
  advise(owned, garment.style, :as_designed) == :buy(garment, garment)
}

spec fn finds_the_same_right(before: Wardrobe, after: Wardrobe, style: Style) -> Bool {
  every size: LabelSize {
    has_found_right(after, Garment { style, size })
      == has_found_right(before, Garment { style, size })
  }
}

// A bad fit in an area that wasn't known can't take the place of a "Right", so the next rule covers
// it.
pub proof fn a_first_bad_fit_changes_no_right(before: Wardrobe, answer: Answer, style: Style) {
  require estimate(before, answer.area) == :within(anything) and answer.feel != :right
  claim if before.after(:tell(answer)) returns after { finds_the_same_right(before, after, style) }

  if before.after(:tell(answer)) returns after {
    replaced = Answer { ..answer, feel: :right }
    prove could_measure(before, answer.area, anything.up_to)
      and not is_true_of(replaced, anything.up_to)
    prove every other: Answer {
      if other.feel == :right { after.answers.has(other) == before.answers.has(other) }
    }
  }
}

// Say that her answers have fixed both ends of some measurement where the style could be tight, and
// she then gives the first ones about another area. If those only show that she's over some size,
// as "too tight" does, she isn't sent to a smaller one. Nor does "baggy" send her to a larger one.
pub proof fn a_bad_fit_never_misleads(
  before: Wardrobe,
  after: Wardrobe,
  style: Style,
  preference: Preference,
  area: Area,
) {
  require any other: Area {
    can_be_tight(style, other)
      and estimate(before, other).range() is some(range)
      and range.has_both_ends()
  }

  require estimate(before, area) == :within(anything)
  require every other: Area {
    other == area or estimate(after, other) == estimate(before, other)
  }

  require finds_the_same_right(before, after, style)

  claim if advise(before, style, preference) returns :buy(first, _)
      and advise(after, style, preference) returns :buy(second, _)
      and estimate(after, area) is :within(range) {
    (range.has_ceiling() or Int(second.size) >= Int(first.size))
      and (range.has_floor() or Int(second.size) <= Int(first.size))
  }

  if advise(before, style, preference) returns :buy(first, usual)
      and advise(after, style, preference) returns :buy(second, next)
      and estimate(after, area) is :within(range)
      and not range.has_both_ends() {
    her_usual_size_is_never_misled(before, after, style, preference, area, usual, next)
    if preference == :roomy {
      roomy_is_one_size_up(before, first, usual)
      roomy_is_one_size_up(after, second, next)
    }

    // "Over" can only rule out the size below her usual one, and "at most" can't change that.
    if preference == :close {
      close_is_one_size_down(before, first, usual)
      close_is_one_size_down(after, second, next)
      size = LabelSize.all.get(Int(usual.size) - 1) else return
      smaller = Garment { style, size }
      one_end_only_adds_its_misfit(before, after, smaller, area, range)
      prove range.has_floor() or not must_pull(after, smaller, area)
    }
  }
}

proof fn her_usual_size_is_never_misled(
  before: Wardrobe,
  after: Wardrobe,
  style: Style,
  preference: Preference,
  area: Area,
  first: Garment,
  second: Garment,
) {
  require any other: Area {
    can_be_tight(style, other)
      and estimate(before, other).range() is some(range)
      and range.has_both_ends()
  }

  require estimate(before, area) == :within(anything)
  require every other: Area {
    other == area or estimate(after, other) == estimate(before, other)
  }

  require finds_the_same_right(before, after, style)
  require advise(before, style, preference) is :buy(_, usual) and usual == first
  require advise(after, style, preference) is :buy(_, usual) and usual == second

  spec size = first.size
  spec next = second.size
  claim if estimate(after, area) is :within(range) {
    (range.has_ceiling() or Int(next) >= Int(size))
      and (range.has_floor() or Int(next) <= Int(size))
  }

  :within(range) = estimate(after, area) else return
  if size == next or range.has_both_ends() { return }
  spec kept = Garment { style, size }
  spec rival = Garment { style, size: next }
  one_end_only_adds_its_misfit(before, after, kept, area, range)
  one_end_only_adds_its_misfit(before, after, rival, area, range)

  only_girths_rule_out(before, before, first, kept)
  only_girths_rule_out(after, after, second, rival)

  // She has a range with both ends, so it's the ranking that decides.
  prove one_way_size(before, style) is none and one_way_size(after, style) is none

  // A size on the wrong side lost to hers before, and has gained nothing on it.
  prove not is_ruled_out(before, rival)
  prove rank(after, kept).2 == rank(before, kept).2
    and rank(after, rival).2 == rank(before, rival).2
  prove rank(before, kept) < rank(before, rival)
  if (not range.has_ceiling() and Int(next) < Int(size))
      or (not range.has_floor() and Int(next) > Int(size)) {
    if must_pull(after, kept, area) { smaller_pulls_too(after, kept, area, next) }

    // The new range adds at least as much to its misfit as to hers.
    if can_be_tight(style, area) and range != anything {
      an_end_never_attracts(kept, next, area, range)
    }
  }
}

proof fn one_end_only_adds_its_misfit(
  before: Wardrobe,
  after: Wardrobe,
  garment: Garment,
  area: Area,
  range: Range,
) {
  require is_measured_for(before, garment.style) and estimate(before, area) == :within(anything)
  require estimate(after, area) == :within(range) and not range.has_both_ends()
  require every other: Area {
    other == area or estimate(after, other) == estimate(before, other)
  }

  spec added = if can_be_tight(garment.style, area) {
    one_sided_misfit(garment, area, range)
  } else {
    0
  }

  claim rank(after, garment).0 == rank(before, garment).0 + added
  claim rank(after, garment).1 == rank(before, garment).1
  claim rank(after, garment).3 == rank(before, garment).3
  claim rank(after, garment).4 == rank(before, garment).4
  claim is_ruled_out(after, garment)
    == (is_ruled_out(before, garment) or must_pull(after, garment, area))

  one_end_is_not_counted(before, after, garment, area)
  prove is_measured_for(after, garment.style)
  one_score_moves_the_rank(before, after, garment, area)
  prove not must_pull(before, garment, area)
  prove every other: Area {
    other == area or must_pull(after, garment, other) == must_pull(before, garment, other)
  } by {
    if other != area and can_be_tight(garment.style, other) {
      prove forecast(after, garment, other) == forecast(before, garment, other)
    }
  }
}

proof fn one_score_moves_the_rank(before: Wardrobe, after: Wardrobe, garment: Garment, area: Area) {
  require score(before, garment, area) == Score {}
  require every other: Area {
    other == area or score(after, garment, other) == score(before, garment, other)
  }

  claim rank(after, garment).0 == rank(before, garment).0 + score(after, garment, area).misfit
  claim rank(after, garment).3 == rank(before, garment).3 + score(after, garment, area).distance
}
