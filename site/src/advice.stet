// Which size and length of a new garment to buy.
import ./body { Area }
import ./catalog { Garment, LabelSize, Style }
import ./estimate { estimate }
import ./forecast { can_be_tight, is_ruled_out, only_girths_rule_out }
import ./lengths { in_best_length }
import ./one_way { it_is_allowed, one_way_size }
import ./preference { Preference }
import ./range { anything }
import ./ranking { rank }
import ./wardrobe { Wardrobe }

// `usual` is what she'd be sent to buy if she liked the fit that the maker meant.
pub type Advice =
  | buy(garment: Garment, usual: Garment)
  | correct_answers  // Some answers clash, in an area that this style covers.
  | tell_more        // Nothing is known of any area where this style could be tight.
  | all_too_tight

pub fn advise(owned: Wardrobe, style: Style, preference: Preference) -> Advice {
  // A size that's certain to be too tight anywhere is never recommended.
  claim if result is :buy(garment, _) {
    garment.style == style and not is_ruled_out(owned, garment)
  }

  // Nor is it her usual size. If her ranges all point one way, one area decides that, and otherwise
  // none of the other sizes ranks better.
  claim if result is :buy(_, usual) { usual.style == style and not is_ruled_out(owned, usual) }
  claim if result is :buy(_, usual) and one_way_size(owned, style) is some(size) {
    usual.size == size
  }

  claim if result is :buy(_, usual) and one_way_size(owned, style) is none {
    every other: LabelSize {
      is_ruled_out(owned, Garment { style, size: other })
        or rank(owned, Garment { style, size: usual.size })
          <= rank(owned, Garment { style, size: other })
    }
  }

  // She gets the size that she'd like if it's made and isn't ruled out, and otherwise her usual
  // one.
  claim if result is :buy(garment, usual) {
    (garment == usual or Int(garment.size) == Int(usual.size) + preference.steps)
      and every size: LabelSize {
        if Int(size) == Int(usual.size) + preference.steps {
          (garment.size == size) == not is_ruled_out(owned, Garment { style, size })
        }
      }
  }

  // A close fit is never larger than her usual size, nor a roomy one smaller.
  claim if result is :buy(garment, usual) {
    match preference {
      :close => Int(garment.size) <= Int(usual.size)
      :as_designed => garment == usual
      :roomy => Int(garment.size) >= Int(usual.size)
    }
  }

  // Each is in its size's best length.
  claim if result is :buy(garment, usual) {
    garment == in_best_length(owned, Garment { style, size: garment.size })
      and usual == in_best_length(owned, Garment { style, size: usual.size })
  }

  // It takes some answer about an area where the style could be tight.
  claim if result is :buy(_, _) {
    any area: Area {
      can_be_tight(style, area) and estimate(owned, area) != :within(anything)
    }
  }

  // No size is recommended on the strength of answers that clash, and each refusal has its reason.
  claim (result is :correct_answers) == any area: Area {
    style.covers(area) and estimate(owned, area) is :impossible(_)
  }

  claim if result is :tell_more {
    every area: Area {
      if can_be_tight(style, area) { estimate(owned, area) == :within(anything) }
    }
  }

  claim if result is :all_too_tight {
    every size: LabelSize { is_ruled_out(owned, Garment { style, size }) }
  }

  if Area.all.any(area => style.covers(area) and estimate(owned, area) is :impossible(_)) {
    return :correct_answers
  }

  if not Area.all.any(
    area => can_be_tight(style, area) and estimate(owned, area) != :within(anything)
  ) {
    return :tell_more
  }

  allowed = LabelSize.all.filter(size => not is_ruled_out(owned, Garment { style, size }))
  if allowed.is_empty() { return :all_too_tight }
  best = if one_way_size(owned, style) is some(size) {
    proof it_is_allowed(owned, Garment { style, size: allowed[0] }, size)
    size
  } else {
    allowed.min_by(size => rank(owned, Garment { style, size })) else panic("it isn't empty")
  }

  regular = Garment { style, size: best }
  usual = in_best_length(owned, regular)
  proof only_girths_rule_out(owned, owned, regular, usual)

  preferred = Garment { style, size: preference.pick(usual.size, allowed) }
  if preferred.size == usual.size { return :buy(usual, usual) }
  picked = in_best_length(owned, preferred)
  proof only_girths_rule_out(owned, owned, preferred, picked)
  :buy(picked, usual)
}

pub spec fn is_usual(owned: Wardrobe, garment: Garment) -> Bool {
  advise(owned, garment.style, :as_designed) == :buy(garment, garment)
}
