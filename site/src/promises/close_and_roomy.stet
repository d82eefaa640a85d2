// What choosing a close or a roomy fit changes, and what it doesn't.
import ../advice { Advice, advise }
import ../body { Area }
import ../catalog { Garment, LabelSize, Style }
import ../forecast { is_ruled_out, must_pull, only_girths_rule_out, smaller_pulls_too }
import ../preference { Preference }
import ../wardrobe { Wardrobe }
import ../way { Way }

// Her choice of fit changes neither her usual size and length, nor whether she gets a size and why
// not.
pub proof fn the_choice_keeps_her_usual(owned: Wardrobe, style: Style, preference: Preference) {
  claim if advise(owned, style, preference) returns given
      and advise(owned, style, :as_designed) returns designed {
    designed == if given is :buy(_, usual) { Advice.buy(usual, usual) } else { given }
  }
}

// A close fit is one size down, unless there's none or it's sure to be too tight.
pub proof fn close_is_one_size_down(owned: Wardrobe, picked: Garment, usual: Garment) {
  require advise(owned, usual.style, :close) == :buy(picked, usual)

  spec can_go_down = any size: LabelSize {
    Int(size) == Int(usual.size) - 1
      and not is_ruled_out(owned, Garment { style: usual.style, size })
  }

  claim if can_go_down { Int(picked.size) == Int(usual.size) - 1 } else { picked == usual }
}

// A roomy fit is one size up, unless there's none.
pub proof fn roomy_is_one_size_up(owned: Wardrobe, picked: Garment, usual: Garment) {
  require advise(owned, usual.style, :roomy) == :buy(picked, usual)
  claim if usual.size == :xxxl { picked == usual } else { Int(picked.size) == Int(usual.size) + 1 }

  size = LabelSize.all.get(Int(usual.size) + 1) else return
  larger = Garment { style: usual.style, size }
  only_girths_rule_out(owned, owned, usual, Garment { style: usual.style, size: usual.size })
  prove every area: Area { not must_pull(owned, larger, area) } by {
    if must_pull(owned, larger, area) { smaller_pulls_too(owned, larger, area, usual.size) }
  }

  // Without this, the search is long.
  prove not is_ruled_out(owned, larger) and picked.size == size
}

// If her usual size doesn't move against `way`, nor does the size for any fit. For Close, that
// takes one more thing: "over" may only rule more sizes out, and "at most" only fewer.
pub proof fn every_fit_follows_her_usual(
  before: Wardrobe,
  after: Wardrobe,
  style: Style,
  preference: Preference,
  way: Way,
) {
  require every size: LabelSize {
    if is_ruled_out(after, Garment { style, size })
        != is_ruled_out(before, Garment { style, size }) {
      is_ruled_out(after, Garment { style, size }) == (way == :over)
    }
  }

  claim if advise(before, style, preference) returns :buy(first, usual)
      and advise(after, style, preference) returns :buy(second, next)
      and way.sign * Int(next.size) >= way.sign * Int(usual.size) {
    way.sign * Int(second.size) >= way.sign * Int(first.size)
  }

  if advise(before, style, preference) returns :buy(first, usual)
      and advise(after, style, preference) returns :buy(second, next) {
    if preference == :roomy {
      roomy_is_one_size_up(before, first, usual)
      roomy_is_one_size_up(after, second, next)
    }

    // If her usual size stays, so does the one below, and the condition above settles whether she
    // gets it.
    if preference == :close {
      close_is_one_size_down(before, first, usual)
      close_is_one_size_down(after, second, next)
    }
  }
}
