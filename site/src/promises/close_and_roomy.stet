// What choosing a close or a roomy fit changes, and what it doesn't.
import ../advice { Advice, advise }
import ../body { Area }
import ../catalog { Garment, LabelSize, Style }
import ../forecast { is_ruled_out, must_pull, only_girths_rule_out, smaller_pulls_too }
import ../preference { Preference }
import ../wardrobe { Wardrobe }

// Her choice of fit changes neither her usual size and length, nor whether she gets a size and why
// not.
pub proof fn the_choice_keeps_her_usual(owned: Wardrobe, style: Style, preference: Preference) {
  claim if advise(owned, style, preference) returns given
      and advise(owned, style, :as_designed) returns designed {
    designed == if given is :buy(_, usual) { Advice.buy(usual, usual) } else { given }
  }
}

// A close fit is one size down, unless there's none or it's sure to be too tight.
pub proof fn close_is_one_size_down(owned: Wardrobe, picked: Garment, usual: Garment) {
  require advise(owned, usual.style, :close) == :buy(picked, usual)

  spec can_go_down = any size: LabelSize {
    Int(size) == Int(usual.size) - 1
      and not is_ruled_out(owned, Garment { style: usual.style, size })
  }

  claim if can_go_down { Int(picked.size) == Int(usual.size) - 1 } else { picked == usual }
}

// A roomy fit is one size up, unless there's none.
pub proof fn roomy_is_one_size_up(owned: Wardrobe, picked: Garment, usual: Garment) {
  require advise(owned, usual.style, :roomy) == :buy(picked, usual)
  claim if usual.size == :xxxl { picked == usual } else { Int(picked.size) == Int(usual.size) + 1 }

  size = LabelSize.all.get(Int(usual.size) + 1) else return
  larger = Garment { style: usual.style, size }
  only_girths_rule_out(owned, owned, usual, Garment { style: usual.style, size: usual.size })
  prove every area: Area { not must_pull(owned, larger, area) } by {
    if must_pull(owned, larger, area) { smaller_pulls_too(owned, larger, area, usual.size) }
  }

  // Without this, the search is long.
  prove not is_ruled_out(owned, larger) and picked.size == size
}
