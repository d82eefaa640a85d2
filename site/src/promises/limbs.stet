// Sleeves and legs aren't sent short, and cost her no comfort around the body.
import ../advice { advise, is_usual }
import ../body { Area }
import ../catalog { Garment, Style }
import ../estimate { could_measure, estimate }
import ../forecast { only_girths_rule_out }
import ../one_way { all_point, one_way_size, size_by }
import ../preference { Preference }
import ../ranking { rank, score }
import ../wardrobe { Wardrobe }
import ../way { Way }

// She's never sent sleeves or legs that are sure to be short, while that size comes longer.
pub proof fn never_short_if_it_comes_longer(
  owned: Wardrobe,
  preference: Preference,
  picked: Garment,
  usual: Garment,
  area: Area,
) {
  require advise(owned, picked.style, preference) == :buy(picked, usual) and picked.length != :tall
  require area.is_length and picked.style.covers(area)
  claim any body: Int {
    could_measure(owned, area, body) and picked.bands(area).feel(body) is not :too_tight | :snug
  }

  prove estimate(owned, area).range() is some(range) and could_measure(owned, area, range.up_to)
}

// Whatever she says of sleeves and legs, her usual size is just as comfortable around the body.
pub proof fn limbs_never_cost_comfort(
  before: Wardrobe,
  after: Wardrobe,
  first: Garment,
  second: Garment,
) {
  require every area: Area {
    area.is_length or estimate(after, area) == estimate(before, area)
  }

  require is_usual(before, first) and is_usual(after, second) and second.style == first.style

  spec kept = Garment { style: first.style, size: first.size }
  spec rival = Garment { style: first.style, size: second.size }
  claim rank(before, rival).misfit_around == rank(before, kept).misfit_around

  only_girths_decide(before, after, first.style)
  only_girths_rule_out(before, after, first, kept)
  only_girths_rule_out(before, after, rival, second)
  only_girths_are_scored(before, after, kept)
  only_girths_are_scored(before, after, rival)
}

proof fn only_girths_are_scored(before: Wardrobe, after: Wardrobe, garment: Garment) {
  require every area: Area {
    area.is_length or estimate(after, area) == estimate(before, area)
  }

  claim rank(before, garment).misfit_around == rank(after, garment).misfit_around

  prove every area: Area { score(before, garment, area) == score(after, garment, area) }
}

// Sleeves and legs have no say in her size when her ranges point one way.
proof fn only_girths_decide(before: Wardrobe, after: Wardrobe, style: Style) {
  require every area: Area {
    area.is_length or estimate(after, area) == estimate(before, area)
  }

  claim one_way_size(after, style) == one_way_size(before, style)

  prove every area: Area { size_by(after, style, area) == size_by(before, style, area) }
  prove every way: Way {
    all_point(after, style, way) == all_point(before, style, way)
  }
}
