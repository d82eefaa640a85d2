// Why one more bad fit never moves her usual size the wrong way, while her ranges all point one
// way. bad_fits.stet has the rule that this serves.
import ../body { Area }
import ../catalog { Garment, LabelSize, Style, lengths_are_alike_around }
import ../estimate { estimate, implied_by, is_true_of }
import ../forecast { can_be_tight, is_ruled_out, must_pull }
import ../one_way { all_point, one_way_size, size_by, size_for }
import ../range { Range, anything }
import ../wardrobe { Answer, Wardrobe }
import ../way { Way }

// Each answer that gives such a range. Around the body, a Regular stands for every length.
fn bad_fits(area: Area, way: Way) -> List<Answer> {
  claim every answer: Answer {
    if answer.area == area and answer.feel == way.feel and answer.garment.length == :regular {
      result.has(answer)
    }
  }

  var answers = List<Answer>()
  for at, style in Style.all {
    invariant every answer: Answer {
      if answer.area == area
          and answer.feel == way.feel
          and answer.garment.length == :regular
          and Int(answer.garment.style) < at {
        answers.has(answer)
      }
    }

    if not style.covers(area) { continue }
    added =
      LabelSize.all.map(size => Answer { garment: Garment { style, size }, area, feel: way.feel })
    prove every size: LabelSize {
      added[Int(size)] == Answer { garment: Garment { style, size }, area, feel: way.feel }
    }

    answers.extend(added)
  }

  answers
}

// Whether, of any two bad fits, the one that says more never gives a size that's the wrong way.
fn keeps_order(style: Style, area: Area, way: Way) -> Bool {
  require style.covers(area)
  claim if result {
    every one in bad_fits(area, way) {
      every other in bad_fits(area, way) {
        if implied_by(other).is_within(implied_by(one)) {
          way.sign * Int(size_for(style, area, implied_by(other)))
            >= way.sign * Int(size_for(style, area, implied_by(one)))
        }
      }
    }
  }

  ranges = bad_fits(area, way).map(answer => implied_by(answer))
  places = ranges.map(range => way.sign * Int(size_for(style, area, range)))
  for one in 0..ranges.size {
    for other in 0..ranges.size {
      if ranges[other].is_within(ranges[one]) and places[other] < places[one] { return false }
    }
  }

  true
}

// That depends on the catalog's numbers, so the build tries every pair. A proof sees only a
// constant's value, and learns what that means from the claim on its type.
const trial = try_every_pair()

type Trial { has_passed: Bool }
  claim if @has_passed {
    every style: Style {
      every area: Area {
        every way: Way {
          if can_be_tight(style, area) { keeps_order(style, area, way) }
        }
      }
    }
  }

fn try_every_pair() -> Trial {
  for style in Style.all {
    for area in Area.all {
      if can_be_tight(style, area)
          and not (keeps_order(style, area, :over) and keeps_order(style, area, :at_most)) {
        return Trial { has_passed: false }
      }
    }
  }

  Trial { has_passed: true }
}

// So each range with one end is among those that were tried.
proof fn a_bad_fit_gives(owned: Wardrobe, area: Area, way: Way, range: Range) {
  require estimate(owned, area) == :within(range) and way.is_open(range) and range != anything
  require not area.is_length
  claim any answer in bad_fits(area, way) { implied_by(answer) == range }

  answer = owned.answers.first_where(it => it.area == area and implied_by(it) == range) else return
  regular = Garment { ..answer.garment, length: :regular }
  lengths_are_alike_around(answer.garment, regular, area)
  prove answer.feel == way.feel
  prove bad_fits(area, way).has(Answer { ..answer, garment: regular })
    and implied_by(Answer { ..answer, garment: regular }) == range
}

// One more bad fit leaves an area's range open the same way, and no wider.
proof fn it_only_narrows(
  before: Wardrobe,
  after: Wardrobe,
  answer: Answer,
  area: Area,
  way: Way,
  range: Range,
) {
  require identical(after, before.after(:tell(answer))) and answer.feel == way.feel
  require estimate(before, area) == :within(range) and way.is_open(range)
  claim estimate(after, area) is :within(next) and way.is_open(next) and next.is_within(range)

  // Every answer is true of the furthest measurement at the open end, so nothing can clash.
  far = if way == :over { anything.up_to } else { 1 }
  prove range.has(far)
  prove every other in before.answers {
    if other.area == area { is_true_of(other, far) }
  }

  prove every other in after.answers {
    if other.area == area { is_true_of(other, far) }
  }

  prove estimate(after, area) is :within(next) and next.has(far)
  :within(next) = estimate(after, area) else return
  prove every other in before.answers {
    if other.area == area and other.feel is not none { after.answers.has(other) }
  }

  prove range.has(next.above + 1) and range.has(next.up_to)
}

proof fn no_area_turns_back(
  before: Wardrobe,
  after: Wardrobe,
  answer: Answer,
  style: Style,
  area: Area,
  way: Way,
) {
  require identical(after, before.after(:tell(answer))) and answer.feel == way.feel
  require all_point(before, style, way)
  claim if size_by(before, style, area) is some(first) {
    size_by(after, style, area) is some(second) and way.sign * Int(second) >= way.sign * Int(first)
  }

  if size_by(before, style, area) is none { return }
  :within(range) = estimate(before, area) else return
  it_only_narrows(before, after, answer, area, way, range)
  :within(next) = estimate(after, area) else return
  a_bad_fit_gives(before, area, way, range)
  a_bad_fit_gives(after, area, way, next)
  prove trial.has_passed
  prove keeps_order(style, area, way)
}

pub proof fn her_usual_size_follows_one_way(
  before: Wardrobe,
  after: Wardrobe,
  answer: Answer,
  style: Style,
  way: Way,
) {
  require identical(after, before.after(:tell(answer))) and answer.feel == way.feel
  require all_point(before, style, way)
  claim all_point(after, style, way)
  claim if one_way_size(before, style) is some(first) {
    one_way_size(after, style) is some(second) and way.sign * Int(second) >= way.sign * Int(first)
  }

  claim every size: LabelSize {
    if is_ruled_out(before, Garment { style, size }) {
      is_ruled_out(after, Garment { style, size })
    }
  }

  claim every size: LabelSize {
    way == :over or not is_ruled_out(after, Garment { style, size })
  }

  prove every area: Area {
    if can_be_tight(style, area) {
      estimate(before, area) is :within(range)
        and estimate(after, area) is :within(next)
        and way.is_open(next)
        and next.is_within(range)
    }
  } by {
    if can_be_tight(style, area) and estimate(before, area) is :within(range) {
      it_only_narrows(before, after, answer, area, way, range)
    }
  }

  prove every size: LabelSize {
    every area: Area {
      (not must_pull(before, Garment { style, size }, area)
          or must_pull(after, Garment { style, size }, area))
        and (way == :over or not must_pull(after, Garment { style, size }, area))
    }
  }

  first = one_way_size(before, style) else return
  deciding = Area.all.first_where(area => size_by(before, style, area) == first) else return
  no_area_turns_back(before, after, answer, style, deciding, way)
}
