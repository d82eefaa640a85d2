// Her size when her ranges all point one way, wherever the style could be tight. Those can't settle
// it, and she may be far from any of their ends.
import ./body { Area }
import ./catalog { Garment, LabelSize, Style }
import ./estimate { estimate, is_true_of }
import ./forecast { can_be_tight, is_ruled_out, must_pull, smaller_pulls_too }
import ./misfit { distance, misfit }
import ./outlook { outlook }
import ./range { BodyRange, anything }
import ./wardrobe { Wardrobe }
import ./way { Way }

// An area that isn't known yet is open both ways.
pub fn all_point(owned: Wardrobe, style: Style, way: Way) -> Bool {
  // It's so just if she has only said "too tight" of those areas, or only "baggy".
  claim result == every answer in owned.answers {
    if can_be_tight(style, answer.area) { answer.feel is none or answer.feel == way.feel }
  }

  // Just those answers are true of the furthest measurement at the open end.
  spec far = if way == :over { anything.up_to } else { 1 }
  prove every area: Area {
    (estimate(owned, area) is :within(range) and range.has(far))
      == every answer in owned.answers { answer.area != area or is_true_of(answer, far) }
  }

  Area.all.all(
    area => not can_be_tight(style, area)
      or (estimate(owned, area) is :within(range) and way.is_open(range))
  )
}

// The largest size that any one area gives if they're all "over", and the smallest if "at most".
pub fn one_way_size(owned: Wardrobe, style: Style) -> LabelSize? {
  claim (result is not none)
    == ((any way: Way { all_point(owned, style, way) })
      and any area: Area { size_by(owned, style, area) is not none })
  claim if result is some(size) {
    any area: Area { size_by(owned, style, area) == size }
  }

  claim every way: Way {
    every area: Area {
      if all_point(owned, style, way) and size_by(owned, style, area) is some(other) {
        result is some(size) and way.sign * Int(size) >= way.sign * Int(other)
      }
    }
  }

  way = try Way.all.first_where(it => all_point(owned, style, it))
  sizes = Area.all.filter_map(area => size_by(owned, style, area))
  prove every area: Area {
    if size_by(owned, style, area) is some(size) { sizes.has(size) }
  }

  prove every other: Way {
    every area: Area {
      if all_point(owned, style, other) and size_by(owned, style, area) is not none { other == way }
    }
  }

  sizes.max_by(size => way.sign * Int(size))
}

// It's none if the style can't be tight there, or nothing is known.
pub fn size_by(owned: Wardrobe, style: Style, area: Area) -> LabelSize? {
  claim (result is none)
    == (not can_be_tight(style, area)
      or estimate(owned, area) is :impossible(_)
      or estimate(owned, area) == :within(anything))

  if not can_be_tight(style, area) { return none }
  range = try estimate(owned, area).range()
  if range == anything { none } else { size_for(style, area, range) }
}

// The size that she'd get if this range were all that's known.
pub fn size_for(style: Style, area: Area, range: BodyRange) -> LabelSize {
  require style.covers(area)
  claim every size: LabelSize {
    rank_by(Garment { style, size: result }, area, range)
      <= rank_by(Garment { style, size }, area, range)
  }

  LabelSize.all.min_by(size => rank_by(Garment { style, size }, area, range))
    else panic("there are seven sizes")
}

// Less is better, so a size that's sure to be too tight comes last.
data AreaRank { must_pull: Bool, misfit: Int, distance: Int, size: Int }
AreaRank is Ordered

fn rank_by(garment: Garment, area: Area, range: BodyRange) -> AreaRank {
  require garment.style.covers(area)

  cut = garment.cut(area)
  AreaRank {
    must_pull: outlook(garment.bands(area), range).loosest == :too_tight,
    misfit: misfit(cut, area, range),
    distance: distance(cut, area, range),
    size: Int(garment.size),
  }
}

// That size is only sure to be too tight if every size is.
pub proof fn it_is_allowed(owned: Wardrobe, allowed: Garment, size: LabelSize) {
  require one_way_size(owned, allowed.style) == size and allowed.length == :regular
  require not is_ruled_out(owned, allowed)
  claim not is_ruled_out(owned, Garment { ..allowed, size })

  prove every area: Area { not must_pull(owned, Garment { ..allowed, size }, area) } by {
    it_does_not_pull(owned, allowed, size, area)
  }
}

proof fn it_does_not_pull(owned: Wardrobe, allowed: Garment, size: LabelSize, area: Area) {
  require one_way_size(owned, allowed.style) == size and allowed.length == :regular
  require not must_pull(owned, allowed, area)
  claim not must_pull(owned, Garment { ..allowed, size }, area)

  if not must_pull(owned, Garment { ..allowed, size }, area) { return }
  :within(range) = estimate(owned, area) else return
  prove range.has_floor()
  prove all_point(owned, allowed.style, :over)
  own = size_for(allowed.style, area, range)
  prove size_by(owned, allowed.style, area) == own
  prove not rank_by(allowed, area, range).must_pull
  prove not rank_by(Garment { ..allowed, size: own }, area, range).must_pull
  smaller_pulls_too(owned, Garment { ..allowed, size }, area, own)
}
