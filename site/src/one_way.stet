// Her size when her ranges all point one way, wherever the style could be tight. Those can't settle
// it, and she may be far from any of their ends.
import ./advice { advise, can_be_tight }
import ./body { Area }
import ./catalog { Style }
import ./estimate { estimate }
import ./fit { Feel }
import ./preference { Preference }
import ./range { Range }
import ./wardrobe { Answer, Wardrobe }

// `feel` is the answer that gives such a range.
pub table Way | feel: Feel {
  over        | :too_tight
  at_most     | :too_loose
}

fn Way.is_open(self, range: Range) -> Bool {
  if self == :over { not range.has_ceiling() } else { not range.has_floor() }
}

// An area that isn't known yet is open both ways.
pub fn all_point(owned: Wardrobe, style: Style, way: Way) -> Bool {
  Area.all.all(
    area => not can_be_tight(style, area)
      or (estimate(owned, area) is :within(range) and way.is_open(range))
  )
}

// While her ranges are all "over", one more "too tight" never lowers her size. Nor does one more
// "baggy" raise it while they're all "at most".
pub proof fn one_more_bad_fit_never_misleads(
  before: Wardrobe,
  answer: Answer,
  style: Style,
  preference: Preference,
  way: Way,
) {
  require all_point(before, style, way) and answer.feel == way.feel
  claim if before.after(:tell(answer)) returns after
      and advise(before, style, preference) returns :buy(first, _)
      and advise(after, style, preference) returns :buy(second, _) {
    match way {
      :over => Int(second.size) >= Int(first.size)
      :at_most => Int(second.size) <= Int(first.size)
    }
  }
}
