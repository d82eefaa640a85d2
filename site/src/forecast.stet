// How a new garment will feel, as far as her answers can tell, and which sizes that rules out.
import ./body { Area }
import ./catalog { Garment, LabelSize, Style, lengths_are_alike_around, smaller_is_never_looser }
import ./estimate { could_measure, estimate, share_only }
import ./outlook { Outlook, outlook }
import ./wardrobe { Wardrobe }

pub fn forecast(owned: Wardrobe, garment: Garment, area: Area) -> Outlook? {
  require garment.style.covers(area)

  // Answers that clash get no forecast.
  claim (result is none) == (estimate(owned, area) is :impossible(_))

  // It allows for how the garment would feel on anyone who could have given the answers,
  claim every body: Int {
    if could_measure(owned, area, body) {
      result is some(it)
        and Int(it.tightest) <= Int(garment.bands(area).feel(body)) <= Int(it.loosest)
    }
  }

  // and is no vaguer than that.
  claim if result is some(it) {
    (any body: Int {
      could_measure(owned, area, body) and garment.bands(area).feel(body) == it.tightest
    })
      and (any body: Int {
        could_measure(owned, area, body) and garment.bands(area).feel(body) == it.loosest
      })
  }

  range = estimate(owned, area).range() else return none
  outlook(garment.bands(area), range)
}

pub fn can_be_tight(style: Style, area: Area) -> Bool { style.covers(area) and not area.is_length }

// Whether the garment is too tight in this area on everyone who could have given the answers.
pub fn must_pull(owned: Wardrobe, garment: Garment, area: Area) -> Bool {
  claim result
    == (can_be_tight(garment.style, area)
      and (any body: Int { could_measure(owned, area, body) })
      and every body: Int {
        if could_measure(owned, area, body) { garment.bands(area).feel(body) == :too_tight }
      })

  can_be_tight(garment.style, area) and forecast(owned, garment, area)?.loosest == :too_tight
}

// Whether it's too tight there on anyone who could have given them.
pub fn might_pull(owned: Wardrobe, garment: Garment, area: Area) -> Bool {
  claim result
    == (can_be_tight(garment.style, area) and any body: Int {
      could_measure(owned, area, body) and garment.bands(area).feel(body) == :too_tight
    })

  can_be_tight(garment.style, area) and forecast(owned, garment, area)?.tightest == :too_tight
}

// Whether it's baggy there on anyone who could have given them.
pub fn might_hang(owned: Wardrobe, garment: Garment, area: Area) -> Bool {
  claim result
    == (can_be_tight(garment.style, area) and any body: Int {
      could_measure(owned, area, body) and garment.bands(area).feel(body) == :too_loose
    })

  can_be_tight(garment.style, area) and forecast(owned, garment, area)?.loosest == :too_loose
}

pub fn is_ruled_out(owned: Wardrobe, garment: Garment) -> Bool {
  claim result == any area: Area { must_pull(owned, garment, area) }

  Area.all.any(area => must_pull(owned, garment, area))
}

// Whether a sleeve or a leg is short or too short on everyone who could have given the answers.
pub fn must_be_short(owned: Wardrobe, garment: Garment, area: Area) -> Bool {
  claim result
    == (area.is_length
      and garment.style.covers(area)
      and (any body: Int { could_measure(owned, area, body) })
      and every body: Int {
        if could_measure(owned, area, body) { garment.bands(area).feel(body) is :too_tight | :snug }
      })

  area.is_length
    and garment.style.covers(area)
    and forecast(owned, garment, area)?.loosest is some(:too_tight | :snug)
}

// On a border, a garment has its one feel, or both if its feel changes just there.
pub proof fn a_border_has_both_feels(owned: Wardrobe, garment: Garment, area: Area, body: Int) {
  require garment.style.covers(area) and share_only(owned, area, body)

  spec bands = garment.bands(area)
  claim forecast(owned, garment, area)
    == Outlook { tightest: bands.feel(body + 1), loosest: bands.feel(body) }
}

// Where a size must pull, so must every smaller one.
pub proof fn smaller_pulls_too(owned: Wardrobe, garment: Garment, area: Area, size: LabelSize) {
  require must_pull(owned, garment, area) and Int(size) <= Int(garment.size)
  claim must_pull(owned, Garment { ..garment, size }, area)

  smaller_is_never_looser(Garment { ..garment, size }, garment, area)
}

// Neither her limbs nor a garment's length has any bearing on whether its size is ruled out.
pub proof fn only_girths_rule_out(before: Wardrobe, after: Wardrobe, one: Garment, other: Garment) {
  require every area: Area {
    area.is_length or estimate(after, area) == estimate(before, area)
  }

  require one.style == other.style and one.size == other.size
  claim is_ruled_out(before, one) == is_ruled_out(after, other)

  prove every area: Area {
    must_pull(before, one, area) == must_pull(after, other, area)
  } by {
    if can_be_tight(one.style, area) { lengths_are_alike_around(one, other, area) }
  }
}
