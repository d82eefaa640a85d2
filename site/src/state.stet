// All that the page remembers.
import json { Json }
import storage
import widgets/toasts
import ./advice { advise }
import ./body { Area }
import ./catalog { Garment, Style }
import ./corrections { relabeled, restored }
import ./estimate { estimate }
import ./example { example_wardrobe }
import ./preference { Preference }
import ./units { Unit }
import ./wardrobe { Answer, Wardrobe }

data Choices {
  wanted: Style = :boiler_suit,
  unit: Unit = :centimeters,
  preference: Preference = :as_designed,
}

Choices is Json

const wardrobe_key = "wardrobe"

live choices = storage.slot("choices", Choices {})
live saved = storage.slot(wardrobe_key, Wardrobe())

// The example stands in for her wardrobe while it's shown, and is never saved.
var example: Wardrobe? = none

pub live owned = @example else @saved.value
pub live is_example = @example is not none
pub live is_unreadable = @saved.is_unreadable
pub live has_clashes = Area.all.any(area => estimate(@owned, area) is :impossible(_))
pub live unit = @choices.value.unit
pub live preference = @choices.value.preference

// The style that she's thinking of buying.
pub live wanted = @choices.value.wanted
pub live advice = advise(@owned, @wanted, @preference)
pub live recommended: Garment? = if @advice is :buy(garment, _) { garment } else { none }

pub fn measure_in(chosen: Unit) { @choices.change(it => it.unit = chosen) }

pub fn prefer(chosen: Preference) { @choices.change(it => it.preference = chosen) }

pub fn want(style: Style) { @choices.change(it => it.wanted = style) }

// Returns the wardrobe as it was, which is newer than the one on show if another tab has just
// saved.
fn update(changed: pure fn(Wardrobe) -> Wardrobe) -> ignorable Wardrobe {
  if @example is some(example) {
    @example = changed(example)
    return example
  }

  before = @saved.change(it => replace(edit it, changed(it)))

  // Someone who has never mentioned a garment has nothing saved, not even an empty list. After a
  // failed save, the slot needs what's stored to stay as it was.
  if @saved.value.answers.is_empty() and not @saved.has_failed {
    _ = Storage.set(:local, wardrobe_key, none)
  }

  before
}

// An answer about a listed garment is dropped if another tab has just taken that off the list.
pub fn tell(answer: Answer) {
  is_new = not @owned.has(answer.garment)
  update(it => if is_new or it.has(answer.garment) { it.after(:tell(answer)) } else { it })
}

pub fn relabel(garment: Garment, corrected: Garment) {
  update(it => relabeled(it, garment, corrected))
}

pub action remove(garment: Garment) {
  overlap if running

  is_hers = not @is_example
  removed = update(it => it.after(:remove(garment))).answers_about(garment)
  wants_it_back = await race(
    () => await toasts.show_with_button("Removed the {garment.title()}.", "Undo"),
    () => {
      await until not can_put_back(garment, is_hers)
      false
    },
  )
  if not wants_it_back { return }
  if is_hers {
    show_example(false)
    update(it => restored(it, removed))
  } else {
    @example = @example.map(it => restored(it, removed))
  }
}

// An Undo is withdrawn once the wardrobe that it's for has gone, or lists that style, size and
// length again, as hers may from any tab.
fn can_put_back(garment: Garment, is_hers: Bool) -> Bool {
  if is_hers { return not @saved.value.has(garment) }
  @example is some(example) and not example.has(garment)
}

pub fn show_example(is_shown: Bool) {
  @example = if is_shown { example_wardrobe() } else { none }
}
