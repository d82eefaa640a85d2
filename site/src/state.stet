// All that the page remembers.
import json { Json }
import storage
import widgets/toasts
import ./advice { advise }
import ./body { Area }
import ./catalog { Garment, Style }
import ./corrections { relabeled, restored }
import ./estimate { estimate }
import ./example { example_wardrobe }
import ./preference { Preference }
import ./units { Unit }
import ./wardrobe { Answer, Wardrobe }

data Choices {
  wanted: Style = :boiler_suit,
  unit: Unit = :centimeters,
  preference: Preference = :as_designed,
}

Choices is Json

const wardrobe_key = "wardrobe"

live choices = storage.slot("choices", Choices {})
live saved = storage.slot(wardrobe_key, Wardrobe())

// There are two wardrobes, and one is on show. The example is never saved, and starts afresh each
// time that it's shown.
type Whose = hers | example

var on_show = Whose.hers
var example = Wardrobe()

pub live owned = wardrobe_for(@on_show)
pub live is_example = @on_show == :example
pub live is_unreadable = @saved.is_unreadable
pub live has_clashes = Area.all.any(area => estimate(@owned, area) is :impossible(_))
pub live unit = @choices.value.unit
pub live preference = @choices.value.preference

// The style that she's thinking of buying.
pub live wanted = @choices.value.wanted
pub live advice = advise(@owned, @wanted, @preference)
pub live recommended: Garment? = if @advice is :buy(garment, _) { garment } else { none }

pub fn measure_in(chosen: Unit) { @choices.change(it => it.unit = chosen) }

pub fn prefer(chosen: Preference) { @choices.change(it => it.preference = chosen) }

pub fn want(style: Style) { @choices.change(it => it.wanted = style) }

pub fn show_example() {
  @example = example_wardrobe()
  @on_show = :example
}

pub fn show_her_own() { @on_show = :hers }

fn wardrobe_for(whose: Whose) -> Wardrobe {
  match whose {
    :hers => @saved.value
    :example => @example
  }
}

// Every change to either wardrobe comes through here, whichever is on show. It returns the wardrobe
// as it was, which is newer than what this tab had if another has just saved.
fn update(whose: Whose, changed: pure fn(Wardrobe) -> Wardrobe) -> ignorable Wardrobe {
  if whose == :example { return replace(edit @example, changed(@example)) }
  before = @saved.change(it => replace(edit it, changed(it)))

  // Someone who has never mentioned a garment has nothing saved, not even an empty list. After a
  // failed save, the slot needs what's stored to stay as it was.
  if @saved.value.answers.is_empty() and not @saved.has_failed {
    _ = Storage.set(:local, wardrobe_key, none)
  }

  before
}

// An answer about a listed garment is dropped if another tab has just taken that off the list.
pub fn tell(answer: Answer) {
  is_new = not @owned.has(answer.garment)
  update(@on_show, it => if is_new or it.has(answer.garment) {
    it.after(:tell(answer))
  } else {
    it
  })
}

pub fn relabel(garment: Garment, corrected: Garment) {
  update(@on_show, it => relabeled(it, garment, corrected))
}

pub action remove(garment: Garment) {
  overlap if running

  // The other wardrobe may be on show by the time that she presses Undo.
  whose = @on_show
  removed = update(whose, it => it.after(:remove(garment))).answers_about(garment)
  wants_it_back = await race(
    () => await toasts.show_with_button("Removed the {garment.title()}.", "Undo"),
    () => {
      await until not can_put_back(whose, garment)
      false
    },
  )
  if not wants_it_back { return }
  update(whose, it => restored(it, removed))

  // She's shown what she has put back.
  if whose == :hers { show_her_own() }
}

// An Undo is withdrawn once its wardrobe lists that style, size and length again, as hers may from
// any tab. One of the example's also ends when she leaves the example.
fn can_put_back(whose: Whose, garment: Garment) -> Bool {
  (whose == :hers or @is_example) and not wardrobe_for(whose).has(garment)
}
