// All that the page remembers.
import json { Json }
import storage
import widgets/toasts
import ./advice { advise }
import ./body { Area }
import ./catalog { Garment, LabelSize, Style }
import ./corrections { relabeled, restored }
import ./estimate { estimate }
import ./example { example_wardrobe }
import ./units { Unit }
import ./wardrobe { Answer, Wardrobe }

data Choices { wanted: Style = :boiler_suit, unit: Unit = :centimeters }
Choices is Json

live choices = storage.slot("choices", Choices {})
live saved = storage.slot("wardrobe", Wardrobe())

// The example stands in for her wardrobe while it's shown, and is never saved.
var example: Wardrobe? = none

pub live owned = @example else @saved.value
pub live is_example = @example is not none
pub live is_unreadable = @saved.is_unreadable
pub live has_clashes = Area.all.any(area => estimate(@owned, area) is :impossible(_))
pub live unit = @choices.value.unit

// The style that she's thinking of buying.
pub live wanted = @choices.value.wanted
pub live advice = advise(@owned, @wanted)
pub live recommended: LabelSize? = if @advice is :buy(size) { size } else { none }

pub fn measure_in(chosen: Unit) { @choices.change(it => it.unit = chosen) }

pub fn want(style: Style) { @choices.change(it => it.wanted = style) }

fn update(changed: pure fn(Wardrobe) -> Wardrobe) {
  if @example is some(example) {
    @example = changed(example)
  } else {
    @saved.change(it => it = changed(it))
  }
}

pub fn tell(answer: Answer) { update(it => it.after(:tell(answer))) }

pub fn relabel(garment: Garment, size: LabelSize) { update(it => relabeled(it, garment, size)) }

pub action remove(garment: Garment) {
  overlap if running

  removed = @owned.answers_about(garment)
  update(it => it.after(:remove(garment)))
  if await toasts.show_with_button("Removed the {garment.title()}.", "Undo") {
    update(it => restored(it, removed))
  }
}

pub fn show_example(is_shown: Bool) {
  // An Undo that's still on offer would put its garment into the wrong wardrobe.
  remove.stop()
  @example = if is_shown { example_wardrobe() } else { none }
}
