// All that the page remembers.
import json { Json }
import storage
import widgets/toasts
import ./advice { advise }
import ./body { Area }
import ./catalog { Garment, LabelSize, Style }
import ./corrections { relabeled, restored }
import ./estimate { estimate }
import ./units { Unit }
import ./wardrobe { Answer, Wardrobe }

data Choices { wanted: Style = :boiler_suit, unit: Unit = :centimeters }
Choices is Json

live choices = storage.slot("choices", Choices {})
live saved = storage.slot("wardrobe", Wardrobe())

pub live owned = @saved.value
pub live has_clashes = Area.all.any(area => estimate(@owned, area) is :impossible(_))
pub live unit = @choices.value.unit

// The style that she's thinking of buying.
pub live wanted = @choices.value.wanted
pub live advice = advise(@owned, @wanted)
pub live recommended: LabelSize? = if @advice is :buy(size) { size } else { none }

pub fn measure_in(chosen: Unit) { @choices.change(it => it.unit = chosen) }

pub fn want(style: Style) { @choices.change(it => it.wanted = style) }

pub fn tell(answer: Answer) { @saved.change(it => it = it.after(:tell(answer))) }

pub fn relabel(garment: Garment, size: LabelSize) {
  @saved.change(it => it = relabeled(it, garment, size))
}

pub action remove(garment: Garment) {
  overlap if running

  removed = @owned.answers_about(garment)
  @saved.change(it => it = it.after(:remove(garment)))
  if await toasts.show_with_button("Removed the {garment.title()}.", "Undo") {
    @saved.change(it => it = restored(it, removed))
  }
}
