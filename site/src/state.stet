// All that the page remembers.
import json { Json }
import storage
import ./catalog { Style }
import ./units { Unit }
import ./wardrobe { Answer, Wardrobe }

data Choices { wanted: Style = :boiler_suit, unit: Unit = :centimeters }
Choices is Json

live choices = storage.slot("choices", Choices {})
live saved = storage.slot("wardrobe", Wardrobe())

pub live owned = @saved.value
pub live unit = @choices.value.unit

// The style that she's thinking of buying.
pub live wanted = @choices.value.wanted

pub fn measure_in(chosen: Unit) { @choices.change(it => it.unit = chosen) }

pub fn want(style: Style) { @choices.change(it => it.wanted = style) }

pub fn tell(answer: Answer) { @saved.change(it => it = it.after(:tell(answer))) }
