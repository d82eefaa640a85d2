// All that the page remembers.
import json { Json }
import storage
import ./catalog { Style }
import ./wardrobe { Answer, Wardrobe }

data Choices { wanted: Style = :boiler_suit }
Choices is Json

live choices = storage.slot("choices", Choices {})
live saved = storage.slot("wardrobe", Wardrobe())

pub live owned = @saved.value

// The style that she's thinking of buying.
pub live wanted = @choices.value.wanted

pub fn want(style: Style) { @choices.change(it => it.wanted = style) }

pub fn tell(answer: Answer) { @saved.change(it => it = it.after(:tell(answer))) }
