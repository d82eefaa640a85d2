// All that the page remembers.
import json { Json }
import storage
import ./catalog { Style }

data Choices { wanted: Style = :boiler_suit }
Choices is Json

live choices = storage.slot("choices", Choices {})

// The style that she's thinking of buying.
pub live wanted = @choices.value.wanted

pub fn want(style: Style) { @choices.change(it => it.wanted = style) }
