import random
import ./advice { advise }
import ./fit { Feel }
import ./helpers { said }
import ./model { Figure }
import ./preference { Preference }

// Made-up shoppers nearly always have some range with both ends, so these give one feel throughout.
test "with each bad fit, her size is the model's and never moves the wrong way" (
  seed: u32,
  style: Style,
) {
  set_time_limit(120s)
  way = each(Way.all)
  var rng = random.new(seed), owned = Wardrobe(), last = Map<Preference, Int>()
  for _ in 0..6 {
    area = model.areas(style)[rng.below(model.areas(style).size)]
    covering = Style.all.filter(it => model.areas(it).has(area))
    (other, size) = (covering[rng.below(covering.size)], LabelSize.all[rng.below(7)])

    // Sleeves and legs may be anything, and mustn't count.
    feel = if model.is_length(area) { Feel.all[rng.below(5)] } else { way.feel }
    owned = owned.after(:tell(said(other, size, area, feel)))
    figure = Figure(owned.answers)
    for preference in Preference.all {
      :buy(picked, usual) = advise(owned, style, preference) else continue
      moved = Int(picked.size) - last.get_or_insert(preference, Int(picked.size))
      expect if way == :over { moved >= 0 } else { moved <= 0 }
      expect usual.size == figure.best_size(style)
      last[preference] = Int(picked.size)
    }
  }
}
