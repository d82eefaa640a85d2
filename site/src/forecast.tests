import ./wardrobe { Answer }

// How far a shopper is from the standard M in one area, in thousandths.
type Build = Int where -200 <= it <= 400

test "a truthful shopper is never contradicted, and clothes feel as forecast" (
  builds: [Build; 7],
  clothes: List<Garment>,
  wanted: Garment,
) {
  medium = [390, 920, 760, 1000, 570, 590, 780]
  tape = List.filled_by(7, i => medium[i] * (1000 + builds[i]) / 1000)
  var owned = Wardrobe()
  for garment in clothes {
    for area in garment.style.areas() {
      feel = garment.bands(area).feel(tape[Int(area)])
      owned = owned.after(:tell(Answer { garment, area, feel }))
    }
  }

  for area in wanted.style.areas() {
    expected = forecast(owned, wanted, area) else panic("true answers can't clash")
    feel = wanted.bands(area).feel(tape[Int(area)])
    expect Int(expected.tightest) <= Int(feel) <= Int(expected.loosest)
  }
}
