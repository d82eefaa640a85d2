import ./model

test "a cut follows from the size, the brand's habit and the style" {
  shirt = Garment { style: :oxford, size: :m }
  expect shirt.cut(:chest) == Cut { measure: 1000, ease: 80, stretch: 0 }
  jeans = Garment { style: :jeans, size: :l }
  expect jeans.cut(:hips) == Cut { measure: 1000, ease: -20, stretch: 12 }
  expect jeans.cut(:waist) == Cut { measure: 780, ease: 0, stretch: 6 }
  coat = Garment { style: :coat, size: :xs }
  expect coat.cut(:arm) == Cut { measure: 625, ease: 30, stretch: 0 }
}

test "a Petite or a Tall differs just in its sleeves and legs" {
  suits = Length.all.map(length => Garment { style: :boiler_suit, size: :m, length })
  expect suits.map(suit => suit.label()) == ["M Petite", "M", "M Tall"]
  expect suits.map(suit => suit.cut(:arm).measure) == [570, 600, 630]
  expect suits.map(suit => suit.cut(:leg).intended_body()) == [740, 780, 820]
  expect suits.map(suit => suit.cut(:waist).measure) == [840, 840, 840]
}

test "a style is only asked about where it touches the body" {
  expect Style.skirt.areas() == [:waist, :hips]
  expect Style.tee.areas() == [:shoulders, :chest, :waist]
  expect Style.boiler_suit.areas() == Area.all
}

test "each size of every style is larger all over than the one before" {
  for style in Style.all {
    for area in style.areas() {
      all_bands = LabelSize.all.map(size => Garment { style, size }.bands(area))
      for i in 1..all_bands.size {
        (smaller, larger) = (all_bands[i - 1], all_bands[i])
        expect smaller.loose < larger.loose and smaller.snug < larger.snug
      }
    }
  }
}

test "every cut has the numbers in the model's chart, and feels as the model says on every body" {
  style = each(Style.all)
  expect style.lengths() == model.lengths(style)
  garment = Garment { style, size: each(LabelSize.all), length: each(style.lengths()) }
  expect garment.style.areas() == model.areas(garment.style)
  for area in garment.style.areas() {
    expect garment.cut(area) == model.cut(garment, area)
    bands = garment.bands(area)
    for body in model.tape { expect bands.feel(body) == model.feel(garment, area, body) }
  }
}
