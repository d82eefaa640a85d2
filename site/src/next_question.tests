import ./helpers { said, wardrobe_of }

test "she isn't asked about a garment that's already known to be baggy there" {
  owned = wardrobe_of([
    said(:jeans, :l, :waist, :right), said(:jeans, :l, :hips, :right),
    said(:skirt, :xxxl, :waist, :too_loose),
  ])
  expect next_question(owned, Garment { style: :skirt, size: :m })
    == NextQuestion { area: :hips, about: none }
}

test "she isn't asked about an area that's down to one measurement, though its feel is uncertain" {
  owned = wardrobe_of([
    said(:oxford, :m, :shoulders, :right), said(:oxford, :m, :chest, :right),
    said(:oxford, :m, :waist, :right), said(:oxford, :m, :arm, :right),
    said(:blazer, :m, :chest, :loose),
  ])
  shirt = Garment { style: :oxford, size: :m }
  expect forecast(owned, shirt, :chest)?.certain_feel() is none
  expect next_question(owned, shirt) is none
}
