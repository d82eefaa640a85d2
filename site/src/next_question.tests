import ./helpers { said, wardrobe_of }

test "she isn't asked about a garment that's already known to be baggy there" {
  owned = wardrobe_of([
    said(:jeans, :l, :waist, :right), said(:jeans, :l, :hips, :right),
    said(:skirt, :xxxl, :waist, :too_loose),
  ])
  expect next_question(owned, Garment { style: :skirt, size: :m })
    == NextQuestion { area: :hips, about: none }
}
