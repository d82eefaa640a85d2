import ./helpers { said, wardrobe_of }

test "answering again replaces the answer, and doesn't move the garment" {
  (shirt, jeans) = (said(:oxford, :m, :chest, :snug), said(:jeans, :m, :hips, :right))
  corrected = said(:oxford, :m, :chest, :loose)
  owned = wardrobe_of([shirt, jeans, corrected])
  expect owned.answers_about(shirt.garment) == [corrected]
  expect owned.garments() == [shirt.garment, jeans.garment]
}

test "two sizes of one style are two garments" {
  (small, large) = (said(:oxford, :s, :chest, :snug), said(:oxford, :l, :chest, :loose))
  owned = wardrobe_of([large, small])
  expect owned.garments() == [small.garment, large.garment]
  expect owned.after(:remove(small.garment)) == wardrobe_of([large])
}

test "a wardrobe reads back as it was saved" (answers: List<Answer>) {
  owned = wardrobe_of(answers)
  expect json.try_decode<Wardrobe>(json.encode(owned)) == owned
}
