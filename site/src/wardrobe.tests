import ./helpers { said, wardrobe_of }

test "answering again replaces the answer, and doesn't move the garment" {
  (shirt, jeans) = (said(:oxford, :m, :chest, :snug), said(:jeans, :m, :hips, :right))
  corrected = said(:oxford, :m, :chest, :loose)
  owned = wardrobe_of([shirt, jeans, corrected])
  expect owned.answers_about(shirt.garment) == [corrected]
  expect owned.garments() == [shirt.garment, jeans.garment]
}

test "two sizes of one style are two garments" {
  (small, large) = (said(:oxford, :s, :chest, :snug), said(:oxford, :l, :chest, :loose))
  owned = wardrobe_of([large, small])
  expect owned.garments() == [small.garment, large.garment]
  expect owned.after(:remove(small.garment)) == wardrobe_of([large])
}

test "garments are listed by style, then size, then length, and each length is a garment" {
  in_order = [
    said(:jeans, :l, :leg, none, length: :tall),
    said(:chinos, :s, :leg, none, length: :tall),
    said(:chinos, :m, :leg, none, length: :petite),
    said(:chinos, :m, :leg, none),
    said(:chinos, :m, :leg, none, length: :tall),
  ]
  owned = wardrobe_of(in_order.reversed())
  expect owned.garments() == in_order.map(answer => answer.garment)
  expect owned.after(:remove(in_order[4].garment)) == wardrobe_of(in_order[..4].reversed())
}

test "a saved length is refused if its style doesn't come in it" {
  saved = json.encode(wardrobe_of([said(:chinos, :m, :waist, :right, length: :tall)]))
  expect json.try_decode<Wardrobe>(saved.replace("chinos", "jeans")) is not none
  expect json.try_decode<Wardrobe>(saved.replace("chinos", "skirt")) is none
}

test "a wardrobe reads back as it was saved" (answers: List<Answer>) {
  owned = wardrobe_of(answers)
  expect json.try_decode<Wardrobe>(json.encode(owned)) == owned
}
