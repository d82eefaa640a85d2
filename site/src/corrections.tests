import ./helpers { said, wardrobe_of }

const jeans = said(:jeans, :m, :waist, :snug)

test "a size can be corrected twice, and keeps even an answer that was unsure" {
  owned = wardrobe_of([said(:skirt, :m, :waist, none), jeans, said(:skirt, :m, :hips, :loose)])
  once = relabeled(owned, Garment { style: :skirt, size: :m }, Garment { style: :skirt, size: :l })
  twice = relabeled(once, Garment { style: :skirt, size: :l }, Garment { style: :skirt, size: :s })
  expect twice.answers == [jeans, said(:skirt, :s, :waist, none), said(:skirt, :s, :hips, :loose)]
  expect twice.after(:remove(Garment { style: :skirt, size: :s })) == wardrobe_of([jeans])
}

test "if another garment has taken a removed one's size, Undo changes nothing" {
  removed = [said(:skirt, :m, :waist, :right), said(:skirt, :m, :hips, :snug)]
  other = said(:skirt, :l, :waist, none)
  owned = relabeled(wardrobe_of([other]), other.garment, removed[0].garment)
  expect restored(owned, removed).answers == [said(:skirt, :m, :waist, none)]
}
