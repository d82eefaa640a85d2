import ./advice { advise }
import ./catalog { Style }
import ./helpers { right_all_over, said, wardrobe_of }
import ./wardrobe { Answer }

// What's recommended for a close fit, as designed and for a roomy fit.
fn labels_for(answers: [Answer], style: Style) -> Text {
  labels = Preference.all.map(preference => match advise(wardrobe_of(answers), style, preference) {
    :buy(garment, _) => garment.label()
    else => "none"
  })

  labels.join(", ")
}

test "a close fit is one size down and a roomy one is one size up, where there is one" {
  (size, labels) = each(
    (LabelSize.xs, "XS, XS, S"),
    (LabelSize.s, "XS, S, M"),
    (LabelSize.xxl, "XL, 2XL, 3XL"),
    (LabelSize.xxxl, "2XL, 3XL, 3XL"),
  )
  expect labels_for(right_all_over(:tee, size), :tee) == labels
}

test "she keeps her usual size if the one below must be too tight, but not if it only might be" {
  shirt = right_all_over(:oxford, :m)
  expect labels_for(shirt + [said(:oxford, :m, :chest, :snug)], :oxford) == "M, M, L"
  expect labels_for(shirt, :oxford) == "S, M, L"
}

test "the length is picked afresh for the size that's recommended" {
  sweater = right_all_over(:sweater, :m)
  expect labels_for(sweater + [said(:coat, :s, :arm, :snug)], :sweater) == "S Tall, M, L"
}

test "where sleeves settle a tie for her usual size, a close or a roomy fit starts from the winner" {
  chest = said(:oxford, :m, :chest, :snug)
  expect labels_for([chest], :sweater) == "S, M, L"
  expect labels_for([chest, said(:coat, :s, :arm, :right)], :sweater) == "XS, S, M"
}

test "no choice finds a size where she has no usual one" {
  pulls = said(:oxford, :xxxl, :chest, :too_tight)
  answers: List<Answer> = each([], [pulls], [pulls, said(:tee, :s, :chest, :right)])
  expect labels_for(answers, :oxford) == "none, none, none"
}
