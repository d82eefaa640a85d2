const woven = Cut { measure: 1000, ease: 80, stretch: 0 }

test "woven cloth turns snug halfway through its room, and pulls when that's gone" {
  bands = woven.bands(:chest)
  expect [845, 846, 895, 896].map(body => bands.feel(body)) == [:too_loose, :loose, :loose, :right]
  expect [960, 961, 1000, 1001].map(body => bands.feel(body)) == [:right, :snug, :snug, :too_tight]
}

test "stretch lets a larger body in, and changes nothing for a smaller one" {
  bands = Cut { ..woven, stretch: 10 }.bands(:chest)
  expect bands == Bands { too_loose: 845, loose: 895, right: 1010, snug: 1100 }
}

test "a garment that's meant to be roomy is right on a body that another is too loose on" {
  expect woven.bands(:chest).feel(800) == :too_loose
  expect Cut { ..woven, ease: 200 }.bands(:chest).feel(800) == :right
}

test "a garment that clings isn't loose while it's still stretched" {
  bands = Cut { measure: 880, ease: -40, stretch: 20 }.bands(:chest)
  expect bands == Bands { too_loose: 805, loose: 855, right: 985, snug: 1055 }
}

test "stretch doesn't make a sleeve longer" {
  bands = Cut { measure: 600, ease: 10, stretch: each(0, 30) }.bands(:arm)
  expect bands == Bands { too_loose: 545, loose: 575, right: 605, snug: 635 }
}
