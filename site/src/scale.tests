import ./catalog { Garment, LabelSize, Style }

test "every end that an answer can give to a range is on the tape" {
  style = each(Style.all)
  garment = Garment {
    style,
    size: each(LabelSize.xs, LabelSize.xxxl),
    length: each(style.lengths()),
  }

  for area in garment.style.areas() {
    (start, end) = ends(area)
    expect start < garment.bands(area).too_loose and garment.bands(area).snug < end
  }
}

test "a tape's numbers are where those lengths are" {
  metric = ticks(:hips, :centimeters)
  expect metric.map(tick => tick.number) == [80, 90, 100, 110, 120, 130, 140]
  expect metric[2].left == 37.5

  // 40 inches are 1016 mm, which is 316 mm along a tape of 800.
  expect ticks(:hips, :inches).has(Tick { number: 40, left: 39.5 })
}
