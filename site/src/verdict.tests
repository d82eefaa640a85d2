import ./advice { advise }
import ./model { Figure }
import ./shoppers { shopper }

test "every sentence of the advice says just what the model finds" (seed: u32) {
  set_time_limit(120s)
  owned = shopper(seed, slips: 5, error: each(0, 15))
  figure = Figure(owned.answers)
  for style in Style.all {
    for preference in Preference.all {
      given = advise(owned, style, preference)
      said = verdict(owned, style, given, preference, :centimeters)
      expect [said.headline] + said.notes == expected_sentences(figure, style, given, preference)
    }
  }
}

fn expected_sentences(
  figure: Figure,
  style: Style,
  given: Advice,
  preference: Preference,
) -> List<Text> {
  largest = Garment { style, size: :xxxl }
  match given {
    :buy(garment, usual) => [expected_headline(figure, garment)]
      + expected_step(garment, usual, preference)
      + expected_caveats(figure, garment)
      + expected_limit(figure, style)
    :tell_more => {
      girths = listed(model.areas(style).filter(area => not model.is_length(area)), last: "or")
      ["No size yet", "First say how something you own fits in the {girths}."]
    }
    :correct_answers => {
      disputed = listed(model.areas(style).filter(area => figure.feels(largest, area).is_empty()))
      ["No size until your answers agree", "Your answers about the {disputed} can't all be true."]
    }
    :all_too_tight => [
      "This one isn't made in your size",
      "Even the largest would be too tight in the {listed(figure.must_pull(largest))}."
        + " A roomier or stretchier style may fit.",
    ]
  }
}

fn expected_headline(figure: Figure, garment: Garment) -> Text {
  girths = model.areas(garment.style).filter(area => not model.is_length(area))
  feels = girths.map(area => figure.feels(garment, area))
  size = expected_label(garment)
  if feels.any(it => it.has(:too_tight)) { return "The best guess is {size}" }
  if feels.any(it => it == [:too_loose]) { return "The closest is {size}" }
  if feels.any(it => it.has(:too_loose)) { return "The best guess is {size}" }
  for area in model.areas(garment.style).filter(area => model.is_length(area)) {
    if figure.feels(garment, area) is [:too_tight] | [:too_loose] { return "The closest is {size}" }
  }

  "Your size is {size}"
}

fn expected_label(garment: Garment) -> Text {
  garment.size.title + [" Petite", "", " Tall"][Int(garment.length)]
}

fn expected_step(garment: Garment, usual: Garment, preference: Preference) -> List<Text> {
  label = expected_label(usual)
  match (Int(garment.size) - Int(usual.size), preference) {
    (-1, _) => ["For a close fit, that's one size down from your usual {label}."]
    (1, _) => ["For a roomy fit, that's one size up from your usual {label}."]
    (_, :close) => ["There's no closer fit than your usual size."]
    (_, :roomy) => ["There's no roomier fit than your usual size."]
    else => []
  }
}

// In the order that they're said. The areas go in place of the star.
const caveats: List<Text> = [
  "It could still be too tight in the *.",
  "It could be baggy in the *.",
  "It will be snug in the *.",
  "It will be loose in the *.",
  "It will be loose or baggy in the *.",
  "It will be baggy in the *.",
  "The * will be too short.",
  "The * will be short.",
  "The * could still be too short.",
  "The * will be too long.",
  "The * will be long.",
  "Too little is known about the *.",
]

fn expected_caveat(area: Area, feels: [Feel]) -> Text? {
  if feels.size == 5 { return "Too little is known about the *." }
  is_roomy = feels.all(feel => feel is :loose | :too_loose)
  if model.is_length(area) {
    if feels == [:too_tight] { return "The * will be too short." }
    if feels.all(feel => feel is :too_tight | :snug) { return "The * will be short." }
    if feels.has(:too_tight) { return "The * could still be too short." }
    if feels == [:too_loose] { return "The * will be too long." }
    if is_roomy { return "The * will be long." }
  } else {
    if feels.has(:too_tight) { return "It could still be too tight in the *." }
    if feels == [:snug] { return "It will be snug in the *." }
    if feels == [:too_loose] { return "It will be baggy in the *." }
    if feels == [:loose] { return "It will be loose in the *." }
    if is_roomy { return "It will be loose or baggy in the *." }
    if feels.has(:too_loose) { return "It could be baggy in the *." }
  }

  none
}

fn expected_caveats(figure: Figure, garment: Garment) -> List<Text> {
  found = model.areas(garment.style)
    .map(area => (area, expected_caveat(area, figure.feels(garment, area))))
  var sentences = List<Text>()
  for sentence in caveats {
    if sentence.starts_with("Too little") { sentences.append(expected_hems(figure, garment)) }
    areas = found.filter(it => it.1 == sentence).map(it => it.0)
    if not areas.is_empty() { sentences.push(sentence.replace("*", listed(areas))) }
  }

  sentences
}

fn expected_hems(figure: Figure, garment: Garment) -> List<Text> {
  model.areas(garment.style).filter_map(area => {
    spare = try figure.spare(garment, area)
    "It's safe to take the {listed([area])} up by {F64(spare) / 10.0} cm."
  })
}

// It goes up from XS, and keeps only the areas where every size so far must pull.
fn expected_limit(figure: Figure, style: Style) -> List<Text> {
  var pulling = model.areas(style), sentences = List<Text>()
  for size in LabelSize.all {
    here = figure.must_pull(Garment { style, size })
    if here.is_empty() { break }
    pulling.retain(area => here.has(area))
    sizes = if size == :xs { "XS" } else { "{size.title} and smaller" }
    sentences = ["{sizes} would be too tight in the {listed(pulling)}."]
  }

  sentences
}

fn listed(areas: [Area], last: Str = "and") -> Text {
  names = ["shoulders", "chest", "waist", "hips", "thighs", "sleeves", "legs"]
  var text = ""
  for i, area in areas {
    if i > 0 {
      text.add(if i == areas.size - 1 { " {last} " } else { ", " })
    }

    text.add(names[Int(area)])
  }

  text
}
