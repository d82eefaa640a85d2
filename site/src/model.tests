// A slow, plain model of the page's reasoning, for the tests to compare with. It shares only types
// with the real code, and has to stay that way, or one slip would change both.
import ./body { Area }
import ./catalog { Garment, LabelSize, Length, Style }
import ./fit { Cut, Feel }
import ./preference { Preference }
import ./wardrobe { Answer }

// What an M measures, what each size adds, the room that it's meant to leave, and its stretch.
table chart(style: Style, area: Area) -> (Int, Int, Int, Int)? {
  :oxford      | :shoulders => (420, 15, 30, 0)
  :oxford      | :chest     => (1000, 60, 80, 0)
  :oxford      | :waist     => (900, 60, 140, 0)
  :oxford      | :arm       => (600, 10, 10, 0)
  :tee         | :shoulders => (390, 15, 10, 10)
  :tee         | :chest     => (920, 60, 40, 12)
  :tee         | :waist     => (820, 60, 100, 12)
  :turtleneck  | :shoulders => (370, 15, -10, 10)
  :turtleneck  | :chest     => (840, 60, -40, 22)
  :turtleneck  | :waist     => (720, 60, 0, 22)
  :turtleneck  | :arm       => (580, 10, 10, 22)
  :sweater     | :shoulders => (465, 15, 70, 5)
  :sweater     | :chest     => (1140, 60, 200, 5)
  :sweater     | :arm       => (645, 10, 30, 5)
  :blazer      | :shoulders => (410, 15, 20, 0)
  :blazer      | :chest     => (990, 60, 70, 0)
  :blazer      | :waist     => (830, 60, 70, 0)
  :blazer      | :arm       => (600, 10, 10, 0)
  :coat        | :shoulders => (435, 15, 40, 0)
  :coat        | :chest     => (1080, 60, 140, 0)
  :coat        | :hips      => (1160, 60, 140, 0)
  :coat        | :arm       => (645, 10, 30, 0)
  :dress       | :shoulders => (400, 15, 20, 0)
  :dress       | :chest     => (930, 60, 50, 0)
  :dress       | :waist     => (760, 60, 40, 0)
  :dress       | :hips      => (1140, 60, 180, 0)
  :boiler_suit | :shoulders => (420, 15, 30, 2)
  :boiler_suit | :chest     => (1000, 60, 80, 2)
  :boiler_suit | :waist     => (840, 60, 80, 2)
  :boiler_suit | :hips      => (1050, 60, 50, 2)
  :boiler_suit | :thigh     => (620, 30, 50, 2)
  :boiler_suit | :arm       => (600, 10, 10, 2)
  :boiler_suit | :leg       => (780, 10, 0, 2)
  :jeans       | :waist     => (720, 60, 0, 6)
  :jeans       | :hips      => (940, 60, -20, 12)
  :jeans       | :thigh     => (530, 30, -20, 12)
  :jeans       | :leg       => (730, 10, -30, 12)
  :chinos      | :waist     => (780, 60, 20, 2)
  :chinos      | :hips      => (1040, 60, 40, 2)
  :chinos      | :thigh     => (610, 30, 40, 2)
  :chinos      | :leg       => (780, 10, 0, 2)
  :trousers    | :waist     => (810, 60, 30, 0)
  :trousers    | :hips      => (1120, 60, 100, 0)
  :trousers    | :thigh     => (740, 30, 160, 0)
  :trousers    | :leg       => (825, 10, 20, 0)
  :skirt       | :waist     => (790, 60, 10, 5)
  :skirt       | :hips      => (1040, 60, 20, 5)
  _            | _          => none
}

pub fn areas(style: Style) -> List<Area> { Area.all.filter(area => chart(style, area) is not none) }

pub fn lengths(style: Style) -> List<Length> {
  if style is :tee | :dress | :skirt { [:regular] } else { [:petite, :regular, :tall] }
}

table added_by(length: Length, area: Area) -> Int {
  :petite | :arm => -30
  :petite | :leg => -40
  :tall   | :arm => 30
  :tall   | :leg => 40
  _       | _    => 0
}

pub fn cut(garment: Garment, area: Area) -> Cut {
  (medium, step, ease, stretch) = chart(garment.style, area) else panic("it's not in the chart")
  regular = medium + step * (Int(garment.size) - 2)
  Cut { measure: regular + added_by(garment.length, area), ease, stretch }
}

pub fn is_length(area: Area) -> Bool { area is :arm | :leg }

table margin(area: Area) -> Int {
  :shoulders or :arm        => 15
  :thigh or :leg            => 20
  :chest or :waist or :hips => 25
}

pub fn feel(garment: Garment, area: Area, body: Int) -> Feel {
  Cut { measure, ease, stretch } = cut(garment, area)
  made_for = measure - ease
  if is_length(area) {
    if body > made_for + 3 * margin(area) { return :too_tight }
    if body > made_for + margin(area) { return :snug }
    return feel_of_slack(area, made_for - body)
  }

  // Around the body, a part of a half centimeter counts as a whole one.
  girth = body.ceil_div(5) * 5
  if girth * 100 > measure * (100 + stretch) { return :too_tight }
  if (girth - made_for) * 200 > ease * 100 + measure * stretch { return :snug }
  feel_of_slack(area, min(made_for, measure) - body)
}

fn feel_of_slack(area: Area, slack: Int) -> Feel {
  if slack >= 3 * margin(area) { return :too_loose }
  if slack >= margin(area) { :loose } else { :right }
}

// Every measurement, from well below the smallest garment to well above the largest.
pub const tape: List<Int> = List.filled_by(1400, i => 200 + i)

fn agrees(answer: Answer, body: Int) -> Bool {
  answer.feel is none or answer.feel == feel(answer.garment, answer.area, body)
}

// "Over" and "at most" mean what they say, and a range with a dash takes in its lower end too.
fn is_in_print(answer: Answer, body: Int) -> Bool {
  if answer.feel is some(:too_tight | :too_loose) { return agrees(answer, body) }
  agrees(answer, body) or agrees(answer, body + 1)
}

// The answers that share no measurement with some other one.
pub fn clashing(answers: [Answer], area: Area) -> List<Answer> {
  about = answers.filter(answer => answer.area == area)
  about.filter(one => {
    bodies = tape.filter(body => is_in_print(one, body))
    about.any(other => not bodies.any(body => is_in_print(other, body)))
  })
}

// For each area, the measurements on the tape that agree with every answer. If the printed ranges
// share only one, that has the next millimeter with it, which shows whether a feel changes there.
pub type Figure { answers: List<Answer>, bodies: List<List<Int>> }

pub fn Figure.new(answers: [Answer]) -> Figure {
  var bodies = List<List<Int>>()
  for area in Area.all {
    about = answers.filter(answer => answer.area == area)
    shared = tape.filter(body => about.all(answer => is_in_print(answer, body)))
    if shared is [only] {
      bodies.push([only, only + 1])
    } else {
      bodies.push(shared.filter(body => about.all(answer => agrees(answer, body))))
    }
  }

  Figure { answers, bodies }
}

pub fn Figure.is_on_a_border(self, area: Area) -> Bool { @bodies[Int(area)].size == 2 }

pub fn Figure.is_known(self, area: Area) -> Bool { @bodies[Int(area)].size < tape.size }

pub fn Figure.has_both_ends(self, area: Area) -> Bool {
  bodies = @bodies[Int(area)]
  not bodies.is_empty() and bodies.first() != tape.first() and bodies.last() != tape.last()
}

// The measurement as she should read it, in centimeters.
pub fn Figure.reading(self, area: Area) -> Text {
  bodies = @bodies[Int(area)]
  if bodies.is_empty() { return "answers disagree" }
  if not @is_known(area) { return "not known yet" }
  if @is_on_a_border(area) { return "about {F64(bodies[0]) / 10.0} cm" }
  (low, high) = (F64(bodies[0] - 1) / 10.0, F64(bodies[bodies.size - 1]) / 10.0)
  if bodies.first() == tape.first() { return "at most {high} cm" }
  if bodies.last() == tape.last() { "over {low} cm" } else { "{low}–{high} cm" }
}

// How the garment could feel, from tightest to loosest. It's empty if the answers clash.
pub fn Figure.feels(self, garment: Garment, area: Area) -> List<Feel> {
  bodies = @bodies[Int(area)]
  var found = List<Feel>()

  // A feel only changes at a half centimeter.
  stride = if @is_on_a_border(area) { 1 } else { 5 }
  for i in 0..bodies.size by stride {
    felt = feel(garment, area, bodies[i])
    if not found.has(felt) { found.insert(0, felt) }
  }

  found
}

// How much it's safe to take up, if she's to be told.
pub fn Figure.spare(self, garment: Garment, area: Area) -> Int? {
  if not is_length(area) or garment.style is :turtleneck | :sweater { return none }
  if not @feels(garment, area).all(it => it is :loose | :too_loose) { return none }
  bodies = @bodies[Int(area)]
  longest = if @is_on_a_border(area) { bodies[0] } else { bodies[bodies.size - 1] }
  cut(garment, area).measure - cut(garment, area).ease - longest
}

pub fn Figure.must_pull(self, garment: Garment) -> List<Area> {
  areas(garment.style).filter(area => not is_length(area) and @feels(garment, area) == [:too_tight])
}

// Of the sizes that might fit, the most comfortable around the body. Of equals, it's the one with
// the best sleeves and legs, then one that she has found right, and then the one that's made for
// the nearest body.
pub fn Figure.best_size(self, style: Style) -> LabelSize? {
  allowed = LabelSize.all.filter(size => @must_pull(Garment { style, size }).is_empty())
  if allowed.is_empty() { return none }

  // If her ranges are all "over", or all "at most", it's the largest or the smallest that one
  // gives.
  known = areas(style).filter(area => not is_length(area) and @is_known(area))
  is_over = known.all(area => @bodies[Int(area)].last() == tape.last())
  is_at_most = known.all(area => @bodies[Int(area)].first() == tape.first())
  if known.size > 0 and (is_over or is_at_most) {
    sizes = known.filter_map(area => @best_size_by(style, area)).sorted_by(size => Int(size))
    return if is_over { sizes.last() } else { sizes.first() }
  }

  allowed.min_by(size => @score(Garment { style, size }))
}

// Her size if she had only ever answered about this area.
fn Figure.best_size_by(self, style: Style, area: Area) -> LabelSize? {
  alone = Figure(@answers.filter(answer => answer.area == area))
  allowed = LabelSize.all.filter(size => alone.must_pull(Garment { style, size }).is_empty())
  allowed.min_by(size => alone.score(Garment { style, size }))
}

// One size down for a close fit, unless that must pull, and one size up for a roomy one.
pub fn Figure.liked_size(self, usual: Garment, preference: Preference) -> LabelSize {
  if preference == :roomy and usual.size != :xxxl { return LabelSize.all[Int(usual.size) + 1] }
  if preference != :close or usual.size == :xs { return usual.size }
  smaller = Garment { style: usual.style, size: LabelSize.all[Int(usual.size) - 1] }
  if @must_pull(smaller).is_empty() { smaller.size } else { usual.size }
}

fn Figure.score(self, garment: Garment) -> (Int, Int, Int, Int) {
  known = areas(garment.style).filter(area => not is_length(area) and @is_known(area))
  has_a_girth = known.any(area => @has_both_ends(area))
  var total = 0, distance = 0
  for area in known {
    if has_a_girth and not @has_both_ends(area) {
      // She may be further toward the open end, so it's as good as any size on the other side.
      at = Int(garment.size)
      is_open_above = @bodies[Int(area)].last() == tape.last()
      sizes = if is_open_above { LabelSize.all[..at + 1] } else { LabelSize.all[at..] }
      total += sizes.map(size => @mean_discomfort(Garment { ..garment, size }, area)).sorted()[0]
      continue
    }

    total += @mean_discomfort(garment, area)
    likely = @likely(area)
    made_for = cut(garment, area).measure - cut(garment, area).ease
    distance += (likely[likely.size / 2 - 1] - made_for).abs()
  }

  limbs = areas(garment.style).filter(area => is_length(area) and @has_both_ends(area))
  by_length = lengths(garment.style)
    .map(length => limbs.sum(area => @mean_discomfort(Garment { ..garment, length }, area)))
  rights = @answers.filter(it => it.feel == :right).map(it => it.garment)
  is_tried = rights.any(
    one => (one.style, one.size) == (garment.style, garment.size)
      and rights.count(other => other == one) == areas(one.style).size
  )
  (total, by_length.sorted()[0], if is_tried { 0 } else { 1 }, distance)
}

// The most comfortable length that isn't sure to be short. Of equals, it's the first that's tried.
pub fn Figure.best_length(self, style: Style, size: LabelSize) -> Length {
  limbs = areas(style).filter(area => is_length(area) and @is_known(area))
  var best = Length.regular, least = Int.max_value()
  for length in [Length.regular, :tall, :petite].filter(it => lengths(style).has(it)) {
    garment = Garment { style, size, length }
    if length != :tall and @must_be_short(garment) { continue }
    total = limbs.sum(area => @limb_discomfort(garment, area))
    if total < least { (best, least) = (length, total) }
  }

  best
}

pub fn Figure.must_be_short(self, garment: Garment) -> Bool {
  areas(garment.style)
    .any(area => is_length(area) and @feels(garment, area).all(it => it is :too_tight | :snug))
}

fn Figure.limb_discomfort(self, garment: Garment, area: Area) -> Int {
  by_length = Length.all.map(length => @mean_discomfort(Garment { ..garment, length }, area))
  at = Int(garment.length)
  if @has_both_ends(area) { return by_length[at] }

  // With "over", a length is as good as any shorter one, and with "at most", as any longer one.
  is_open_above = @bodies[Int(area)].last() == tape.last()
  rivals = if is_open_above { by_length[..at + 1] } else { by_length[at..] }
  rivals.sorted()[0]
}

fn Figure.mean_discomfort(self, garment: Garment, area: Area) -> Int {
  likely = @likely(area)
  likely.sum(body => discomfort(garment, area, body)).ceil_div(likely.size)
}

// Where the answers leave one end open, she's taken to be within three margins of the other.
fn Figure.likely(self, area: Area) -> List<Int> {
  bodies = @bodies[Int(area)]
  reach = 3 * margin(area)
  if bodies.last() == tape.last() { return bodies[..reach] }
  if bodies.first() == tape.first() { bodies[bodies.size - reach..] } else { bodies }
}

fn discomfort(garment: Garment, area: Area, body: Int) -> Int {
  felt = feel(garment, area, body)
  penalties = if is_length(area) { [900, 300, 0, 150, 500] } else { [4000, 600, 0, 500, 1400] }

  // How far she is above the largest body that it's snug on, or below the largest that it's baggy
  // on.
  var beyond = 0
  if felt is :too_tight | :too_loose {
    (start, toward) = if felt == :too_tight { (body + 1, -1) } else { (body, 1) }
    for stride in [100, 10, 1] {
      while feel(garment, area, start + toward * (beyond + stride)) == felt { beyond += stride }
    }
  }

  penalties[Int(felt)] + beyond * if is_length(area) { 3 } else { 20 }
}
