// The advice, put into sentences with its reasons and its doubts.
import ./advice { Advice }
import ./body { Area }
import ./catalog { Garment, LabelSize, Style }
import ./estimate { could_measure, estimate }
import ./fit { Feel }
import ./forecast { forecast, is_ruled_out, might_hang, might_pull, must_pull, smaller_pulls_too }
import ./hems { amount_to_take_up }
import ./outlook { Outlook }
import ./preference { Preference }
import ./units { Unit }
import ./wardrobe { Wardrobe }
import ./words

pub data Verdict { headline: Text, notes: List<Text> }

pub fn verdict(
  owned: Wardrobe,
  style: Style,
  advice: Advice,
  preference: Preference,
  unit: Unit,
) -> Verdict {
  // Whatever fit she likes, the headline and the warnings are those of the garment to buy.
  claim if advice is :buy(garment, _) and recommendation(owned, garment, unit) returns said {
    result.headline == said.headline
      and result.notes[if preference == :as_designed { 0 } else { 1 }..] == said.notes
  }

  match advice {
    :buy(garment, usual) => {
      var said = recommendation(owned, garment, unit)
      if beside_her_usual(garment, usual, preference) is some(note) { said.notes.insert(0, note) }
      said
    }
    :tell_more => {
      wanted = words.parts(style.areas().filter(area => not area.is_length), "or")
      Verdict {
        headline: "No size yet",
        notes: ["First say how something you own fits in the {wanted}."],
      }
    }
    :correct_answers => {
      clashing = style.areas().filter(area => estimate(owned, area) is :impossible(_))
      disputed = words.parts(clashing, "and")
      Verdict {
        headline: "No size until your answers agree",
        notes: ["Your answers about the {disputed} can't all be true."],
      }
    }
    :all_too_tight => {
      pulling = words.parts(areas_that_pull(owned, Garment { style, size: :xxxl }), "and")
      Verdict {
        headline: "This one isn't made in your size",
        notes: [
          "Even the largest would be too tight in the {pulling}. A roomier or stretchier style may fit.",
        ],
      }
    }
  }
}

fn beside_her_usual(garment: Garment, usual: Garment, preference: Preference) -> Text? {
  has_moved = garment.size != usual.size
  match preference {
    :as_designed => none
    :close if has_moved => "For a close fit, that's one size down from your usual {usual.label()}."
    :roomy if has_moved => "For a roomy fit, that's one size up from your usual {usual.label()}."
    :close => "There's no closer fit than your usual size."
    :roomy => "There's no roomier fit than your usual size."
  }
}

// What she should know about a size before she buys it.
table Caveat         | before: Str                          | after: Str {
  might_pull         | "It could still be too tight in the" | "."
  might_hang         | "It could be baggy in the"           | "."
  snug               | "It will be snug in the"             | "."
  loose              | "It will be loose in the"            | "."
  loose_or_baggy     | "It will be loose or baggy in the"   | "."
  baggy              | "It will be baggy in the"            | "."
  too_short          | "The"                                | " will be too short."
  short              | "The"                                | " will be short."
  might_be_too_short | "The"                                | " could still be too short."
  too_long           | "The"                                | " will be too long."
  long               | "The"                                | " will be long."
  unknown            | "Too little is known about the"      | "."
}

fn caveat(area: Area, outlook: Outlook) -> Caveat? {
  if outlook.is_unknown() { return :unknown }
  match (area.is_length, outlook.tightest, outlook.loosest) {
    (false, :too_tight, _) => :might_pull
    (false, _, :snug) => :snug
    (false, :snug | :right, :too_loose) => :might_hang
    (false, :loose, :loose) => :loose
    (false, :loose, :too_loose) => :loose_or_baggy
    (false, :too_loose, _) => :baggy
    (true, _, :too_tight) => :too_short
    (true, _, :snug) => :short
    (true, :too_tight, _) => :might_be_too_short
    (true, :too_loose, _) => :too_long
    (true, :loose, _) => :long
    else => none
  }
}

// Whether a caveat's words are true of a feel. "Short" takes in too short, and "long" too long.
spec fn describes(kind: Caveat, area: Area, feel: Feel) -> Bool {
  match kind {
    :snug => not area.is_length and feel == :snug
    :loose => not area.is_length and feel == :loose
    :loose_or_baggy => not area.is_length and feel is :loose | :too_loose
    :baggy => not area.is_length and feel == :too_loose
    :too_short => area.is_length and feel == :too_tight
    :short => area.is_length and feel is :snug | :too_tight
    :too_long => area.is_length and feel == :too_loose
    :long => area.is_length and feel is :loose | :too_loose
    :might_pull | :might_hang | :might_be_too_short | :unknown => true
  }
}

fn areas_with(wanted: Caveat, owned: Wardrobe, garment: Garment) -> List<Area> {
  claim every area: Area {
    result.has(area)
      == (garment.style.covers(area)
        and forecast(owned, garment, area) is some(outlook)
        and caveat(area, outlook) == wanted)
  }

  // What "will be" is so on everyone who could have given the answers.
  claim every area in result {
    garment.style.covers(area) and every body: Int {
      if could_measure(owned, area, body) {
        describes(wanted, area, garment.bands(area).feel(body))
      }
    }
  }

  garment.style.areas().filter(
    area => forecast(owned, garment, area) is some(outlook) and caveat(area, outlook) == wanted
  )
}

type Note = caveat(Caveat) | hems | smaller_sizes

// The most pressing come first, and what to take up follows the warnings that something is long.
const note_order: List<Note> = [
  :caveat(:might_pull),
  :caveat(:might_hang),
  :caveat(:snug),
  :caveat(:loose),
  :caveat(:loose_or_baggy),
  :caveat(:baggy),
  :caveat(:too_short),
  :caveat(:short),
  :caveat(:might_be_too_short),
  :caveat(:too_long),
  :caveat(:long),
  :hems,
  :caveat(:unknown),
  :smaller_sizes,
]

// No caveat goes unsaid for want of a place.
claim every kind: Caveat { note_order.has(:caveat(kind)) }

fn recommendation(owned: Wardrobe, garment: Garment, unit: Unit) -> Verdict {
  claim if result.headline.starts_with("Your size is") { confidence(owned, garment) == :sure }

  var notes = List<Text>()
  for note in note_order {
    match note {
      :caveat(kind) => if warning(kind, owned, garment) is some(sentence) { notes.push(sentence) }
      :hems => notes.append(how_to_take_up(owned, garment, unit))
      :smaller_sizes => if why_not_smaller(owned, garment.style) is some(reason) {
        notes.push(reason)
      }
    }
  }

  Verdict { headline: "{confidence(owned, garment).words} {garment.label()}", notes }
}

fn warning(kind: Caveat, owned: Wardrobe, garment: Garment) -> Text? {
  areas = areas_with(kind, owned, garment)
  if areas.is_empty() { none } else { "{kind.before} {words.parts(areas, "and")}{kind.after}" }
}

fn how_to_take_up(owned: Wardrobe, garment: Garment, unit: Unit) -> List<Text> {
  garment.style.areas().filter_map(area => {
    amount = try amount_to_take_up(owned, garment, area)
    "It's safe to take the {words.part(area)} up by {unit.length(amount)}."
  })
}

table Confidence | words: Str {
  sure           | "Your size is"
  closest        | "The closest is"
  guess          | "The best guess is"
}

fn confidence(owned: Wardrobe, garment: Garment) -> Confidence {
  // A size is called a guess just if it might be too tight somewhere, or might be baggy without
  // being sure to.
  claim (result == :guess)
    == ((any area: Area { might_pull(owned, garment, area) })
      or (areas_with(:baggy, owned, garment).is_empty()
        and any area: Area { might_hang(owned, garment, area) }))

  // Any other is only the closest just if it's sure to be baggy, too short or too long somewhere.
  claim if result != :guess {
    (result == :closest) == any area: Area {
      must_feel(owned, garment, area, :too_loose) or must_feel(owned, garment, area, :too_tight)
    }
  }

  prove every kind in [Caveat.baggy, :too_long] {
    if areas_with(kind, owned, garment).first() is some(area) {
      must_feel(owned, garment, area, :too_loose)
    }
  }

  prove if areas_with(:too_short, owned, garment).first() is some(area) {
    must_feel(owned, garment, area, :too_tight)
  }

  if Area.all.any(area => might_pull(owned, garment, area)) { return :guess }
  if not areas_with(:baggy, owned, garment).is_empty() { return :closest }
  if Area.all.any(area => might_hang(owned, garment, area)) { return :guess }
  if not areas_with(:too_short, owned, garment).is_empty() { return :closest }
  if not areas_with(:too_long, owned, garment).is_empty() { :closest } else { :sure }
}

// Whether her answers leave the garment just this one feel in an area.
spec fn must_feel(owned: Wardrobe, garment: Garment, area: Area, feel: Feel) -> Bool {
  garment.style.covers(area)
    and forecast(owned, garment, area) == Outlook { tightest: feel, loosest: feel }
}

fn why_not_smaller(owned: Wardrobe, style: Style) -> Text? {
  size = try LabelSize.all.last_where(it => is_ruled_out(owned, Garment { style, size: it }))
  pulling = words.parts(areas_that_pull(owned, Garment { style, size }), "and")
  sizes = if size == :xs { "XS" } else { "{size.title} and smaller" }
  "{sizes} would be too tight in the {pulling}."
}

fn areas_that_pull(owned: Wardrobe, garment: Garment) -> List<Area> {
  claim every area: Area { result.has(area) == must_pull(owned, garment, area) }

  // This size and every smaller one are sure to be too tight in each of these areas.
  claim every area in result {
    every size: LabelSize {
      if Int(size) <= Int(garment.size) { must_pull(owned, Garment { ..garment, size }, area) }
    }
  }

  pulling = garment.style.areas().filter(area => must_pull(owned, garment, area))
  prove every area in pulling {
    every size: LabelSize {
      if Int(size) <= Int(garment.size) { must_pull(owned, Garment { ..garment, size }, area) }
    }
  } by {
    smaller_pulls_too(owned, garment, area, size)
  }

  pulling
}

// Wherever a size might be too tight, she's told so, or else that too little is known there.
pub proof fn every_risk_is_named(owned: Wardrobe, garment: Garment, area: Area) {
  require might_pull(owned, garment, area)
  claim areas_with(:might_pull, owned, garment).has(area)
    or areas_with(:unknown, owned, garment).has(area)
}

// Sleeves or legs that are too short on anyone who could have given the answers are named in a
// note.
pub proof fn every_short_limb_is_named(owned: Wardrobe, garment: Garment, area: Area, body: Int) {
  require area.is_length and garment.style.covers(area) and could_measure(owned, area, body)
  require garment.bands(area).feel(body) == :too_tight
  claim areas_with(:too_short, owned, garment).has(area)
    or areas_with(:short, owned, garment).has(area)
    or areas_with(:might_be_too_short, owned, garment).has(area)
    or areas_with(:unknown, owned, garment).has(area)
}

// Wherever it's sure not to be right, as when a sleeve must be too short, she's told something.
pub proof fn every_flaw_is_named(owned: Wardrobe, garment: Garment, area: Area) {
  require garment.style.covers(area) and estimate(owned, area) is not :impossible(_)
  require every body: Int {
    if could_measure(owned, area, body) { garment.bands(area).feel(body) != :right }
  }

  claim any kind: Caveat {
    kind is not :unknown | :might_be_too_short and areas_with(kind, owned, garment).has(area)
  }

  // Her range can't straddle the bodies that it's right on, so it lies to one side of them.
  prove not could_measure(owned, area, garment.bands(area).right)
}

// A size that isn't called a guess can stretch round every measurement that agrees with her
// answers.
pub proof fn her_size_can_reach(owned: Wardrobe, garment: Garment, area: Area, body: Int) {
  require confidence(owned, garment) != :guess
  require garment.style.covers(area) and not area.is_length and could_measure(owned, area, body)

  spec cut = garment.cut(area)
  claim body * 100 <= cut.measure * (100 + cut.stretch)
}

// What's called her size is neither too tight nor baggy, on anyone who could have given the
// answers.
pub proof fn her_size_is_wearable(
  owned: Wardrobe,
  garment: Garment,
  area: Area,
  body: Int,
  unit: Unit,
) {
  require recommendation(owned, garment, unit).headline.starts_with("Your size is")
  require garment.style.covers(area) and not area.is_length and could_measure(owned, area, body)
  claim garment.bands(area).feel(body) is :snug | :right | :loose
}

// If sleeves or legs are sure to be too short or too long, she's told which, and it's never called
// her size.
pub proof fn a_wrong_length_is_said_plainly(
  owned: Wardrobe,
  garment: Garment,
  area: Area,
  feel: Feel,
  unit: Unit,
) {
  require area.is_length and feel is :too_tight | :too_loose
  require must_feel(owned, garment, area, feel)
  claim areas_with(if feel == :too_tight { :too_short } else { :too_long }, owned, garment)
    .has(area)
  claim if recommendation(owned, garment, unit) returns said {
    not said.headline.starts_with("Your size is")
  }
}
