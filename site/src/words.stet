// How the page words its questions and answers.
import ./body { Area }
import ./fit { Cut, Feel }
import ./outlook { Outlook }
import ./units { Unit }

pub fn capitalized(text: Str) -> Text { text[..1].upper_ascii() + text[1..] }

// What a garment calls the part of it that covers an area.
pub table part(area: Area) -> Str {
  :shoulders => "shoulders"
  :chest     => "chest"
  :waist     => "waist"
  :hips      => "hips"
  :thigh     => "thighs"
  :arm       => "sleeves"
  :leg       => "legs"
}

pub table question(area: Area) -> Str {
  :shoulders => "How is it across the shoulders?"
  :chest     => "How is it around the chest?"
  :waist     => "How is it at the waist?"
  :hips      => "How is it over the hips?"
  :thigh     => "How is it around the thighs?"
  :arm       => "How long are the sleeves?"
  :leg       => "How long are the legs?"
}

table feel_word(is_length: Bool, feel: Feel) -> Str {
  _     | :right     => "right"
  false | :too_tight => "too tight"
  false | :snug      => "snug"
  false | :loose     => "loose"
  false | :too_loose => "baggy"
  true  | :too_tight => "too short"
  true  | :snug      => "short"
  true  | :loose     => "long"
  true  | :too_loose => "too long"
}

pub fn answer(area: Area, feel: Feel?) -> Str {
  feel_word(area.is_length, feel else return "not sure")
}

// What a feel's color means in a drawing of these areas.
pub fn legend(areas: [Area], feel: Feel) -> Text {
  (around, along) = (feel_word(false, feel), feel_word(true, feel))
  if around != along and areas.any(area => area.is_length) { "{around} / {along}" } else { around }
}

// What she can look for in a mirror.
table sign_of(area: Area, feel: Feel) -> Str {
  :shoulders   | :too_tight => "It strains when I reach forward"
  :shoulders   | :snug      => "I feel the seams, but I can move"
  :shoulders   | :loose     => "The seams sit lower than they should"
  :shoulders   | :too_loose => "It slides off my shoulders"
  :arm         | :too_tight => "They stop well up my forearms"
  :arm         | :snug      => "I keep tugging them down"
  :arm         | :loose     => "They get in the way of my hands"
  :leg         | :too_tight => "They look as if they've shrunk"
  :leg         | :snug      => "I'd like a little more length"
  :leg         | :loose     => "They bunch at my ankles"
  :arm or :leg | :right     => "They end where they're meant to"
  :arm or :leg | :too_loose => "I have to roll them up"
  _            | :too_tight => "It pulls, digs in or won't close"
  _            | :snug      => "Closer than it's meant to be"
  _            | :right     => "It sits the way it's meant to"
  _            | :loose     => "Roomier than it's meant to be"
  _            | :too_loose => "It hangs off me"
}

pub fn sign(area: Area, feel: Feel?) -> Str { sign_of(area, feel else return "Leave this one out") }

// The answers that a question offers, in order.
pub const choices: List<Feel?> = [:too_tight, :snug, :right, :loose, :too_loose, none]

pub fn describe_cut(cut: Cut, area: Area, unit: Unit) -> Text {
  size = "It measures {unit.length(cut.measure)} here"
  intent = describe_ease(cut.ease, area, unit)
  if area.is_length { return "{size}, and is meant to {intent}." }
  give = if cut.stretch == 0 { "doesn't stretch" } else { "stretches by {cut.stretch}%" }
  "{size}, is meant to {intent}, and {give}."
}

fn describe_ease(ease: Int, area: Area, unit: Unit) -> Text {
  if ease == 0 { return "fit exactly" }
  amount = unit.length(ease.abs())
  match (area.is_length, ease > 0) {
    (true, true) => "hang {amount} long"
    (true, false) => "stop {amount} short"
    (false, true) => "leave {amount} of room"
    (false, false) => "be {amount} smaller than you"
  }
}

// Such as "chest, waist and hips".
pub fn parts(areas: [Area], conjunction: Str) -> Text {
  names = areas.map(area => part(area))
  if names.size < 2 { return names.join("") }
  "{names[..names.size - 1].join(", ")} {conjunction} {names[names.size - 1]}"
}

// An outlook is none where the answers clash.
pub fn forecast(area: Area, outlook: Outlook?) -> Text {
  known = outlook else return "disputed"
  if known.is_unknown() { return "can't tell" }
  (tightest, loosest) = (answer(area, known.tightest), answer(area, known.loosest))
  match Int(known.loosest) - Int(known.tightest) {
    0 => tightest
    1 => "{tightest} or {loosest}"
    else => "{tightest} to {loosest}"
  }
}
