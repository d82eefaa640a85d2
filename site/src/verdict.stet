// The advice, put into sentences with its reasons and its doubts.
import ./advice { Advice, forecast, is_ruled_out, must_pull }
import ./body { Area }
import ./catalog { Garment, LabelSize, Style }
import ./estimate { estimate }
import ./outlook { Outlook }
import ./wardrobe { Wardrobe }
import ./words

pub data Verdict { headline: Text, notes: List<Text> }

pub fn verdict(owned: Wardrobe, style: Style, advice: Advice) -> Verdict {
  match advice {
    :buy(size) => recommendation(owned, Garment { style, size })
    :tell_more => {
      wanted = parts(style, area => not area.is_length, "or")
      Verdict {
        headline: "No size yet",
        notes: ["First say how something you own fits in the {wanted}."],
      }
    }
    :correct_answers => {
      disputed = parts(style, area => estimate(owned, area) is :impossible(_), "and")
      Verdict {
        headline: "No size until your answers agree",
        notes: ["Your answers about the {disputed} can't all be true."],
      }
    }
    :all_too_tight => {
      pulling = parts(style, area => must_pull(owned, Garment { style, size: :xxxl }, area), "and")
      Verdict {
        headline: "This one isn't made in your size",
        notes: [
          "Even the largest would be too tight in the {pulling}. A roomier or stretchier style may fit.",
        ],
      }
    }
  }
}

fn parts(style: Style, is_meant: fn(Area) -> Bool, conjunction: Str) -> Text {
  words.parts(style.areas().filter(area => is_meant(area)), conjunction)
}

// What she should know about a size before she buys it, with the most pressing first.
table Caveat | before: Str                          | after: Str {
  may_pull   | "It could still be too tight in the" | "."
  snug       | "It will be snug in the"             | "."
  loose      | "It will be loose in the"            | "."
  baggy      | "It will be baggy in the"            | "."
  too_short  | "The"                                | " will be too short."
  short      | "The"                                | " will be short."
  long       | "The"                                | " will be long."
  unknown    | "Too little is known about the"      | "."
}

fn caveat(area: Area, outlook: Outlook) -> Caveat? {
  if outlook.is_unknown() { return :unknown }
  match (area.is_length, outlook.tightest, outlook.loosest) {
    (false, :too_tight, _) => :may_pull
    (false, _, :snug) => :snug
    (false, :loose, _) => :loose
    (false, :too_loose, _) => :baggy
    (true, _, :too_tight) => :too_short
    (true, _, :snug) => :short
    (true, :loose | :too_loose, _) => :long
    else => none
  }
}

fn areas_with(wanted: Caveat, owned: Wardrobe, garment: Garment) -> List<Area> {
  garment.style.areas().filter(
    area => forecast(owned, garment, area) is some(outlook) and caveat(area, outlook) == wanted
  )
}

fn recommendation(owned: Wardrobe, garment: Garment) -> Verdict {
  var notes = List<Text>()
  for kind in Caveat.all {
    areas = areas_with(kind, owned, garment)
    if not areas.is_empty() {
      notes.push("{kind.before} {words.parts(areas, "and")}{kind.after}")
    }
  }

  if why_not_smaller(owned, garment.style) is some(reason) { notes.push(reason) }
  Verdict { headline: "{confidence(owned, garment)} {garment.size.title}", notes }
}

fn confidence(owned: Wardrobe, garment: Garment) -> Text {
  if garment.style.areas()
      .any(area => not area.is_length and forecast(owned, garment, area)?.tightest == :too_tight) {
    return "The best guess is"
  }

  if areas_with(:baggy, owned, garment).is_empty() { "Your size is" } else { "The closest is" }
}

fn why_not_smaller(owned: Wardrobe, style: Style) -> Text? {
  size = try LabelSize.all.last_where(it => is_ruled_out(owned, Garment { style, size: it }))
  pulling = parts(style, area => must_pull(owned, Garment { style, size }, area), "and")
  sizes = if size == :xs { "XS" } else { "{size.title} and smaller" }
  "{sizes} would be too tight in the {pulling}."
}
