// Whole sessions of answers, corrected labels, removals and Undos, played on the page.
import random
import test_tabs
import ./catalog { Garment, Length, Style }
import ./session { Session }
import ./steps { expect_alike }
import ./wardrobe { Answer }
import ./words

with test_tabs

// Four things that she owns, which all share a waist.
table Item    | style: Style {
  small_skirt | :skirt
  large_skirt | :skirt
  chinos      | :chinos
  tall_chinos | :chinos
}

// The two labels that she might give it.
fn Item.garments(self) -> List<Garment> {
  style = @style
  match self {
    :small_skirt => [Garment { style, size: :s }, Garment { style, size: :m }]
    :large_skirt => [Garment { style, size: :l }, Garment { style, size: :xl }]
    :chinos => [Garment { style, size: :m }, Garment { style, size: :l, length: :petite }]
    :tall_chinos => [Length.tall, :petite].map(length => Garment { style, size: :m, length })
  }
}

// `area` and `choice` are positions among those that the page offers.
type Action = answer(area: Int, choice: Int) | correct_label | remove | undo

fn random_action(edit rng: random.Rng) -> Action {
  match rng.below(8) {
    0..=2 => :answer(rng.below(2), rng.below(words.choices.size))
    3..=4 => :correct_label
    5 => :remove
    else => :undo
  }
}

// An Undo can leave it listed under both of its labels.
fn Item.listed_in(self, session: Session) -> List<Garment> {
  @garments().filter(garment => session.listed().has(garment))
}

fn play(edit session: Session, item: Item, action: Action) {
  (labels, listed) = (item.garments(), item.listed_in(session))
  match action {
    :answer(position, choice) => {
      area = item.style.areas()[if listed.is_empty() { 0 } else { position }]
      session.answer(Answer {
        garment: listed.first() else labels[0],
        area,
        feel: words.choices[choice],
      })
    }
    :correct_label => if listed is [garment] {
      session.relabel(garment, if garment == labels[0] { labels[1] } else { labels[0] })
    }
    :remove => if listed.first() is some(garment) { session.remove(garment) }
    :undo => {
      places = labels.filter_map(garment => session.offers.find_where(it => it.garment == garment))
      if places.first() is some(at) { session.undo(at) }
    }
  }

  session.expect_as_listed()
}

test "after any session, removing an item is the same as never having mentioned it" {
  set_time_limit(120s)

  // A session takes seconds, so the gate plays only this many.
  var rng = random.new(each(0..16))
  unwanted = Item.all[rng.below(Item.all.size)]
  var mentioned = Session([])
  var unmentioned = Session([], browser: "other")
  for _ in 0..32 {
    (item, action) = (Item.all[rng.below(Item.all.size)], random_action(edit rng))
    play(edit mentioned, item, action)
    if item != unwanted { play(edit unmentioned, item, action) }
  }

  while not unwanted.listed_in(mentioned).is_empty() { play(edit mentioned, unwanted, :remove) }
  expect_alike(mentioned.tab, unmentioned.tab)
}
