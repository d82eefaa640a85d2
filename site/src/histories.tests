// Whole sessions of answers, corrected labels, removals and Undos, played on the page.
import json
import random
import test_tabs { BrowserTab, css, open_tab }
import ./catalog { Garment, Length, Style }
import ./steps {
  change_label, choose, expect_alike, garments, messages, press_undo, remove_garment, start_garment,
}
import ./wardrobe { Answer, Wardrobe }
import ./words

with test_tabs

// Four things that she owns, which all share a waist.
table Item    | style: Style {
  small_skirt | :skirt
  large_skirt | :skirt
  chinos      | :chinos
  tall_chinos | :chinos
}

// The two labels that she might give it.
fn Item.garments(self) -> List<Garment> {
  style = @style
  match self {
    :small_skirt => [Garment { style, size: :s }, Garment { style, size: :m }]
    :large_skirt => [Garment { style, size: :l }, Garment { style, size: :xl }]
    :chinos => [Garment { style, size: :m }, Garment { style, size: :l, length: :petite }]
    :tall_chinos => [Length.tall, :petite].map(length => Garment { style, size: :m, length })
  }
}

// `area` and `choice` are positions among those that the page offers.
type Action = answer(area: Int, choice: Int) | correct_label | remove | undo

fn random_action(edit rng: random.Rng) -> Action {
  match rng.below(8) {
    0..=2 => :answer(rng.below(2), rng.below(words.choices.size))
    3..=4 => :correct_label
    5 => :remove
    else => :undo
  }
}

// A tab, beside a plain list of the answers that it should have, and those that Undo could restore.
type Session {
  tab: BrowserTab,
  answers: List<Answer> = [],
  removed: Map<Garment, List<Answer>> = Map(),
}

fn Session.listed(self, item: Item) -> List<Garment> {
  item.garments().filter(garment => @answers.any(it => it.garment == garment))
}

fn Session.play(edit self, item: Item, action: Action) {
  match action {
    :answer(area, choice) => @answer(item, area, choice)
    :correct_label => @correct_label(item)
    :remove => @remove(item)
    :undo => @undo(item)
  }

  saved = json.try_decode<Wardrobe>(@tab.stored(:local, "wardrobe") else "") else Wardrobe()
  expect saved.answers == @answers
  expect garments(@tab).sorted()
    == Item.all.flat_map(it => @listed(it)).map(it => it.title()).sorted()

  // There's just one Undo for each garment, and none for one that has been listed again since.
  for answer in @answers { _ = @removed.swap_remove(answer.garment) }
  expect messages(@tab).sorted()
    == @removed.keys().map(it => "Removed the {it.title()}. Undo ×").sorted()
}

fn Session.answer(edit self, item: Item, position: Int, choice: Int) {
  known = @listed(item).first()
  garment = known else item.garments()[0]
  area = item.style.areas()[if known is none { 0 } else { position }]
  if known is none {
    start_garment(@tab, item.style.title, garment.label())
  } else {
    @tab.click(css("[aria-label^='{garment.title()}: {area.title}']"))
  }

  answer = Answer { garment, area, feel: words.choices[choice] }
  choose(@tab, words.capitalized(words.answer(area, answer.feel)))
  @tab.click("Close")
  if @answers.has(answer) { return }
  @answers.retain(it => (it.garment, it.area) != (garment, area))
  @answers.push(answer)
}

fn Session.correct_label(edit self, item: Item) {
  [garment] = @listed(item) else return
  corrected = item.garments().first_where(it => it != garment) else panic("it has two labels")
  change_label(@tab, garment.title(), corrected.label())
  for answer in @take_out(garment) { @answers.push(Answer { ..answer, garment: corrected }) }
}

fn Session.remove(edit self, item: Item) {
  garment = @listed(item).first() else return
  remove_garment(@tab, garment.title())
  @removed[garment] = @take_out(garment)
}

fn Session.undo(edit self, item: Item) {
  garment = item.garments().first_where(it => @removed.has(it)) else return
  removed = @removed.swap_remove(garment) else panic("it was just found")
  @press_undo(garment)
  @answers.extend(removed)
}

fn Session.take_out(edit self, garment: Garment) -> List<Answer> {
  taken = @answers.filter(it => it.garment == garment)
  @answers.retain(it => it.garment != garment)
  taken
}

fn Session.press_undo(self, garment: Garment) {
  toasts = messages(@tab)
  at = toasts.find_where(it => it.starts_with("Removed the {garment.title()}."))
    else panic("its Undo should still be on offer")
  press_undo(@tab, at)
}

test "after any session, removing an item is the same as never having mentioned it" {
  set_time_limit(120s)

  // A session takes seconds, so the gate plays only this many.
  var rng = random.new(each(0..16))
  unwanted = Item.all[rng.below(Item.all.size)]
  var mentioned = Session { tab: open_tab("/") }
  var unmentioned = Session { tab: open_tab("/", browser: "other") }
  for _ in 0..32 {
    (item, action) = (Item.all[rng.below(Item.all.size)], random_action(edit rng))
    mentioned.play(item, action)
    if item != unwanted { unmentioned.play(item, action) }
  }

  // An Undo can leave it listed under both of its labels.
  while not mentioned.listed(unwanted).is_empty() { mentioned.play(unwanted, :remove) }
  expect_alike(mentioned.tab, unmentioned.tab)
}
