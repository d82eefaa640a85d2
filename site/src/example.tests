// Sessions that go in and out of the example, with Undos on offer from both wardrobes.
import random
import test_tabs { css, open_tab }
import ./helpers { said }
import ./session { Session }
import ./steps { advice_for }

with test_tabs

// The example has a shirt with this label too, with other answers.
const her_answers = [said(:oxford, :s, :shoulders, :right), said(:skirt, :m, :waist, :snug)]

test "in any session, an Undo goes to the wardrobe that it came from, and only hers is saved" {
  set_time_limit(120s)
  var rng = random.new(each(0..24))
  var session = Session(her_answers)
  for _ in 0..16 {
    listed = session.listed()
    match rng.below(10) {
      0..=3 if not listed.is_empty() => session.remove(listed[rng.below(listed.size)])
      4..=5 if not session.offers.is_empty() => session.undo(rng.below(session.offers.size))
      6 => session.add_in_another_tab(her_answers[rng.below(her_answers.size)])
      else => session.switch()
    }

    session.expect_as_listed()
  }
}

test "the example gets a size and a way to be surer, but can't be added to" {
  tab = open_tab("/")
  tab.click("See an example")
  expect advice_for(tab, "Boiler suit") == [
    "Your size is L",
    "It will be snug in the thighs.",
    "It will be loose in the waist.",
    "The sleeves will be long.",
    "It's safe to take the sleeves up by 1.5 cm.",
    "M and smaller would be too tight in the thighs.",
  ]
  expect tab.texts(css(".surer :is(h4, p)")) == [
    "To be surer of the hips",
    "Add something else that covers the hips. A close cut with little stretch tells the most.",
  ]
  expect not tab.is_visible("Add another")
}
