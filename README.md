# My Size Without a Tape

A size finder that works out your measurements from how your own clothes fit, and shows where a new
garment will be snug, loose or uncertain. The brands and clothes are made up. There's no server, and
your answers stay in your browser. It's written in Stet, whose pages are experimental.

    stet run --watch    # serves it at http://127.0.0.1:8080, and needs Node 22.15 or later
    stet prove          # proves the claims
    stet test           # runs the tests, some of them in Chromium
    stet release        # writes the site to site/dist

## How to use it

1. Press **Add a garment**, pick one and its size and length, and say how it fits, one area at a time.
   Or press **See an example**, which is never saved. Press any answer to change it.
2. Each answer narrows the range of a measurement. Answers that contradict each other appear together
   at the top, where you can change one, correct a size or remove a garment.
3. Pick something new from the rail. You get a size and a length, the reasons for them, and a drawing
   of any size and length with each area marked. Stripes mean that an area is uncertain.
4. Under **How do you like it to fit?**, choose Close, As designed or Roomy. It starts on As designed.
   One choice serves every style and the example, and it's remembered as your unit is.

## How it reasons

Each part of a garment has a measurement, the room that it's meant to leave, and a stretch. It's
*right* on the body that it was made for, *snug* once a body has used half of the room and stretch,
and *too tight* on one that's bigger than the cloth can stretch. It's *loose* or *baggy* on a body
that's smaller by a set margin. An answer runs that backward to a range, and a measurement's range is
what all of its answers share. Of the sizes that aren't ruled out, the page picks the one that's
likely to be most comfortable around the body. Sleeves and legs choose between equals, by each size's
most comfortable length, counting only ranges with both ends. A tie then goes to a size that you own in
that style, in any length, if you've answered "Right" for every area of that one garment. After that it
goes to the size that's made for the body nearest yours, measured around it, and then to the smaller.
That's your *usual size*.

"As designed" recommends your usual size, "Close" one size down and "Roomy" one size up. You keep your
usual size if there's no such size, or if it's certain to be too tight. With Close or Roomy, the first
note says which happened. The length and the rest of the advice are worked out for the size that's
recommended. The choice never changes your answers, your measurements, how any size and length is
forecast to feel, or whether you get a size at all.

A range with one end, such as "over 100 cm", is taken to be near that end. But once some area where
the style could be tight has a range with both ends, "over 100 cm" only counts toward a larger size,
and "at most 100 cm" toward a smaller one.

Your ranges *point one way* if, of the areas where the style could be tight, all that are known are
"over", or all are "at most". Those can't settle your size, so a simpler rule takes the place of the one
above. Each of those areas gives the size that it would alone, without sleeves and legs. Your usual size
is the largest of these for "over", and the smallest for "at most". Only that deciding area then counts
for comfort.

A style with sleeves or legs to ask about comes in Petite, Regular and Tall, whose sleeves are 3 cm
apart and legs 4 cm. The length is picked after the size. A hem can't be let down, so Petite or Regular
is left out if it's certain to be short or too short. The most comfortable of the rest is taken. Here
"over" only ever counts toward a longer one and "at most" toward a shorter, however little is known
around the body. A tie goes to Regular, or else to Tall.

If the recommended sleeves or legs are certain to be long or too long, you're told how much it's safe
to take up, unless the style is knitted. That's the limb that the garment is made for, less the upper
end of your range or your one measurement. It's worked out in millimeters, and then put in your unit.

These rules aren't in the brief:

- A size that only *might* be too tight, or baggy, can be recommended. It's then called a best guess.
- While answers clash, no size is recommended for a style that covers their area. Other styles still
  get one.
- An answer's range is read as it's printed. "84.5–89.5 cm" takes in both ends, "at most" takes in its
  end, and "over" leaves its end out.
- If an area's answers share just one measurement, that's yours, shown as "about 89.5 cm". A garment
  whose feel changes just there is uncertain between the two feels, and any other has its one feel.
  No answer could narrow that, so the page suggests no more questions about the area.
- If they share more, the range is forecast from just above its lower end, and that's what "agrees with
  your answers" means below. "Over 106 cm" and "99.5–107 cm" are shown together as "106–107 cm".
- Sleeves and legs never rule a size out. But if they're certain to be too short or too long,
  you're told so, and "Your size is" becomes "The closest is". A best guess stays a best guess.
- If they might be too short, and no other note names them, you're told that they "could still be too
  short", after any note that something "will be short". That doesn't change the headline.
- For a style with sleeves or legs to ask about, the drawing's key has the words for a length too.
- A garment is a style, a size and a length, so adding the same one twice edits the first. Yours are
  listed in that order, shortest first. A label reads "M Petite", "M Tall", or just "M" for Regular.
- One press gives or corrects a whole label. The dialog has a row of sizes for each length, with
  Regular's first, so that it's no further away by keyboard either.
- The drawing and the chart show the length that you choose. That goes back to the recommended one, or
  to Regular if there's none, whenever the style or the recommended size or length changes. The chart
  only marks a row as recommended in the recommended length.
- Choosing another fit only moves the drawing and the chart if it changes what's recommended.
- An Undo only puts a garment back in the wardrobe that it came from. It's withdrawn once that wardrobe
  lists the style, size and length again, in any tab, whether you add it or correct another's label.
- Your own Undo keeps its ten seconds while the example is shown, and pressing it shows your own clothes.
  An Undo of one of the example's garments ends when you leave the example.
- A dialog closes if another tab removes its garment or corrects its label, and an answer that's given
  before this tab has heard of that is dropped. A dialog on a garment with no answer yet stays open.
- A press on blank space in a dialog changes nothing, and a press only chooses an answer that shows
  there. In a short window the answers scroll under the buttons, and in a tiny one the buttons scroll too.
- No message covers an open dialog's buttons or answers. Undo is hidden while one is open, though its
  ten seconds still run. A notice that a save has failed goes inside the dialog, under its title.

## Limits

- Areas are never compared. A thigh that comes out larger than the hips isn't a clash, and gets a size.
- Narrowing a range may move your size either way. Giving "over 94 cm" a distant upper end can raise it.
- A bad fit can still move your size either way when your ranges point both ways, or when it narrows one
  to both ends.
- A size that you own and call right everywhere only wins a tie. If another answer leaves you one
  measurement, at the very edge of where it's right, the next size can score better.
- Close and Roomy step from your usual size, even where sleeves or legs settled a tie for it. So with
  either, an answer about those can move you to a size that's less comfortable around the body.
- The page isn't made for forced high-contrast colors.
- A phone's browser may take a tap that just misses a button, or an answer that shows, as a press on it.
- The browser keeps a copy of saved text that this version couldn't read in full. The page never uses
  it, and removing a garment doesn't erase it.
- A version of the page from before lengths reads every garment as Regular, and would save it so. If
  two lengths of one size answer the same question, it sets the wardrobe aside. One from before Close
  and Roomy forgets that choice when it saves your unit or style.

## The rules, and what's proved

These limits apply to every rule below:

- The proofs are about this model of fit. Its numbers are invented, and haven't been tried on people.
- They cover what the page works out. The sentences, numbers and drawings that show it are only tested,
  apart from when it says "Your size is".
- "Certain" means on every measurement that agrees with your answers, and "might" on at least one. For
  a range such as "84.5–89.5 cm", that leaves out 84.5 itself.
- "Tight" and "baggy" are about the fit around the body. Sleeves and legs are "short" or "long".

**A size that's certain to be too tight anywhere is never recommended.** That's proved, in
`advice.stet`, for every length and every choice of fit. So are these:

- You're never told to buy a style and size that you've said is too tight, in any length.
- Wherever the recommended size could be tight, it can stretch round some measurement that agrees with
  your answers.
- You get a size unless answers clash in an area that the style covers, nothing is known of where it
  could be tight, or every size is certain to be too tight.

**Of the sizes that aren't ruled out, your usual one has the best score for comfort,** unless your ranges
point one way. Then it's the largest or the smallest of those that score best in one area alone. That's
proved. So is that if some size and length is certain to be right wherever anything is known of you, your
usual one is too. Otherwise it isn't proved that the best score is a good fit. How the score weighs one
misfit against another is only tested, and so is how it settles a tie, apart from the next rule.

**If you call a garment right everywhere, your usual size in its style is one that you've said that of.**
That's proved, unless one of the style's areas has come down to one measurement (see Limits).

**Close is never larger than your usual size, nor Roomy smaller, and As designed is your usual size.**
That's proved. So are these:

- Roomy is one size up, unless you're a 3XL.
- Close is one size down, unless you're an XS or that size is certain to be too tight.
- The choice changes neither your usual size and length, nor whether you get a size and why not.

Measurements and forecasts are worked out without the choice. That it's remembered, and that choosing
leaves your answers and the rest of the page alone, are only tested.

**A better length never makes your usual size less comfortable around the body.** It's proved that a
size is cut the same there in every length, and that your usual size scores the same there whatever you
say of sleeves and legs. If some size is certain to be right around the body, wherever anything is
known, so is your usual one. This rule doesn't hold for the size that Close or Roomy gives (see Limits).

**You're never sent sleeves or legs that are certain to be short or too short, while that size comes
longer.** That's proved, and so is that you get the best-scoring of the lengths that this leaves. That
"over" only counts toward a longer one and "at most" toward a shorter, and how a tie is settled, are
only tested.

**Taking up the advised amount never leaves a sleeve or a leg short,** on any measurement that agrees
with your answers. That's proved, in `hems.stet`, even for 2 mm more, which covers rounding to inches.
It's also proved that you get an amount exactly when they're certain to be long or too long and aren't
knitted, and that what's left is made for the top of your range.

**A bad fit doesn't send you the wrong way, in two cases.** A "too tight" answer never lowers your size,
and a "baggy" one never raises it, whichever fit you've chosen, if either of these holds:

- Your ranges were all "over" before the "too tight", or all "at most" before the "baggy". That's proved
  in `bad_fits.stet`. It depends on the catalog's numbers, so the compiler tries every pair of bad
  fits, and the proof fails if one of them breaks it.
- That area was "not known yet", and another where the style could be tight has a range with both ends.
  That's proved in `advice.stet`.

Nothing is proved of other cases, and some do go the wrong way (see Limits).

**The advice means what it says.** These are proved, in `verdict.stet`:

- "Your size is" is never said of a size that might be too tight or baggy anywhere, or whose sleeves or
  legs are certain to be too short or too long. It can be said if those only might be.
- A size that might be too tight is a best guess. So is one that might be baggy, unless it's certain to
  be baggy somewhere. No other size is.
- Any other size is "the closest" exactly when it's certain to be baggy, too short or too long somewhere.
- Every area that's certain not to be right gets a warning. If sleeves or legs are certain to be too
  short or too long, it says which.
- For each area that might be too tight, you're told that it "could still be too tight", or that "too
  little is known". The warning that an area "could be baggy" is only tested.
- Sleeves or legs that might be too short are always named. They "will be" short or too short, or "could
  still be too short", or "too little is known" about them.
- An area that "will be" snug, loose, baggy, short, long, too short or too long is certain to be.
  "Short" may turn out too short, and "long" too long.
- In the areas where "M and smaller would be too tight", every one of those sizes is certain to be.

**Answers that imply an impossible measurement are shown together, and never averaged away.** It's
proved, in `estimate.stet`, that an area clashes exactly when its answers' printed ranges share no
measurement. There's then no range, and the answers listed in its place are exactly those that
contradict another. Each area is judged alone, so a thigh that's larger than the hips isn't caught.

**A measurement that's shown agrees with every answer.** It's proved that a range holds exactly the
measurements that agree with your answers, apart from its lower end. It's also proved that you get one
measurement, such as "about 89.5 cm", exactly when the answers' printed ranges share only that one. A
garment is then uncertain only if its feel changes just there.

**Removing a garment gives exactly the result of never having mentioned it.** It's proved, in
`wardrobe.stet`, that after any history of answers and removals, removing a garment leaves the same
answers, in the same order, as that history would without the garment. The page works out the rest
from those answers, and the compiler checks that only `state.stet` writes to local or session storage.
That the screen and the saved data come out the same is only tested.

**Undo brings back all of a garment's answers, just as they were,** unless that style, size and length
has been listed again. Then it changes nothing. That's proved, in `corrections.stet`. So are these:

- Undo and correcting a label leave other garments' answers alone.
- A garment keeps all of its answers when you correct its label.
- If you correct a label, give or remove any other answers and then remove that garment, nothing is left
  of it under either label.

That the buttons act on the right garment and wardrobe, when an Undo is on offer, and longer mixes of
corrections and Undos, are only tested.

These smaller rules are proved too:

- An area's forecast runs from the tightest to the loosest that your answers allow, and there's none
  where they clash.
- Your list has just the garments that you've given an answer about.
- A smaller size is never looser than a larger one of the same style and length.
- "Too tight" begins within half a centimeter of where the cloth stops stretching.

Saved answers are checked at run time, as they're read. They're set aside if a question has two, or if
one is about an area that its garment doesn't cover.

## What's only tested

`model.tests` is a slow, plain version of the reasoning, with a size chart of its own. It has the same
invented numbers, so it catches a slip but not a bad number. Change a number in both places.

- Every cut in the catalog, and where each feel begins on it, is compared with that model.
- So are the size and length that are picked and every sentence of the advice, for generated shoppers
  and each choice of fit. Some of their answers are a little off, so that their ranges touch or clash.
- So is the size for runs of bad fits, and for pairs of garments that are right everywhere.
- Page tests read back the clashes, ranges, advice and drawing for generated shoppers.
- Sixteen random sessions of answers, corrections, removals and Undos are each played with and without
  one garment. Once that's removed, the screen and the saved data have to match.
- Twenty-four more go in and out of the example. Each Undo has to go to its own wardrobe, and the example
  must never be saved.
- Each kind of message is checked not to cover any step of the dialog, in three sizes of window.
- Blank space is pressed at random at each step of the dialog, in seven sizes of window. In each, every
  answer is reached by scrolling and by the arrow keys.
- Fixed examples check the suggested question, the dialog, the tapes, inches, the key, the chart, the
  choices of length and fit, the keyboard, the example wardrobe, what was saved before lengths or before
  the choice of fit, full storage, and what a second tab does to a dialog, an Undo or that choice.

## The code

The rules are in `site/src`, in files that have no vars or views. Read `fit`, `catalog`, `wardrobe`,
`corrections`, `estimate`, `preference`, `advice`, `one_way`, `lengths`, `hems` and `verdict`, in that
order. `state.stet` has what the page remembers, and `views/` draws it.

The page uses Stet's look, icons, dialog, toasts, tabs, tooltips and data_table. It leaves combobox,
since twelve garments are easier to pick by their pictures than by typing. It also leaves extra/undo,
which restores a whole earlier value, and so would lose the answers given since a removal. The length to
show is chosen with the look's segmented buttons and not with tabs, since it governs the chart as well
as the drawing's panel. So is the fit, which is a setting like the unit.
