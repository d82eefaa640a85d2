# Reviews

## 2027-01-08, at 1f88324

One bug, and seven things for the owner to decide. SPEC.md's three rules held in everything that I tried.

### What I tried

All of it was on the built page, in Chromium.

- 385 generated wardrobes, in every style and choice of fit, against a model written for this review:
  ruled-out sizes, refusals, Close and Roomy, lengths, hems, the drawing and the chart. None differed.
- A search for answers that move the size the wrong way. Each case below was then tried on the page.
- Double clicks, double taps at 360 by 640, the keyboard, seven Undos at once, and Undo behind a dialog.
- Two tabs, a frozen tab, the Back button, full storage, saved text cut short, and a wardrobe that was
  saved by the page from before lengths. Removing a garment from that one left no trace of it.
- All 210 garments, agreeing and clashing. The page opened within 3 s, and no press took over 1.2 s.

### Bug: a garment that fits badly can move the size four sizes the wrong way

Start with no garments and "As designed", and try on the Skinny jeans.

1. Add the Trench coat in M: shoulders loose, chest baggy, hips baggy, sleeves long. The page says
   "The best guess is S".
2. Add the Tailored blazer in 3XL: shoulders, chest and waist baggy, sleeves too long.

**The right answer** is still about S, and no larger. These are the true answers of the body that a
standard S is made for. Learning that a 3XL hangs off her is no reason to size up, and the dialog asks
for such garments: "One that fits badly is useful too."

**The page says** "The best guess is 2XL" and "It will be baggy in the hips." That's 112 cm of stretch
denim for hips that it shows as "at most 94.5 cm". Close gives XL, "one size down from your usual 2XL".

It happens downward too. Try on the Wide trousers, and add the Boiler suit in XL with the thighs too
tight and the rest "Not sure". The best guess is 3XL. Add the Tailored blazer in XS, too tight in the
shoulders, chest and waist, and it drops to M, which the drawing marks "too tight or snug" in the thighs.

No claim is broken, since the proof about a bad fit leaves these cases out, and README.md gives the
rule that's followed. I count it because no owner would want the answer.

### For the owner to decide

These follow the rules as they're written, but could hurt a shopper.

1. **Should a bad fit in an area that's already been answered move the size the wrong way?** With the
   Tea dress in 3XL (shoulders loose, the rest baggy), the Everyday tee's best guess is XL. Adding the
   Tea dress in XS, too tight everywhere, *lowers* it to M, which "could still be too tight in the chest".
2. **Should "Your size is" warn of legs or sleeves that may well be too short?** Skinny jeans in
   M Petite, right but with the legs too short, give "Your size is M Tall" and no note about the legs.
   Her inside leg is "over 78 cm", and only the drawing and the chart say "too short to right".
3. **Should sleeves be able to cost comfort with Close?** With the Oxford shirt in M snug in the chest,
   Close gives the Slouchy sweater in S, right in the chest. Saying that the Trench coat in S has the
   right sleeves makes it XS, with "It will be snug in the chest."
4. **Should a thigh that's larger than the hips be shown for correction?** Skinny jeans in XS with baggy
   hips, and Wide trousers in 3XL with too tight thighs, give hips "at most 74.5 cm" and a thigh "over
   86 cm". Nothing is flagged, and the Pencil skirt's best guess is XS.
5. **Should "See an example" end an Undo?** Remove your only garment, and that button appears. Pressing
   it withdraws the Undo at once, and the answers can't be brought back. README.md doesn't say so.
6. **Should a second garment with the same label replace the first's answers?** Add the Oxford shirt in
   M with the chest too tight, and then another with the chest baggy. The first answer is lost, and no
   clash is shown. The size's button does say "added", and the old answer is shown as chosen.
7. **Should the copy of unreadable answers ever be erased?** After saved text is cut short, adding a
   garment copies it to `wardrobe.unread`. It's still there once every garment has been removed.

README.md's open question about Close also stands. The example's Boiler suit behaves as it says.

## 2027-01-08, a second review, at 2e85836

One new bug, and two things for the owner to decide. The code hasn't changed since the review above, so
its bug is still open. The owner has already settled its questions 4 and 7: the ticket in 0ac6376 keeps
both as limits.

### What I tried

I looked where that review didn't, on the released page in Chromium. Phones were emulated.

- The dialog in 13 sizes of window, down to 320 by 225, and what a press near its buttons lands on.
- Dark mode, high contrast, and the drawing's labels at 320 wide.
- 2,600 random presses, with no reload between most of them. After each, the recommended label, the
  drawing, the chart and the areas that clash matched a model written for this review.
- Site data blocked, storage cleared by another tab, saved text with an unknown style, length or field,
  and Enter or Space held down on Remove. Nothing crashed, and failed saves were announced.
- A tab left open on the page from before lengths. It showed a Petite as Regular, but its save was
  refused with a notice, so the length wasn't lost.
- In the model alone: 6,000 truthful shoppers, each of the 210 garments owned alone and right everywhere
  (each gets its own label back), and whether the question under "To be surer of" can help (it always could).

### Bug: on a short screen, a tap that just misses Next changes the answer to one that's out of sight

Start with no garments, on a phone that's turned on its side (640 by 360), and try on the Pencil skirt.

1. Add the Pencil skirt in M, and choose "Too tight" for the waist.
2. Tap the blank strip just under Next. Missing the button by 2 pixels is enough, and a touch as wide as
   a finger does the same.
3. Nothing seems to come of it, so tap Next. Choose "Right" for the hips, and press Done.

**The right answer** is what she gets without step 2, since a tap on blank space should change nothing:
"The best guess is L" and "M and smaller would be too tight in the waist."

**The page says** "Your size is M" and "It will be loose in the waist.", of the very skirt that she said
is too tight there. Step 2 replaced her answer with "Loose", which wasn't on the screen, and saved it.
The only signs in the dialog are that "Too tight" is no longer marked and the figure's band turns blue.
Her list then reads "Waist loose", and still does after a reload.

Which answer she gets depends on the window. Upright at 320 by 568 it's "Not sure", and the best guess
is M. It's also "Not sure" with a mouse at 911 by 438, which is a small laptop zoomed to 150%. At 360 by
560, "Not sure" lies under that strip for the Boiler suit's shoulders and sleeves. At 360 by 640 and 390
by 664, no answer did in any of that suit's questions.

### For the owner to decide

1. **Should a garment that she owns, and says is right everywhere, win a tie?** With the Everyday tee in L,
   right everywhere, the tee gets "Your size is L". Add the Tea dress in XL, right everywhere, and it's
   "Your size is XL". Both sizes are forecast to be right, and the tie-break is README.md's, but nothing
   says why it isn't the size that she has tried.
2. **Should the page work in high contrast?** With dark forced colors, the chosen style's name on the rail
   is black on black, the tapes lose their marks, and the drawing's key loses its colors. The ranges and
   the advice can still be read as text.
