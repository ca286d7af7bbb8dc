# Reviews

## 2027-01-09, at 57db279

Two bugs were found. Neither is in a proved rule.

**What was tried,** on the built page in Chromium:

- 166 random evenings in random towns, at seven sizes of window, against a separate model of the
  rules. Who is lost, the room left, the letters, the atlas's totals, the plan's advice and the best
  group all agreed, with and without an ending and as the notebook filled. A tapped face's way came
  into view every time.
- The pins through a whole walk in 382 towns. No name was cut off, no badge covered anyone else, and
  the middle of each face took its own tap.
- Postscripts with markup, emoji, control characters, an input method and undo. Two tabs writing
  letters. Double clicks, a held Enter, Back with a question open, and odd addresses.
- Damaged saves and plans, and full storage, of which the page warns.
- 8,000 saved evenings, and 300 visited towns. The page opened in about a second, and a key in a
  postscript took at most 0.14 s.

### Bugs

**1. On a small phone, a tap on one person's name can cross to someone else.**

- *Input.* At 360 by 640, with nothing saved, open `?town=698`. Tap Kasimir's face, to see what he
  would cost. Then tap the middle of the name "Pia", which is lit and in plain view below his face.
- *Right answer.* Pia is picked, and nothing is crossed. Her name is part of her pin, and README.md
  has a crossing made only by a second click on the person chosen. There is no undo.
- *What it did.* It crossed Smiths' Bridge to Kasimir, and saved that. With nobody picked, a tap on
  "Pia" picks Kasimir, so two taps on her name also cross to him.
- *Elsewhere.* The same happens with Runa picked and a tap on "Pia" in town 1673, and at 640 by 360
  with Runa picked and a tap on "Kasimir" in town 49. A mouse does it too. At the first choice alone,
  over a tenth of some name belongs to a picked neighbor in 45 of the first 1,750 towns at 360 by
  640, in 184 of 1,800 at 640 by 360, and in none of 1,800 at 390 by 844.

**2. Damage to one town's plan can lose every town's plan, without a warning.**

- *Input.* With a full notebook, press "Plan the best evening" in towns 1736, 2 and 8, in that
  order. In the browser's `seven-bridges-plans`, delete the quote after `pia` in town 8's plan,
  which is the last. Or delete just the text's last character. Reload.
- *Right answer.* Towns 1736 and 2 keep their plans, whose text is whole and comes before the
  damage. README.md said of plans "that damage to one leaves the others", and the walks do survive
  such damage up to the break.
- *What it did.* All three towns had no plan, and nothing was said. The next change of plan saved
  that town's alone, and the old text was left only in a copy that the page never reads.

### For the owner to decide

Each of these was seen, and is either deliberate or already known.

- **Tapping a way in the panel can put someone else's advice above the Cross button.** At 360 by 640
  in town 1736, plan Pia and Kasimir, and meet Osip. Scroll until Kasimir's name just shows at the
  foot of the panel, and tap it. "Cross Laundry Bridge" covers his way, which gives up the plan, and
  Miss Adler's "Keeps to your plan" is just above it. The last ticket had this mended for faces only.
- **So can tapping a face, on a tall phone.** At the same point at 412 by 915, tap Tomas's face. His
  way shows, but Miss Adler's and Kasimir's lie between it and the button. And at 320 by 568, with a
  long plan and four gifts, the button hides the picked way's line about the plan.
- **"Plan the best evening" can fall short of the figure beside it.** A new player sees "Most put
  right: 0 of 5", presses it, and gets "Planned: nobody, as your notebook has no cure that fits".
  The ticket asks for the largest group. This is README.md's open question.
- **A damaged town number loses that town's atlas silently.** With 1736 changed to 1737 in the save,
  the atlas was empty and there was no warning. The first move in town 1737 then erased those walks,
  with no copy.
- **One missing quote early in the saved walks loses all the later ones,** in other towns too,
  though their text is whole. The page warns and keeps a copy, but offers no way to restore it.
