# Seven Bridges, Last Evening

This is a short game about saying goodbye. Your steamer leaves at dawn, and seven people are waiting
for you, one on each bridge of a river town. You may cross a bridge only once, and you can't cross
them all, so the order of your goodbyes decides whom you miss. Each person has a trouble, which one
other person's keepsake or news can put right.

## Run it

The game is a page of HTML and SVG, written in Stet. You need Stet, and Node 22.15 or later. Stet's
pages are experimental, and this one has only been tried in Chromium.

    stet run --watch       # serves the page at http://127.0.0.1:8080
    stet test --scripts    # runs the tests, some of them in Chromium
    stet prove             # proves the claims
    stet release           # writes the site to site/dist

You can play by mouse, touch or keyboard. Your walks and plans stay in your browser, and nothing is
sent anywhere.

## Play one evening

With nothing saved, open http://127.0.0.1:8080/?town=1736. You are in Lindenwick.

1. Click Osip's face. The caption says "Crossing Herring Bridge to Osip would put nobody out of
   reach." Click his face again to cross. There is no undo.
2. Choose "Just stay a while", and he gives you Father’s watch. Choose "Walk on to Lantern Isle".
3. Click Runa's face. Her *way*, in the panel beside the map, warns "Puts Tomas, Miss Adler, Pia and
   Kasimir out of reach". Choose "Cross Iron Bridge" anyway, stay a while, and walk on.
4. Cross to Mam, stay a while, and walk on. The panel says "There are no more bridges", and has a
   letter to each of the four people you missed.
5. In the letter to Tomas, choose "Pass on: Father’s watch", and then "Post all 4 letters". News of
   everyone comes in the spring, with the tally "3 goodbyes, 4 letters, 1 thing put right".
6. Choose "Open the atlas". You have found "1 of 10" endings.

From here you can walk again, look in the Notebook, make a plan, or try another of the 9,999 towns.

## The rules, and what is proved

The proofs cover the answers that the rules work out, and not the page around them. So for every
rule, it is only tested that the page asks the right question, shows the answer, and has buttons
that do what they say. It is also only tested that the code doesn't crash or hang.

### 1. No bridge is crossed twice in one walk

It is proved that a walk never repeats a bridge, and that you can take a bridge just when it's
unused and has an end where you stand. No crossing is taken back until you post the letters and
begin again. Euler's argument, that every walk misses somebody, is proved too.

### 2. Before each crossing, the map shows who would become unreachable

It is proved that the map marks exactly those whom you could reach before the crossing and couldn't
after it, apart from the person it meets. While you're choosing, a bridge is lit just when you can
cross it and it has no such mark. It is also proved that each way gives the most goodbyes that it
leaves room for, and warns you just when another way leaves more.

It is only tested that you can't cross while the map is telling of someone else. If the mouse is on
another person, the first press just brings the map back.

### 3. Conversations use only what you have gathered earlier

On each bridge you may bring up one gift, or stay silent. It is proved that you can bring up just
the gifts from that evening's earlier goodbyes, and that the reply is one written for that gift. It
is also proved that a letter can only pass on a gift that you gathered.

The prose is only tested. Every topic has a reply from the right person, and no goodbye or letter
gives away another gift. No letter speaks of a trouble that you may not have heard, though the
spring's news may. These tests look for lists of words, so new prose still needs a reader.

### 4. The closing letters go to exactly the people you missed

You write when the bridges run out, or when you choose to stop. It is proved that each missed person
has one letter and nobody else has any, that rewriting one leaves the others alone, and that they're
posted as written and never change. It is also proved that someone is put right, and has the better
news in the spring, just when what they need was brought up on their bridge or posted to them.

It is only tested that the news is the right person's, that the tally is right, and that a
postscript of any length is kept whole.

### 5. A town's number always gives the same town

The generator makes towns that have from 8 to 16 endings, and a change to it would empty players'
atlases. Nothing about it is proved. All 9,999 towns are tested to be as they were first published,
to allow six goodbyes, to have nobody who can't be met, and to be drawn as their rules say.

### 6. The atlas and the notebook record what you did

The atlas keeps each finished walk with its letters. An ending is whom you missed and where you
stopped. It is proved that the atlas lists each reachable ending once, and that each walk is under
its own ending or else counts as cut short. It is also proved that no move loses a finished walk,
records it twice or touches another town's, that "Most put right" is that of your best evening, and
that no evening can beat the number that it's out of.

The notebook draws on every saved evening in every town. It is proved to show a person's trouble
just when you've reached their bridge, their gift just when you've received it, and their cure just
when you've put them right. Knowing of a gift isn't carrying it.

It is only tested that some evening reaches the atlas's number, that the count of endings found and
the "said before" marks are right, and that each trouble is one sentence which names no gift.

### 7. A plan advises you, and never chooses or forbids anything

Each town has its own plan. It has at most one ending, chosen in the atlas, and any people to put
right, chosen in the notebook. These things are proved:

- An addition is accepted just when the notebook shows each cure in the plan, and some evening from
  home does all of it. A saved plan opens unchanged if it passes that check, and no plan that fails
  it is opened.
- A refusal changes nothing, and a removal takes out just that part. No change of plan makes a move
  or touches another town's plan.
- There is advice only while tonight could still do the whole plan. A way is then flagged just when
  it keeps to the plan, the words that you need are marked, and you're warned just when stopping
  would give it up. At least one way, or stopping, keeps to it. In the spring you're told whether
  you did it all.
- "Plan the best evening" replaces the plan's people with the largest group, of those whose cures
  you know, that one evening from home can put right, however tonight is going. It keeps any planned
  ending, and counts only evenings that reach it. A tie goes to the group with the first person on
  whom they differ, in the notebook's order.

It is only tested that plans are saved and read back, that they leave the saved walks alone, and
that what the proofs call possible can really be played. It is also only tested that the button
always finds a plan and names its people. With a full notebook and no ending, that group is as large
as the atlas's number. Until then it may be smaller or empty, and a line under the button says why.

### 8. What you do is saved, or the page tells you

It is proved that only a move or a change of plan saves anything, and that undamaged walks read back
whole. It is also proved that a town opens on its saved walks if they fit its bridges and home, and
that of the evenings read from damaged walks it keeps just those that belong to it. An allowed move
is proved to have its effect. Any other changes nothing, and nor does one in a tab that another has
overtaken.

The rest is only tested. An overtaken tab catches up. While a failed save leaves something unsaved,
a warning that can't be dismissed stands in place of the title, and no tab erases what another
saved.

Damaged walks bring a warning, and each evening comes back as it was played or is dropped. The rules
of a walk and an evening are checked on every read. An evening is dropped if it breaks one, lacks a
field or has an unknown one, and a town's evenings are dropped together if its number or their list
can't be read. A town that loses tonight's evening starts a new walk. If anything was lost, the next
move copies the damaged text to `seven-bridges.replaced` or `seven-bridges.unread` in the browser's
storage, if there's room.

### 9. You cross only to the person you chose, and can read their way first

This rule is only tested, in a few crowded towns. A tap or a click picks someone who is drawn there,
and crosses just when that's the picked person alone. The picked way's name and advice then show
above the Cross button, and the map stays put. A way that's picked in the panel moves only if it
must.

### 10. The map and the panel stay readable

This rule is only tested. The walker passes behind names, and at rest steps aside from the pins,
into the river if need be. A district's name is left off where something would cover it, and always
on a phone. A "loses" badge is left off where it might touch someone else's name, face or badge. All
of this goes by an estimate of sizes, which a much wider font could outgrow. The walker's room is
tried in every town, and the real sizes are read back in a few crowded ones.

On a phone, no label or caption is cut off, and the plan and what you carry still fit. In high
contrast, whatever is chosen can be read and looks chosen, which has been tried in Chromium's
imitation but not on Windows.

## Limits

On screen:

- Where two people's names or faces overlap, a press may pick either, and never crosses. Press a
  clear part of the picked person, or use the panel.
- On a tall phone, other ways may lie between the picked one and the Cross button. On a screen
  smaller than 360 by 640, the picked way's line about the plan may need a scroll.
- A small wide window heaps the pins, or has no map. The ways in the panel still give the cost.
- Ctrl-click on a town also leaves the Towns screen.
- A town where you have only made a plan isn't listed on the Towns screen, so keep its address.
- Miss Adler's letter takes it for granted that she has never seen the sea.

In what's saved:

- Damage early in the saved walks can lose all the later ones, and the page can't restore its copy.
- Damage that leaves a sound evening or plan isn't noticed, such as "bat" for "cat" in a postscript.
- Walks that no longer fit their town, as when its number is damaged into another's, are passed over
  without a warning. The next move in that town replaces them, with no copy.
- A damaged plan is dropped without a warning, and if the plans' text stops being JSON, all of them
  are. If damage takes a cure out of the notebook, that person is left out of every plan.
- After a failed save, the next move saves the unsaved moves too, and likewise for plans. But if
  another tab has saved since, the two aren't merged. The first tab warns until it's reloaded, and
  then loses what it hadn't saved.
- A browser that's killed may lose its last minute of saves, and of two tabs that save within a few
  milliseconds, one may lose its move. Neither brings a warning.

## Where things are

The code is in site/src. A rule's tests are beside the file that has it, under the same name.

| For | Look in |
|-|-|
| Bridges, walks and who can be reached | `people`, `town`, `walk`, `euler`, `foresight`, `outlook` |
| Goodbyes and letters | `evening`, `script`, `story/` |
| The atlas and the notebook | `endings`, `atlas`, `journal`, `notebook` |
| A plan, and what follows from it | `plan`, `advice`, `best_group` |
| Changing a town's plan | `town_plans` for the rules, `plan_state` for the page |
| Making moves, and several tabs | `game` |
| Reading saves, and the tests of damaged and failed ones | `save/` |
| Making a town, and the room on its map | `map/` |
| Pins, and picking someone | `views/bridges` |
| The "loses" badge, which the code calls a toll | `views/toll` |
| The panel's ways, and scrolling to them | `views/crossroads` |
| The rest of the page | `app`, `wording`, `views/` |
| Steps that tests share | the files whose names end in `helpers.tests` |

The test of high contrast is a script, test/high_contrast.mjs.

The page uses Stet's look, tabs, dialogs, toasts and icons. It leaves out extra/zoomable, since the
whole map has to stay in view, and tooltips, since the caption has to work by touch. It has no table
for extra/data_table, and no keys but Escape for shortcuts. The warning of a failed save isn't a
toast, since that could be dismissed, and would cover the Cross button on a phone.
