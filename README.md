# Seven Bridges, Last Evening

Your steamer leaves at dawn. Seven people are waiting to say goodbye, one on each bridge of a river
town. You may cross a bridge only once, and you can't cross them all.

- **Walk.** Choose someone on a lit bridge. The map shows who that crossing would put out of reach,
  and a second click makes it. There is no undo.
- **Say goodbye.** There's time to bring up one thing that you were given earlier, and you leave
  with a keepsake or some news. Each person has a trouble that one other person's gift puts right.
- **Write.** When the bridges run out, or you choose to stop, you write to those you missed. Then
  you hear how everyone was in the spring.
- **Fill the atlas.** An ending is who you missed and where you stopped, and a town has from 8 to
  16. The atlas keeps each finished walk with its letters, and lists apart those you cut short.

There are 9,999 towns, and an address such as `?town=1736` always leads to the same one. Walks are
kept in your browser, and nothing is sent anywhere. It works by mouse, touch or keyboard.

It's a page of HTML and SVG, written in Stet. **Stet's pages are experimental,** and this one has
only been tried in Chromium.

    stet run --watch    # serves it at http://127.0.0.1:8080, and needs Node 22.15 or later
    stet test           # runs the tests, some of them in Chromium
    stet prove          # proves the claims
    stet release        # writes the site to site/dist

## The rules that it keeps

| Rule | Proved | Only tested |
|-|-|-|
| No bridge is crossed twice. | A walk never repeats a bridge, each crossing starts where the last ended, and no move in an evening takes one back. Any unused bridge at hand can be taken. | That the buttons make the moves that they name. |
| The bridges can't all be crossed. | In any town, and from any start, every walk misses somebody. This is Euler's argument, in `euler.stet`. | That each of the 9,999 numbers makes a town, in which six goodbyes are possible and everyone can be met. That the drawn rivers and streets agree with the town, on the first 150. |
| The map shows who would become unreachable. | The people listed for a crossing are exactly those, apart from the one it meets, whom some walk could still meet before it and none could afterward. The same people get the map's "would be out of reach" mark. | Drawing the marks, faces and captions from those answers. |
| Conversations use only what you gathered earlier. | Only a gift from an earlier goodbye can be brought up, and any such gift can be. The reply is one that's labeled with that gift. A letter can only pass on something that was gathered. | That every topic has a reply, and that the prose itself gives nothing else away. That test looks for each gift's telltale words, so it would miss a hint in other words. |
| The letters go to exactly the people you missed. | When a walk is over, each missed person has one letter and nobody else has any. | That the page shows those letters. |
| The atlas records your walks. | Beginning again neither loses a finished walk nor records it twice. | Saving, the list of endings, and the atlas's figures. |

The proofs are about calls that return. A save that breaks a rule of a walk or an evening isn't
read, and the page starts afresh.

Two things follow from the rules, and may surprise you. "Puts nobody out of reach" means that each
person can still be reached, and not that they all can be in one walk. And the generator can't
change without changing the towns: a town whose bridges differ from its saved ones starts with an
empty atlas, so a test pins town 1736.

## Where things are

Everything is in site/src.

| Files | What they have |
|-|-|
| `people`, `town`, `walk`, `euler`, `foresight`, `outlook` | Who waits where, and who can be reached |
| `evening`, `script`, `story/` | The goodbyes and letters, and their words |
| `endings`, `atlas`, `journal` | The endings, and what's saved |
| `map/` | Making a town from its number, and its geometry |
| `game`, `wording`, `app`, `views/` | The page's state, and what it draws |

The page uses Stet's look, tabs, dialogs and icons. It leaves out extra/zoomable, since the whole
map has to stay in view to show what a crossing costs, and tooltips, since the map's caption has to
work by touch too. It has no table for extra/data_table, and no keys but Escape for shortcuts.
