# Moving scenes while others write

Several writers edit one chapter, each on their own device. One can move scenes, or move, split and
join paragraphs, while another writes in them offline, and the words follow their passage. `scenes`
plays a script of such edits on a simulated network that drops and repeats messages and crashes
devices. Then it prints each writer's copy, and the moves, joins and splits that were overruled.

## Running it

    stet build -o tmp/scenes
    tmp/scenes examples/lighthouse.txt
    tmp/scenes examples/scenes.txt
    tmp/scenes examples/free-for-all.txt --seed 4 --drop 60 --repeat 30 --crash 20

`--drop`, `--repeat` and `--crash` are percentages from 0 to 99, and a seed repeats a run exactly.
With no file, the script is read from standard input. The exit code is 1 for a mistake in the script,
2 for a bad option or a script that can't be read, and 3 if output was lost.

## Scripts

    # The writers come first, and then the paragraphs that they all start with.
    writers Ann Bo
    > The storm came at dusk.
    > "Run," she said.

    Bo goes offline
    Ann moves "Run" before "storm"
    Bo replaces "said" with "whispered"

Both copies end as:

    "Run," she whispered.

    The storm came at dusk.

A writer points at text by quoting a phrase that's in their own copy exactly once, within one
paragraph. Inside quotes, write `\"` and `\\`. Wherever `after` appears below, `before` works too.

| Step | What happens |
|-|-|
| `Ann types "text" after "phrase"` | Types beside the phrase. |
| `Ann erases "phrase"` | Erases it. |
| `Ann replaces "phrase" with "text"` | Types the text, and erases the phrase. |
| `Ann writes "text" after "phrase"` | Adds a paragraph beside the phrase's, or with no phrase, at the last scene's end. |
| `Ann splits after "phrase"` | Breaks the paragraph there. |
| `Ann joins "phrase"` | Joins the phrase's paragraph to the next. |
| `Ann moves "phrase" after "other"` | Moves the phrase's paragraph. To move a sentence, split it off first. |
| `Ann moves "first" through "last" after "other"` | Moves several paragraphs. |
| `Ann writes "text" in scene "Pier"` | Adds a paragraph at that scene's end. Paragraphs can be moved there too. |
| `Ann begins scene "Pier" before "phrase"` | Divides a scene above the phrase's paragraph. There's no `after` form. |
| `Ann begins scene "Pier"` | Adds an empty scene after the last. |
| `Ann moves scene "Pier" after scene "Storm"` | Moves a scene, with all that cowriters put in it or divide from it. |
| `Ann cuts scene "Pier"` | Removes its heading and erases its paragraphs. Its title is then free. |
| `Ann goes offline`, `Ann goes online` | Cuts or restores her connection. |
| `Ann crashes` | Her device loses all but its disk, and restarts soon. |
| `wait 10` | Lets 10 ticks pass. A message takes 1 to 4. |
| `sync` | Waits until everyone who's online has the same edits. |
| `improvise 20` | Random writers make 20 random edits, one each tick. They only edit scenes on a copy that has a heading, and never cut one. |
| `show` | Prints every copy as it is now. |

A scene is a heading and the paragraphs down to the next one. Whatever is above the first heading is
an untitled scene, which stays on top. Among the opening paragraphs, the line `scene "Pier"` is a
heading, so no writer may be named scene. It prints as `-- Pier --`. Titles are matched whole and
exactly, and phrases never match them. A destination beside a phrase is in that phrase's scene.

A cut erases just the text that its writer saw. Whatever cowriters have meanwhile put in the scene is
kept. These leftovers show where the scene stood, as the end of the one above.

These are mistakes, judged on the writer's own copy: an unknown title, a new one that's taken, a join
or a `through` across a heading, dividing directly under one, and moving a scene to where it is.

Time only passes in `wait`, `sync` and `improvise`, so edits with none of those between them are
simultaneous. At the end, everyone goes online and syncs. [NOTES.md](NOTES.md) says how conflicts are
settled.

There's one limit to how well edits merge. If two writers type at the very same spot, and two splits
then cut those words, no order suits everyone. The earlier split decides the order of the words, so
some of them, and the rest of their paragraph, may end up in another paragraph than the later splitter
saw them in. That isn't reported, and the text then moves with the paragraph that it's in. If Bo makes
`aY|Zb` while Cy makes `aY|Z|Xb`, they get `aY|X|Zb`. Cy's move of `Xb` is overruled, since it would
leave the `b` behind, but his move of `Z` takes the `b` too. A one-letter phrase's replacement is at
the same spot as words typed before that letter: they stay above it, but two splits can put a break
between them.

## How it works

Every letter and passage has an id, and edits name those and not positions (src/edits.stet). A copy
is its edits, applied in one agreed order (src/replica.stet). Typing clings to a letter, and a move
only reorders whole passages (src/chapter.stet, src/moves.stet). Scenes are ordered by the same rules,
applied to an outline in which each scene is one passage (src/scenes.stet). A cut only hides its
heading, so that cowriters' edits still find the scene (src/cuts.stet). A node saves an edit before it
sends it, and keeps asking its peers for what it lacks (src/node.stet). src/network.stet simulates the
rest.

A chapter of 10,000 words with five writers and 1,000 edits takes about 6 seconds and 50 MB. Erased
letters and old edits are kept for good, and a device applies them all again after a crash.

## What's proved, and what's only tested

These are proved:

- **Copies agree.** Copies with the same edits have the same chapter: its letters, its paragraph
  breaks, its headings and its list of overruled edits. An edit that arrives twice counts once.
- **No character is duplicated or lost.** Each one that's typed is in the chapter's paragraphs exactly
  once, until an edit erases or cuts it.
- **Words follow their passage.** Typed text lands right beside the letter that it was typed at, or
  above what a cowriter has meanwhile typed to replace just that letter. It stays in that letter's
  passage through any moves, joins and splits, unless a writer who had seen it splits between the
  two, or it was typed before the letter and a split parts that from its replacement
  (src/following.stet).
- **Overlapping moves never both stand.** If two moves of paragraphs name the same letter's passage,
  or pieces of it, and the later one's writer hadn't seen the earlier, one of them is listed as
  overruled. Any move that's said to overlap another has lost to one that stands
  (src/overlapping.stet).
- **Each edit does just its own job** (src/rules.stet, src/move_rules.stet). Before that, it may
  shift the hidden headings of scenes that its writer has seen cut, and nothing else.
  - Typing and erasing move no other letter and change no break.
  - A new paragraph lands in its gap, and so does a heading that divides a scene.
  - A split cuts one passage and keeps the order on each side. It falls in one place: above all
    the words that cowriters have meanwhile typed before its letter, or before those words, or else
    at the letter. Words that its writer hadn't seen go with the letter that they cling to, if
    that's still in their passage, but stay above its replacement.
  - A join hides just its own breaks, or else changes nothing and is reported. A join that's parted
    later is reported too, unless that's by a split whose writer had seen it.
  - A move stands unless it overlaps an unseen move, would land inside itself, or finds its text
    rearranged. It brings its passages and the newcomers between them to its gap, and all the others
    keep their order. It only parts a join if the two sides are no longer neighbors.
- **Moving a scene changes only the order of scenes.** Each holds just what it did, with its joins,
  and the untitled one stays on top. In the outline, moving or adding a scene does just what moving
  or writing a paragraph would (src/scene_rules.stet). Here a cut scene still counts as a scene, and
  holds the leftovers that are under its hidden heading.
- **No heading is doubled, or lost unless it's cut, and no two share a title** (src/titles.stet). A
  heading gets the title that its writer chose unless that's taken. The page has each one that isn't
  cut, joined to no paragraph.
- **A cut takes just its scene, and the text never comes back.** It records the letters between its
  heading and the next on its writer's page. It erases those, hides the heading, and changes nothing
  else. No copy that has the cut shows one of those letters, whatever other edits it has.
- **A move of paragraphs takes all that its writer chose, or is reported.** It records the letters
  that showed in them, and if it stands it carries each one that isn't erased. Either those letters
  are in the order that its writer saw, or the passages that it names for them are.
- **No join removes a break in secret.** If a standing join hides a split's break, the split is
  reported, unless a standing join that had seen it has closed it (src/closing.stet). Just those
  splits are reported whose first standing join hadn't seen them, after the other rulings and in the
  order of edits.
- **The page is the chapter.** It has the letters that aren't erased, in the chapter's order, and its
  paragraphs end at the chapter's breaks. A join that's overruled hides no break.
- **No edit stops the program by naming a letter or a passage that a copy lacks,** whether it's
  scripted, improvised or received.
- **An accepted edit survives every fault of the simulated network.** It stays on its writer's disk,
  no disk loses an edit or has one twice, and a restart always succeeds. A device shows just what the
  edits on its disk make. If one announcement and its reply get through, the device that announced
  has all the other's edits. When a sync ends, the devices that are online have the same edits.

The proofs stop here:

- They cover the calls that return. The program would stop if a passage's or a scene's pieces went
  round in a circle, if a heading weren't in the outline, if a copy couldn't add its own next edit,
  or if an index were out of range. Those are checked as it runs, and that they never happen is only
  tested.
- They take an edit as the ids that it names, and apply it to the chapter that it meets. That those
  ids still stand for the text, the gap and the break that its writer saw is only tested, apart from
  the letters that a move records. Some random checks leave out words that two writers typed at the
  very same spot, and stop once two splits have cut such words. A move can then take more text than
  its writer chose (see the limit above).

These are only tested, by examples and by random sessions:

- That on a writer's own copy, each edit does what it would in a plain editor.
- That the letters of paragraphs which move keep their order too, apart from words typed at one spot.
- That whatever cowriters put among them counts as a newcomer, and that a replacement takes its
  phrase's place.
- That a paragraph which is put in a scene ends up there when a cowriter's move of that scene comes
  first.
- That the page's scenes are in the outline's order, and that a divided scene's pieces are recorded
  there. So it's only tested that a move takes them along, and that overlapping scene moves never
  both stand.
- That on a writer's own copy, a cut leaves every other scene as it was, and that later edits work as
  if the scene weren't there.
- That a cut merges the same before or after the edits of cowriters who hadn't seen it, and which
  scene its leftovers end up in.
- The number that a taken title gets, and that `improvise` makes no mistakes.
- That messages do get through in the end, so that a sync ends and every edit reaches every device.
- Reading scripts, finding phrases, the wording of reports, and printing.

Each run also checks that its final copies agree.
