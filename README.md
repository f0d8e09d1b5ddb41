# Moving scenes while others write

Several writers edit one chapter, each on their own device. One can move scenes, or move, split and
join paragraphs, while another writes in them offline, and the words follow their passage. `scenes`
plays a script of such edits on a simulated network that drops and repeats messages and crashes
devices. Then it prints each writer's copy, and the moves, joins and splits that were overruled.

## Running it

    stet build -o tmp/scenes
    tmp/scenes examples/lighthouse.txt
    tmp/scenes examples/scenes.txt
    tmp/scenes examples/free-for-all.txt --seed 4 --drop 60 --repeat 30 --crash 20

`--drop`, `--repeat` and `--crash` are percentages from 0 to 99, and a seed repeats a run exactly.
With no file, the script is read from standard input. The exit code is 1 for a mistake in the script,
2 for a bad option or a script that can't be read, and 3 if output was lost.

## Scripts

    # The writers come first, and then the paragraphs that they all start with.
    writers Ann Bo
    > The storm came at dusk.
    > "Run," she said.

    Bo goes offline
    Ann moves "Run" before "storm"
    Bo replaces "said" with "whispered"

Both copies end as:

    "Run," she whispered.

    The storm came at dusk.

A writer points at text by quoting a phrase that's in their own copy exactly once, within one
paragraph. It only matches whole characters, as a reader sees them, so `cafe` isn't in `café`, however
the accent is written. Inside quotes, write `\"` and `\\`. Wherever `after` appears below, `before`
works too.

| Step | What happens |
|-|-|
| `Ann types "text" after "phrase"` | Types beside the phrase. |
| `Ann erases "phrase"` | Erases it. |
| `Ann replaces "phrase" with "text"` | Types the text and erases the phrase, in one edit. |
| `Ann writes "text" after "phrase"` | Adds a paragraph beside the phrase's, or with no phrase, at the last scene's end. |
| `Ann splits after "phrase"` | Breaks the paragraph there. |
| `Ann joins "phrase"` | Joins the phrase's paragraph to the next. |
| `Ann moves "phrase" after "other"` | Moves the phrase's paragraph. To move a sentence, split it off first. |
| `Ann moves "first" through "last" after "other"` | Moves several paragraphs. |
| `Ann writes "text" in scene "Pier"` | Adds a paragraph at that scene's end. Paragraphs can be moved there too. |
| `Ann begins scene "Pier" before "phrase"` | Divides a scene above the phrase's paragraph. There's no `after` form. |
| `Ann begins scene "Pier"` | Adds an empty scene after the last. |
| `Ann moves scene "Pier" after scene "Storm"` | Moves a scene, with all that cowriters put in it or divide from it. |
| `Ann cuts scene "Pier"` | Removes its heading and erases its paragraphs. Its title is then free. |
| `Ann goes offline`, `Ann goes online` | Drops or restores her connection. |
| `Ann crashes` | Her device loses all but its disk, and restarts soon. |
| `wait 10` | Lets 10 ticks pass. A message takes 1 to 4. |
| `sync` | Waits until everyone who's online has the same edits. |
| `improvise 20` | Random writers make 20 random edits, one each tick. They only edit scenes on a copy that has a heading, and never cut one. |
| `show` | Prints every copy as it is now. |

A scene is a heading and the paragraphs down to the next one. Whatever is above the first heading is
an untitled scene, which stays on top. Among the opening paragraphs, the line `scene "Pier"` is a
heading, so no writer may be named scene. It prints as `-- Pier --`. Titles are matched whole and
exactly, and phrases never match them. A destination beside a phrase is in that phrase's scene.

A cut erases just the text that its writer saw. Whatever cowriters have meanwhile put in the scene is
kept. These leftovers show where the scene stood, as the end of the one above.

These are mistakes, judged on the writer's own copy: an unknown title, a new one that's taken, a join
or a `through` across a heading, dividing directly under one, a split at a paragraph's edge, a join of
the last paragraph, and moving text or a scene to where it is. So are two opening headings with one
title, and any control character but a tab.

Time only passes in `wait`, `sync` and `improvise`, so edits with none of those between them are
simultaneous. At the end, everyone goes online and syncs. [NOTES.md](NOTES.md) says how conflicts are
settled.

## Limits that may surprise you

Here `|` is a paragraph break, and the edits are simultaneous. Nothing is reported unless it says so.

- **Words typed at one spot can change paragraphs** if two writers then split them, since no order
  suits everyone and the earlier split decides. If Bo makes `aY|Zb` while Cy makes `aY|Z|Xb`, they get
  `aY|X|Zb`. Cy's move of `Z` then takes the `b` too, and his move of `Xb` is reported as overruled.
- **Erasing a word and typing another isn't a replacement.** If you change a sentence's first word
  that way and split there, a cowriter's words before the old one stay above the split.
- **Two replacements of one phrase are both kept.** If you both mend `teh`, you get `thethe`.
- **Two splits on either side of a space** leave that space as a paragraph of its own.
- **A break that you both kept can vanish.** If you both erase `Two` from `One|Two|Three`, and each
  join it to a different neighbor, you get `OneThree`.
- **An erased paragraph can still overrule a join** that reaches across it, if a cowriter moves the
  paragraph above. That's reported, though the two sides look like neighbors.
- **A cut erases text that a cowriter has saved from the scene,** by moving it out or dividing it off.
- **Scraps of a cut scene end the scene above,** even if they're only a word that a cowriter typed. If
  that cowriter also moves the scene above, they stay behind, under another heading or none.
- **A new heading can take over another scene's paragraphs.** If you put it among paragraphs that a
  cowriter moves, it goes with them. The rest of your scene stays under its old heading.

## How it works

Every letter and passage has an id, and edits name those and not positions (src/edits.stet). A copy
is its edits, applied in one agreed order (src/replica.stet). Typing clings to a letter, and a move
only reorders whole passages (src/chapter.stet, src/chapter/moves.stet). A split also says where it falls
among the erased letters (src/chapter/splits.stet). Scenes are ordered by the same rules,
applied to an outline in which each scene is one passage (src/chapter/scenes.stet). A cut only hides its
heading, so that cowriters' edits still find the scene (src/chapter/cuts.stet). A node saves an edit before it
sends it, and keeps asking its peers for what it lacks (src/node.stet). src/network.stet simulates the
rest.

A chapter of 10,000 words with five writers and 1,000 edits takes about 6 seconds and 50 MB. Erased
letters and old edits are kept for good, and a device applies them all again after a crash.

## What's proved, and what's only tested

A *passage* is a paragraph, or one of the parts that were joined to make it. A *gap* is the place
between two paragraphs, or the top or the end of a scene. A writer has *seen* the edits that were on
their copy when they made their own.

These are proved:

- **Copies agree.** Copies with the same edits have the same letters, paragraph breaks, headings and
  list of overruled edits. An edit that arrives twice counts once.
- **No character is duplicated or lost.** Each one that's typed is in the chapter exactly once, until
  an edit erases, replaces or cuts it.
- **No copy has half of a replacement.** It's one edit, with all of the phrase and all of the new
  text. A copy that lacks it shows none of that text. One that has it shows none of the phrase, and
  all of the text that no other edit has removed.
- **Words follow their passage** (src/following.stet). Typed words land right beside the letter that
  they were typed at, or above a cowriter's replacement of just that letter. They stay in that
  letter's passage through any moves, joins and splits, with two exceptions. A writer who has seen
  the words can split them off. And words typed before a letter can stay with its replacement, if a
  split parts that from the letter.
- **Overlapping moves of paragraphs never both stand** (src/overlapping.stet). If two moves name the
  same passage, or pieces of it, and neither writer had seen the other's, one is reported. A move
  that's said to overlap another has lost to one that stands.
- **Each edit does just its own job** (src/chapter/rules.stet, src/chapter/move_rules.stet).
  - Typing, replacing and erasing move no other letter and change no break.
  - A new paragraph, or a heading that divides a scene, lands where the rules for gaps in NOTES.md
    put it. If no move that its writer hadn't seen has stood by its turn, a paragraph lands right
    below the passage that it was written after, or somewhere above the one that it was written before.
  - A split cuts one passage in two, and keeps the order on each side. It falls at its letter, or
    above the words that cowriters have meanwhile typed at that spot, and takes down the replaced
    letters that it names. Words that its writer hadn't seen go with the letter that they were typed
    at, if that's still in their passage, but they stay above its replacement.
  - A join hides just its own breaks and those of unseen splits at the same place, or else changes
    nothing and is reported. It's also reported if a later move, paragraph, heading or split parts
    it, unless the split's writer had seen it.
  - A move stands unless it overlaps an unseen move, would land inside itself, or finds its text
    rearranged. It brings its passages to its gap, along with any new ones between them, and all the
    others keep their order. It only parts a join if the two sides are no longer neighbors.
- **A move of paragraphs takes all that its writer chose, or is reported.** If it stands, it carries
  each letter that its writer saw in them and that isn't erased. Those letters keep their order, or
  at least their passages do.
- **Moving a scene changes only the order of scenes, as long as none has been cut.** Each holds just
  what it did, with its joins, and the untitled one stays on top (src/chapter/scene_rules.stet). In the
  outline, moving or adding a scene does just what moving or writing a paragraph would.
- **No heading is doubled, or lost unless it's cut, and no two share a title** (src/titles.stet). A
  heading gets the title that its writer chose unless that's taken. The page has each one that isn't
  cut, joined to no paragraph.
- **A cut erases just the text that its writer saw in the scene, and that never comes back.** It
  erases that text even if a cowriter has meanwhile moved it to another scene. It also hides the
  heading, and changes nothing else. No copy that has the cut shows any of that text, whatever other
  edits it has.
- **No join removes a break in secret** (src/closing.stet). A split is reported just when the first
  standing join to close its break hadn't seen it. Splits are listed last, in the order of edits.
- **The page is the chapter.** It has the letters that aren't erased, in the chapter's order, and its
  paragraphs end at the chapter's breaks. A join that's overruled hides no break.
- **Every edit finds the letters and passages that it names** when a copy applies it, whether it's
  scripted, improvised or received.
- **An accepted edit survives every fault of the simulated network.** It stays on its writer's disk,
  no disk loses an edit or has one twice, and a restart always succeeds. A device shows just what the
  edits on its disk make. If it tells a peer which edits it has, and that and the reply get through,
  it then has all the peer's edits. When a sync ends, the devices that are online have the same edits.

The proofs stop here:

- **They don't say that an edit lands where its writer meant.** They take an edit as the ids that it
  names. That those still stand for the text, the gap and the break that its writer saw is only
  tested, apart from the letters that a move, a replacement or a cut records. Some random checks stop
  once two splits have cut words that were typed at one spot (see the limit above).
- **They don't say which scene a cut's leftovers are in.** A cut scene keeps a hidden heading, and any
  edit by a writer who has seen the cut may shift that first. If the edit writes or moves paragraphs
  in a scene with leftovers, and a scene has meanwhile been moved, it may shift the leftovers too. It's
  proved that this step only reorders passages, and in other cases only those headings. Where they go,
  and that this parts no join, are only tested.
- **They don't say where a split falls among erased letters.** They take the letters that a split
  names, and the chapter's lists of earlier replacements, splits and scene moves, as given.
- **They don't say that the program never stops early.** It would if a passage's or a scene's pieces
  went round in a circle, if a heading weren't in the outline, if a copy couldn't add its own next
  edit, if a report, a split or a join couldn't find the text that it needs, or if an index were out
  of range. Those are checked as it runs, and that they never happen is only tested.

These are only tested, by examples and by random sessions:

- That on a writer's own copy, each edit does what it would in a plain editor.
- That the letters of paragraphs which move keep their order too, apart from words typed at one spot.
- That a move takes along whatever cowriters put among its paragraphs, and that a replacement takes
  its phrase's place.
- That a split at a replacement's start merges as a split before its phrase does, so that words typed
  beside the phrase follow it when it's moved.
- That a join names all that lies between its two letters, and that it meets a split across erased
  letters.
- That a paragraph which is written before or after another is still on that side of it once copies
  merge, if nobody has moved anything.
- That a paragraph which is put in a scene ends up there when a cowriter's move of that scene comes
  first.
- That the page's scenes are in the outline's order, and that a divided scene's pieces are recorded
  there. So it's only tested that a move takes them along, and that overlapping scene moves never
  both stand.
- That on a writer's own copy, a cut leaves every other scene as it was, and that later edits work as
  if the scene weren't there.
- That a paragraph which is put among leftovers goes with its scene, and that a scene which is added
  where one was cut is below what's left of that.
- That a cut merges the same before or after the edits of cowriters who hadn't seen it.
- The number that a taken title gets, and that `improvise` makes no mistakes.
- That messages do get through in the end, so that a sync ends and every edit reaches every device.
- Reading scripts, finding phrases as whole characters, the wording of reports, and printing.

Each run also checks that its final copies agree.
