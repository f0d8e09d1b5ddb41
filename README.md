# Moving scenes while others write

This program shows how several writers can edit one chapter at once, each on their own device. One of
them can move scenes, or move, split and join paragraphs, while another writes in them offline, and
the new words follow their passage.

You give the `scenes` command a script of such edits. It plays them on a simulated network that drops
and repeats messages and crashes devices. Then it prints each writer's copy, and the moves, joins and
splits that were overruled.

## An example

In examples/train.txt, Ann and Bo both move one paragraph, and Bo rewords it while he's offline:

    # The writers come first, and then the paragraphs that they all start with.
    writers Ann Bo
    > The storm came at dusk.
    > "Run," she said.
    > The lamp went out.

    Bo goes offline
    Ann moves "Run" before "storm"
    Bo replaces "said" with "whispered"
    Bo moves "Run" after "lamp"

Build the command, and play that script:

    stet build -o tmp/scenes
    tmp/scenes examples/train.txt

Ann's move stands, Bo's word follows it, and both are told that his move was overruled:

    == Ann's copy ==
      "Run," she whispered.

      The storm came at dusk.

      The lamp went out.

    Overruled: Bo's move of ["Run," she whispered.] (line 10), because it overlaps Ann's move of ["Run," she said.] (line 8).

    == Bo's copy ==
      "Run," she whispered.

      The storm came at dusk.

      The lamp went out.

    Overruled: Bo's move of ["Run," she whispered.] (line 10), because it overlaps Ann's move of ["Run," she said.] (line 8).

    The copies agree. Overruled edits: 1.
    Messages: 5 sent, 0 dropped, 2 repeated. Crashes: 0. Ticks: 13.

There are more scripts in examples/. With no file, the command reads its script from standard input.
The options `--drop`, `--repeat` and `--crash` set how often each fault happens, as a percentage from
0 to 99, and the same `--seed` repeats a run exactly:

    tmp/scenes examples/free-for-all.txt --seed 4 --drop 60 --repeat 30 --crash 20

The exit code is 1 for a mistake in the script, 2 for a bad option or a script that can't be read, and
3 if output was lost.

## Writing a script

A script names its writers, gives the paragraphs that they start with, and then has a step on each
line. A writer points at text by quoting a phrase that's in their own copy exactly once, within one
paragraph. It only matches whole characters, as a reader sees them, so `cafe` isn't in `café`, however
the accent is written. Inside quotes, write `\"` and `\\`. Wherever `after` appears below, `before`
works too.

| Step | What happens |
|-|-|
| `Ann types "text" after "phrase"` | Types beside the phrase. |
| `Ann erases "phrase"` | Erases it. |
| `Ann replaces "phrase" with "text"` | Types the text and erases the phrase, in one edit. |
| `Ann writes "text" after "phrase"` | Adds a paragraph beside the phrase's, or with no phrase, at the last scene's end. |
| `Ann splits after "phrase"` | Breaks the paragraph there. |
| `Ann joins "phrase"` | Joins the phrase's paragraph to the next. |
| `Ann moves "phrase" after "other"` | Moves the phrase's paragraph. To move a sentence, split it off first. |
| `Ann moves "first" through "last" after "other"` | Moves several paragraphs. |
| `Ann writes "text" in scene "Pier"` | Adds a paragraph at that scene's end. Paragraphs can be moved there too. |
| `Ann begins scene "Pier" before "phrase"` | Divides a scene above the phrase's paragraph. There's no `after` form. |
| `Ann begins scene "Pier"` | Adds an empty scene after the last. |
| `Ann moves scene "Pier" after scene "Storm"` | Moves a scene, with all that cowriters put in it or divide from it. |
| `Ann cuts scene "Pier"` | Removes its heading and erases its paragraphs. Its title is then free. |
| `Ann goes offline`, `Ann goes online` | Drops or restores her connection. |
| `Ann crashes` | Her device loses all but its disk, and restarts soon. |
| `wait 10` | Lets 10 ticks pass. A message takes 1 to 4. |
| `sync` | Waits until everyone who's online has the same edits. |
| `improvise 20` | Random writers make 20 random edits, one each tick. They only edit scenes on a copy that has a heading, and never cut one. |
| `show` | Prints every copy as it is now. |

Time only passes in `wait`, `sync` and `improvise`, so edits with none of those between them are
simultaneous. At the end, everyone goes online and syncs. [NOTES.md](NOTES.md) says how conflicts are
settled.

A scene is a heading and the paragraphs down to the next one. Whatever is above the first heading is
an untitled scene, which stays on top. Among the opening paragraphs, the line `scene "Pier"` is a
heading, so no writer may be named scene. It prints as `-- Pier --`. Titles are matched whole and
exactly, and phrases never match them. A destination beside a phrase is in that phrase's scene.

A cut erases just the text that its writer saw. Whatever cowriters have meanwhile put in the scene is
kept. These *leftovers* show where the scene stood, as the end of the one above.

Each step is judged on its writer's own copy, and a mistake stops the script. It's a mistake to name
an unknown title, to begin a scene whose title is taken, or to begin one directly under a heading. So
is a join or a `through` across a heading, a split at a paragraph's edge, a join of the last paragraph,
and a move of text or a scene to where it already is. Two opening headings can't share a title, and a
script can't have any control character but a tab.

## Limits that may surprise you

Here `|` is a paragraph break, and the edits are simultaneous. Nothing is reported unless it says so.

- **Words typed at one spot can change paragraphs** if two writers then split them, since no order
  suits everyone and the earlier split decides. If Bo makes `aY|Zb` while Cy makes `aY|Z|Xb`, they get
  `aY|X|Zb`. Cy's move of `Z` then takes the `b` too, and his move of `Xb` is reported as overruled.
- **Erasing a word and typing another isn't a replacement.** If you change a sentence's first word
  that way and split there, a cowriter's words before the old one stay above the split.
- **Two replacements of one phrase are both kept.** If you both mend `teh`, you get `thethe`.
- **Two splits on either side of a space** leave that space as a paragraph of its own.
- **A break that you both kept can vanish.** If you both erase `Two` from `One|Two|Three`, and each
  join it to a different neighbor, you get `OneThree`.
- **An erased paragraph can still overrule a join** that reaches across it, if a cowriter moves the
  paragraph above. That's reported, though the two sides look like neighbors.
- **A cut erases text that a cowriter has saved from the scene,** by moving it out or dividing it off.
- **Scraps of a cut scene end the scene above,** even if they're only a word that a cowriter typed. If
  that cowriter also moves the scene above, they stay behind, under another heading or none.
- **A new heading can take over another scene's paragraphs.** If you put it among paragraphs that a
  cowriter moves, it goes with them. The rest of your scene stays under its old heading.

## What's proved, and what's only tested

A *passage* is a paragraph, or one of the parts that were joined to make it. These are proved, for any
edits and any faults of the simulated network:

- **Copies agree.** Copies with the same edits have the same text, paragraph breaks, headings and
  overruled edits.
- **No character is duplicated or lost.** Each one shows exactly once until somebody erases, replaces
  or cuts it. A cut erases the text that you saw in the scene, and that never comes back.
- **No copy has half of a replacement.**
- **Your words stay in the passage of the letter that you typed them at,** through any moves, joins
  and splits. There are two exceptions: a writer who has seen them can split them off, and words typed
  before a replaced letter can stay with its replacement.
- **Two simultaneous paragraph moves that name one passage never both stand.** One is reported.
- **A move of paragraphs takes all the text that you chose, or is reported,** apart from any that has
  been erased.
- **No join removes your break in secret.** If a join closes it, your split is reported, unless a
  writer who had seen the split closed it too.
- **Moving a scene doesn't change what any scene holds,** as long as none has been cut.
- **No heading is doubled, or lost unless it's cut, and no two share a title.**
- **An edit that your device has accepted is never lost, and counts once.** When a sync ends, the
  devices that are online have the same edits.

It's also proved that each edit changes only what its rule for merging allows, and that the page shows
just what the edits made. But the proofs don't say that an edit lands where its writer meant. That's
only tested, by examples and by random sessions, and so are these:

- On your own copy, an edit does what it would in a plain editor, and a cut changes no other scene.
- A replacement takes its phrase's place, and words typed beside the phrase follow it when it's split
  off and moved.
- A split falls at the right place among erased letters, and meets a join across them.
- Moved text keeps its order, and takes along what cowriters have put among its paragraphs.
- A new paragraph ends up on the side that you chose, and in the scene that you chose.
- Scenes end up in the right order. A scene move takes the scenes divided from it, and overlapping
  scene moves never both stand.
- A cut's leftovers end up in the right scene, and a title that's taken gets the right number.
- Messages get through in the end, so every sync finishes.
- Scripts are read, phrases are found and reports are worded correctly, and `improvise` makes no
  mistakes.
- The program never stops on one of its own internal checks. One of those, on every run, is that the
  final copies agree.

Some random tests leave out words that were typed at one spot and then split twice, which is the first
limit above.

## How it works

Every letter and passage has an id, and edits name those and not positions. A copy is its edits,
applied in one agreed order. A node saves an edit before it sends it, and keeps asking its peers for
what it lacks. Erased letters and old edits are kept for good, and a device applies them all again
after a crash. A chapter of 10,000 words with five writers and 1,000 edits takes about 6 seconds and
50 MB.

| In src/ | What's there |
|-|-|
| main, script, session | They read a script, play it and print the copies. |
| intents, view, improvise | They turn what a writer does on their page into an edit. |
| edits, replica, node, network | They hold the edits, and carry them between devices. |
| chapter, and chapter/ | They apply edits. Each kind has its code, rules and tests, as in splits.stet, split_rules.stet and splits.tests. |
| following, overlapping, closing, titles, soundness, delivery, causality | They prove what holds for a whole history of edits. |
| testing/ | It has the helpers that tests share. |

To check a change, run `stet prove --thorough` and then `stet test --thorough --scripts`.
