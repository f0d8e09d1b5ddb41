# Reviews

## 2027-01-08, after `cuts scene` was added

I ran about 540,000 random scripts for three writers through the built program. Each edit was
compared with a plain editor on its writer's copy, and the merged copies were checked for lost
letters, and variously for the order of text, its scene, its breaks and needless reports. I also tried
1,500 improvised sessions with cuts on a very bad network, the 24 given cases, odd text and titles, bad
files, all faults at 99%, 40 writers and 100,000 words. There was no panic, no lost or doubled letter,
no disagreement between final copies, and no wrong edit on a writer's own copy. The slowest run was
44 seconds, for 3,000 edits on 10,000 words.

I found three bugs. The scripts run with the default options, and none of them reports anything.

### Bug 1: a paragraph written after a leftover lands above it, in another scene

    writers Ann Bo Cy
    scene "Storm"
    > The storm came.
    scene "Pier"
    > They had parted.
    > He waved.
    Ann goes offline
    Ann begins scene "Farewell" before "He waved"
    Bo cuts scene "Pier"
    Cy writes "Will you write?" after "He waved"
    sync
    Cy writes "I will, she said." after "Will you write?"

**Right:** the answer directly follows the question, under one heading. Cy wrote both, and nobody
moved anything. By NOTES.md, putting a paragraph beside leftovers makes them one scene's for everyone.
Its rule for a gap whose upper side "is in another scene" describes what happens, but no owner would
want a heading to reverse two paragraphs. Without the cut, both are under Farewell, in order.

**Got,** with the writers in this order or with Ann last:

    -- Storm --
      The storm came.
      I will, she said.
    -- Farewell --
      Will you write?

### Bug 2: a paragraph written before a leftover lands after it, or in another scene

    writers Ann Bo Cy
    scene "Storm"
    > The storm came.
    scene "Pier"
    > They had parted.
    Ann goes offline
    Bo writes "Second, he waved." before "They had"
    sync
    Bo goes offline
    Ann cuts scene "Pier"
    Ann goes online
    sync
    Ann writes "Thunder." before "Second"
    Bo types " twice" after "waved"
    Bo writes "First, he came." before "Second"

**Right:** `First` is above `Second`. Bo wrote both and put it there, and nobody moved anything.

**Got:**

    -- Storm --
      The storm came.
      Thunder.
      Second, he waved twice.
      First, he came.

With a scene move, the two end up at opposite ends of the chapter:

    writers Ann Bo
    scene "Storm"
    > The storm came.
    scene "Pier"
    > They had parted.
    scene "Dawn"
    > Morning came.
    Bo goes offline
    Ann cuts scene "Pier"
    Ann moves scene "Storm" after scene "Dawn"
    Bo writes "Second, he waved." before "They had"
    Bo writes "First, he came." before "Second"

**Right:** the two stay together, in order. By NOTES.md, the leftovers become Storm's for everyone once
Ann moves it. With `writers Bo Ann`, both do end Storm.

**Got:** `First, he came.` is alone at the top of the chapter, above Dawn, and `Second, he waved.`
ends Storm, at the bottom.

### Bug 3: a cowriter can get half of a replacement, which garbles the word

    writers Ann Bo
    > "Run," she said.
    Ann replaces "said" with "whispered"
    wait 4
    show

**Right:** Bo's copy has `said` or `whispered`. By rule 6 a replacement takes its phrase's place, and
nobody wrote anything else.

**Got:** Bo's copy shows `"Run," she saiwhisperedd.` It does so for 34 of the seeds from 1 to 100, and
can with no faults too (`wait 2`, with `--seed 2 --drop 0 --repeat 0 --crash 0`). The copies agree
once they sync, but if Ann goes offline here, Bo's stays garbled until she's back. If he mends it by
`Bo erases "whispered"`, every copy ends as `"Run," she .`

### For the owner to decide

README.md or NOTES.md gives each of these, and each could hurt a writer. I saw them all happen, and
none is reported.

- **A cut erases text that a cowriter has meanwhile saved from the scene.** Bo moves a paragraph from
  Pier into Storm while Ann cuts Pier, and it's gone from Storm. If he divides it off as a new scene,
  he's left with an empty heading. The ticket says "a cut removes that scene and changes no other" only
  of the cutter's own copy. Should the paragraph stay, or Bo be told? This is the one that loses text.
- **Scraps of a cut scene become the end of the scene above.** Ann cuts `They had parted in June.`
  while Bo types `never ` in it and replaces `June` with `May`. Storm then ends with a paragraph
  `never May`. Should such leftovers be reported?
- **Moving one scene can change what another shows,** against rule 10. Ann cuts Pier, while Bo writes
  in it and moves Storm, the scene above, to the end. His paragraph is left at the top of the chapter,
  under no heading.
- **A new heading can take over another scene's paragraphs.** Ann begins Pier before `Two`, in Storm's
  `One|Two|Three`, while Bo moves `One` through `Two` between Dawn's `Morning` and `Noon`. Pier then
  holds `Two|Noon`, and `Three` is still in Storm.
- **A move can take text that its writer didn't choose,** after two splits of words typed at one spot.
  In README.md's example, Cy moves `Z` and the `b` goes too.
