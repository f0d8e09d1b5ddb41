# Reviews

Bugs 1 to 6 below have since been fixed, and each has a test. The cases for the owner still stand.

## 2027-01-08, after `cuts scene` was added

I ran about 540,000 random scripts for three writers through the built program. Each edit was
compared with a plain editor on its writer's copy, and the merged copies were checked for lost
letters, and variously for the order of text, its scene, its breaks and needless reports. I also tried
1,500 improvised sessions with cuts on a very bad network, the 24 given cases, odd text and titles, bad
files, all faults at 99%, 40 writers and 100,000 words. There was no panic, no lost or doubled letter,
no disagreement between final copies, and no wrong edit on a writer's own copy. The slowest run was
44 seconds, for 3,000 edits on 10,000 words.

I found three bugs. The scripts run with the default options, and none of them reports anything.

### Bug 1: a paragraph written after a leftover lands above it, in another scene

    writers Ann Bo Cy
    scene "Storm"
    > The storm came.
    scene "Pier"
    > They had parted.
    > He waved.
    Ann goes offline
    Ann begins scene "Farewell" before "He waved"
    Bo cuts scene "Pier"
    Cy writes "Will you write?" after "He waved"
    sync
    Cy writes "I will, she said." after "Will you write?"

**Right:** the answer directly follows the question, under one heading. Cy wrote both, and nobody
moved anything. By NOTES.md, putting a paragraph beside leftovers makes them one scene's for everyone.
Its rule for a gap whose upper side "is in another scene" describes what happens, but no owner would
want a heading to reverse two paragraphs. Without the cut, both are under Farewell, in order.

**Got,** with the writers in this order or with Ann last:

    -- Storm --
      The storm came.
      I will, she said.
    -- Farewell --
      Will you write?

### Bug 2: a paragraph written before a leftover lands after it, or in another scene

    writers Ann Bo Cy
    scene "Storm"
    > The storm came.
    scene "Pier"
    > They had parted.
    Ann goes offline
    Bo writes "Second, he waved." before "They had"
    sync
    Bo goes offline
    Ann cuts scene "Pier"
    Ann goes online
    sync
    Ann writes "Thunder." before "Second"
    Bo types " twice" after "waved"
    Bo writes "First, he came." before "Second"

**Right:** `First` is above `Second`. Bo wrote both and put it there, and nobody moved anything.

**Got:**

    -- Storm --
      The storm came.
      Thunder.
      Second, he waved twice.
      First, he came.

With a scene move, the two end up at opposite ends of the chapter:

    writers Ann Bo
    scene "Storm"
    > The storm came.
    scene "Pier"
    > They had parted.
    scene "Dawn"
    > Morning came.
    Bo goes offline
    Ann cuts scene "Pier"
    Ann moves scene "Storm" after scene "Dawn"
    Bo writes "Second, he waved." before "They had"
    Bo writes "First, he came." before "Second"

**Right:** the two stay together, in order. By NOTES.md, the leftovers become Storm's for everyone once
Ann moves it. With `writers Bo Ann`, both do end Storm.

**Got:** `First, he came.` is alone at the top of the chapter, above Dawn, and `Second, he waved.`
ends Storm, at the bottom.

### Bug 3: a cowriter can get half of a replacement, which garbles the word

    writers Ann Bo
    > "Run," she said.
    Ann replaces "said" with "whispered"
    wait 4
    show

**Right:** Bo's copy has `said` or `whispered`. By rule 6 a replacement takes its phrase's place, and
nobody wrote anything else.

**Got:** Bo's copy shows `"Run," she saiwhisperedd.` It does so for 34 of the seeds from 1 to 100, and
can with no faults too (`wait 2`, with `--seed 2 --drop 0 --repeat 0 --crash 0`). The copies agree
once they sync, but if Ann goes offline here, Bo's stays garbled until she's back. If he mends it by
`Bo erases "whispered"`, every copy ends as `"Run," she .`

### For the owner to decide

README.md or NOTES.md gives each of these, and each could hurt a writer. I saw them all happen, and
none is reported.

- **A cut erases text that a cowriter has meanwhile saved from the scene.** Bo moves a paragraph from
  Pier into Storm while Ann cuts Pier, and it's gone from Storm. If he divides it off as a new scene,
  he's left with an empty heading. The ticket says "a cut removes that scene and changes no other" only
  of the cutter's own copy. Should the paragraph stay, or Bo be told? This is the one that loses text.
- **Scraps of a cut scene become the end of the scene above.** Ann cuts `They had parted in June.`
  while Bo types `never ` in it and replaces `June` with `May`. Storm then ends with a paragraph
  `never May`. Should such leftovers be reported?
- **Moving one scene can change what another shows,** against rule 10. Ann cuts Pier, while Bo writes
  in it and moves Storm, the scene above, to the end. His paragraph is left at the top of the chapter,
  under no heading.
- **A new heading can take over another scene's paragraphs.** Ann begins Pier before `Two`, in Storm's
  `One|Two|Three`, while Bo moves `One` through `Two` between Dawn's `Morning` and `Noon`. Pier then
  holds `Two|Noon`, and `Three` is still in Storm.
- **A move can take text that its writer didn't choose,** after two splits of words typed at one spot.
  In README.md's example, Cy moves `Z` and the `b` goes too.

## 2027-01-08, a second review of the same code

I looked at whether a chapter's past, which no writer can see, changes how edits merge. About 185,000
random sets of simultaneous edits were each run on a chapter with a synced history, and on a fresh one
with the same page. Earlier erasures and replacements changed some results. Earlier typing, moves,
splits, joins and scene edits changed none, apart from one reported join after a cut. Another 64,000
scripts checked breaks that the writers agreed on, the scene of each letter, and the order when only
one writer moves. By hand, I tried one writer's edits in another order, and two writers making nearly
the same edit. There was no panic.

I also timed cuts in 100,000 words, 20,000 paragraphs, one paragraph of 10,000 words, a move of 2,000
paragraphs, 200 writers and `wait 1000000`. The slowest run was 25 seconds, for `improvise 5000`.

I found three more bugs, numbered on from those above, which are still open. The scripts run with the
default options, and each goes wrong with the writers in either order.

### Bug 4: words typed at a sentence's start stay behind when it's reworded, split off and moved

    writers Ann Bo
    > Tom waited. She opened the door.
    > Rain fell.
    Bo goes offline
    Ann replaces "She" with "Mary"
    Ann splits before "Mary"
    Ann moves "Mary" after "Rain"
    Bo types "At last, " before "She opened"

**Right:** the chapter ends with `At last, Mary opened the door.` SPEC.md promises that such edits
aren't stranded, as does rule 1, and by rule 6 `Mary` takes the place of `She`. The program gives that
answer if Ann splits before she replaces, or if the old word is the single letter `I`.

**Got,** with no report:

      Tom waited. At last,
      Rain fell.
      Mary opened the door.

### Bug 5: a join is lost without a report, if the lower paragraph's first word was ever erased

    writers Ann Bo
    > Tom waited.
    > Then Mary opened the door.
    Ann erases "Then "
    sync
    Ann joins "Tom"
    Ann splits before "Mary"
    Bo replaces "door" with "gate"
    Bo joins "Tom"

**Right:** one paragraph, with Ann's split reported, since Bo's join is the latest edit. NOTES.md says
"If one writer splits just where another joins, the later edit wins. A join that loses is reported."
The program gives that answer if `Then ` was never there.

**Got:** two paragraphs, and `Overruled edits: 0.` It's the same if the first word was replaced.

### Bug 6: two moves that share no text are said to overlap, and one is overruled

    writers Ann Bo
    > Tom waited. She opened the door.
    > Rain fell.
    Ann replaces "She" with "Mary"
    Ann splits before "Mary"
    Ann moves "Tom" after "Rain"
    Bo splits before "She"
    Bo moves "She" after "Rain"

**Right:** both sentences end up below `Rain fell.`, and nothing is reported. The writers split between
the same two sentences, and moved one each. The program gives that answer if Ann splits before she
replaces.

**Got:** `Tom waited.` is still on top, with this report:

    Overruled: Ann's move of [Tom waited. ] (line 6), because it overlaps Bo's move of [She opened the door.] (line 8).

It also happens when both writers have long had the replacement. If Ann then joins those two
paragraphs and splits them again, her move of the upper one overlaps Bo's move of the lower.

### For the owner to decide

Each of these follows from README.md or NOTES.md, and I saw them all happen. Only the last is reported.

- **Two writers who mend the same typo make a new one.** Both replace `teh` with `the`, and get
  `thethe`. The same split or join is made once. Should the same replacement be, or else be reported?
- **A break that both writers kept can vanish.** In `Tom waited.|He coughed.|Rain fell.`, Ann joins the
  first two and Bo joins the last two, and each erases `He coughed.` Both then see the same two
  paragraphs, which merge as one: `Tom waited.Rain fell.`
- **Two splits between the same sentences leave a blank paragraph.** Ann splits after `waited.` and Bo
  before `She`, and the space between them becomes a paragraph of its own.
- **A paragraph that everyone has seen erased can still overrule a join.** `Two` is erased from
  `One|Two|Three`, and all sync. Ann moves `One` to the end, while Bo writes a paragraph before `Three`
  and joins the two. His join is overruled, though they're neighbors and nobody moved either.
