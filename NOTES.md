# Notes

## Rules that must always hold
1. Words that I type inside a passage follow it when a cowriter moves it, even if it's also split or
   joined meanwhile, or the phrase that I typed beside is replaced and its sentence split off.
2. No character is ever duplicated or lost, however our moves overlap. One only disappears if
   somebody erases or replaces it, or cuts its scene. Cut text never comes back, whatever messages
   are repeated and whoever crashes.
3. Copies with the same edits have exactly the same text, paragraph breaks and headings.
4. When two of us move overlapping passages at once, one move stands, and every copy reports the
   other as overruled.
5. An edit that my device has accepted survives lost messages, repeated messages and crashes. It
   reaches everyone once we're connected, and counts only once.
6. My replacement takes its phrase's place, between whatever cowriters type before and after that
   phrase. No copy ever shows half of it, whatever messages are lost and whoever crashes.
7. A move of paragraphs that stands takes all the text that I chose, with its paragraphs in the order
   that I saw. Otherwise every copy reports it.
8. If a join made without seeing my split is what removes my break, every copy tells me.
9. A paragraph that I write or move into a scene, even at its very top or end, goes with that scene
   when a cowriter moves the scene, whichever edit is earlier.
10. Moving a scene changes only the order of scenes, and never what any of them holds.
11. No heading is doubled, joined to a paragraph, or lost unless somebody cuts it, and no two share a
    title.
12. On my own copy, a cut removes that scene and changes no other.
13. A paragraph that I write before or after another lands on that side of it, unless somebody moves
    something meanwhile.

## Other rules that a user would notice

### Edits and devices
- Edits are ordered by a Lamport clock, and then by the order of the `writers` line. So a move that
  was made offline, after few other edits, can overrule one that was made online after many.
- An edit is accepted once it's on its writer's disk. A crashed device restarts after six ticks, or
  at once if its writer edits or its copy is shown. Going offline loses the messages that are on
  their way to or from that device.

### Typing, erasing and replacing
- Words typed `after` a phrase go with its last letter, and words typed `before` it go with its first.
  They're kept if a cowriter erases the phrase. If two writers type at the same spot, the later
  edit's words are nearer to that letter.
- A replacement is typed just before its phrase's last letter. If that's its only letter, words typed
  `before` it are at the same spot. They go above the replacement and stay with its start if it's
  split, though two splits can put a break between them. Of two replacements of one phrase, the
  earlier edit's comes first.
- A paragraph whose letters are all erased or cut isn't shown, but it still counts for cowriters'
  joins and moves. If I erase one and join its neighbors while a cowriter moves it, my join is
  overruled.

### Splits and joins
- Splits and joins add and remove no spaces, and the same one by two writers is made once.
- A split falls above any words that a cowriter has typed before its letter, so if they've split
  those off it too, the words are a paragraph.
- A split at a replacement's start merges as if its writer had split before the phrase, and then
  replaced it. That's so whoever made the replacement, and if words have since been typed before it.
- A join is overruled if a simultaneous paragraph move, new paragraph or heading parts the letters
  that its writer saw meet, whichever is earlier. It then joins nothing and closes no split, and
  it's reported for each writer who made it.
- If one writer splits where another joins, the later edit wins. They're at the same place if only
  erased letters lie between them on the splitter's copy. If that copy has joins there, the split
  undoes the nearest, so the erased letters below that go with the lower paragraph.
- A join that loses is reported. A split is reported if the first standing join to close its break
  hadn't seen it, even once somebody splits there again. Splits are listed after the other rulings,
  in the order of edits, and count in the total. Each quotes the paragraph that it began on its
  writer's copy.

### Moves
- A move takes along every piece that a cowriter splits from its paragraphs, and any paragraph that's
  written or moved between them, along with any that was added to those. One that's put just above or
  below them stays behind. So do older ones that lie between them because they've come apart.
- A move is overruled as a whole, for the first of these reasons that applies. It then changes nothing
  and overrules nothing.
  - It *overlaps* an earlier move: both name the same passage, or pieces of it, and neither writer had
    seen the other's. If the winner is itself overruled by an edit that arrives later, the loser
    stands again.
  - Other moves have put its destination *inside* the text that it moves.
  - Its text has been *rearranged*: it would leave behind chosen letters that aren't erased, or
    deliver its paragraphs, or the joined parts of one, in another order. The order that splits give
    words typed at one spot only counts if whole paragraphs change places. If the copies agree on
    `aY|X|Zb`, my move of all of `aY|Z|Xb` is overruled, and my move of all of `aYZ|Xb` stands.

### Gaps
A new paragraph, a move and a dividing heading each land in the *gap* between two paragraphs. If one
of those is moved away, the gap stays with the other, and if both are, it goes with the upper one.
What an earlier edit has already put there stays behind, unless one move takes both sides. The top and
the end of a scene stay with it, and the end of one that a cowriter has divided is the end of its last
piece, wherever that is. There are four exceptions:
- **A stray upper side.** If the upper side is in another scene, as when my move of it was overruled,
  the gap stays with the scene's end, or with a lower side that's still in place. That needs a move
  that I hadn't seen. It doesn't apply if the upper side is only elsewhere because a heading has been
  carried off or leftovers have become the scene above's, or if it's in a scene that a cowriter has
  meanwhile divided from one that I've seen cut.
- **A vacated top.** If I haven't seen a cut, and its leftovers have become the scene above's, what I
  put at the cut scene's top goes directly above the paragraph that I saw there, unless that's been
  moved.
- **Swapped sides.** If the two sides have changed places though nobody has moved anything, what I
  write `before` the lower one stays above it, by rule 13.
- **Cut scenes.** A scene that I add or move to where I've seen one cut goes below its leftovers, and
  below the scenes that cowriters have meanwhile divided from it, even if one who hadn't seen the cut
  has put other scenes above those.

### Scenes
- Among themselves, scenes merge by the rules for paragraphs. Dividing one is like a split, and adding
  an empty one is like writing a paragraph at the end. A gap under the untitled scene is below the
  pieces that cowriters have divided from it. Two moves of a scene overlap even if it's been cut.
- A scene move doesn't count as moving its paragraphs: it overlaps no paragraph move, disturbs no gap
  and parts no join. A paragraph that's moved out stays out. But if a cowriter divides the paragraphs
  that I move, and first swaps those two scenes, my move is overruled as rearranged.
- A heading that a cowriter's move of paragraphs carries off divides the scene where they land,
  whichever edit is earlier. A move of either scene takes what it holds by then.
- If two writers divide a scene at one place, both headings are kept. The later edit's is above, with
  an empty scene.
- If a new heading's title is taken by its turn in the order of edits, it becomes `Pier (2)`, with the
  lowest free number from 2. A cut frees its title from its own turn.

### Leftovers of a cut scene
A heading that a cowriter has meanwhile divided from a cut scene is kept, as its leftovers are. Which
scene the leftovers belong to depends on the writer:
- To one who hasn't seen the cut, they're still the cut scene's, for rules 9 and 10. That writer's
  move of it takes them, and their move of the scene above doesn't.
- To one who has, they belong to the scene above. They become that scene's for everyone once such a
  writer moves it, joins or moves them, or puts a paragraph or a heading beside them, even if that
  edit is overruled. A later move of the cut scene then leaves them there.
- An earlier scene move can still part them from the scene above. That overrules a join between the
  two, and a paragraph that was put between two leftovers stays with those. But if it's the scene
  above that was moved, a paragraph that's written or moved beside them goes with that scene, by rule
  9, and takes them along. Any that somebody has joined to another scene's text stay with that.
