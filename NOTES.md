# Notes

## Open questions about the spec
None but the cases that REVIEWS.md lists for the owner to decide. The rules below say what happens in
those today.

## Rules that must always hold
1. Words that I type inside a passage follow it when a cowriter moves it, even if it's also split or
   joined meanwhile.
2. No character is ever duplicated or lost, however our moves overlap. One only disappears if
   somebody erases or replaces it, or cuts its scene.
3. Copies with the same edits have exactly the same text and paragraph breaks.
4. When two of us move overlapping passages at once, one move stands, and every copy reports the
   other as overruled.
5. An edit that my device has accepted survives lost messages, repeated messages and crashes. It
   reaches everyone once we're connected, and counts only once.
6. My replacement takes its phrase's place, between whatever cowriters type before and after that
   phrase.
7. A move of paragraphs that stands takes all the text that I chose, with its paragraphs in the order
   that I saw. Otherwise every copy reports it.
8. If a join made without seeing my split is what removes my break, every copy tells me.
9. A paragraph that I write or move into a scene, even at its very top or end, goes with that scene
   when a cowriter moves the scene, whichever edit is earlier.
10. Moving a scene changes only the order of scenes, and never what any of them holds.
11. Copies with the same edits have the same headings. None is doubled, joined to a paragraph, or
    lost unless somebody cuts it, and no two share a title.
12. On my own copy, a cut removes that scene and changes no other.
13. Text that I've cut never comes back, whatever messages are repeated and whoever crashes.
14. No copy ever shows half of a replacement, whatever messages are lost and whoever crashes.
15. Words that I type beside a phrase follow it when a cowriter replaces it, splits off its sentence
    and moves that.
16. A paragraph that I write before or after another lands on that side of it, unless somebody moves
    something meanwhile.

## Other rules that a user would notice
- Edits are ordered by a Lamport clock, and then by the order of the `writers` line. So a move that
  was made offline, after few other edits, can overrule one that was made online after many.
- Two moves overlap if both name the same passage, or pieces of it, and neither writer had seen the
  other's move. The earlier one stands, and the other is overruled as a whole. If the winner is itself
  overruled by an edit that arrives later, the loser stands again.
- A move is also overruled if other moves have put its destination inside the text that it moves.
- Failing those two reasons, a move is overruled as rearranged if it would leave behind any text that
  its writer chose, or deliver its paragraphs, or the joined parts of one, in another order. It then
  changes nothing and overrules nothing. The order that splits give words typed at one spot only
  overrules a move if whole paragraphs change places. If the copies agree on `aY|X|Zb`, my move of all
  of `aY|Z|Xb` is overruled, and my move of all of `aYZ|Xb` stands.
- A move may leave behind chosen letters that have since been erased. But a chosen paragraph that's
  been erased since still counts in the order of its paragraphs.
- A move whose paragraphs have come apart but are in order leaves behind the older ones that now lie
  between them.
- A move takes along every piece that a cowriter splits from its paragraphs, and any paragraph that's
  written or moved between them, along with any that was added to those. One that's put just
  above or below them stays behind.
- A destination is the gap between two paragraphs. If one of them is moved away, the gap stays with
  the other, and if both are, it goes with the upper one. What an earlier edit has already put there
  stays behind, unless one move takes both sides. The top and the end of a scene stay with it.
- A join is overruled, and reported, if a simultaneous paragraph move, new paragraph or heading parts
  its two sides, whichever is earlier. It then joins nothing. If several writers made that join, it's
  reported for each. Its two sides are the letters that its writer saw meet.
- If one writer splits just where another joins, the later edit wins. A join that loses is reported.
  A split is reported if the first standing join to close its break hadn't seen it, and the report
  quotes the paragraph that it began on its writer's copy. A join that's overruled closes nothing.
  Splits are listed after the other rulings, in the order of edits, and count in the total. A closed
  split is still reported once somebody splits there again.
- A split and a join with only erased letters between them, on the splitter's copy, are at the same
  place. If that copy has joins there, the split undoes the nearest, so the erased letters below that
  go with the lower paragraph.
- An erased paragraph still counts. If I erase one and join its neighbors while a cowriter moves it,
  my join is overruled, though no text lies between the two.
- Words typed `after` a phrase go with its last letter, and words typed `before` it go with its first.
  If two writers type at the same spot, the later edit's words are nearer to that letter.
- Words that are typed in text that a cowriter erases are kept. If two writers replace one phrase,
  both replacements are kept, the earlier edit's first.
- A replacement is one edit, as typing is, in the order of edits and in the counts of messages.
- A replacement is typed just before its phrase's last letter. If that's its only letter, words typed
  `before` it go above the replacement, and stay with its start if it's split.
- A split at a replacement's start merges as if its writer had split before the phrase, and then
  replaced it. That's so whoever made the replacement, and if words have since been typed before it.
- The same split or join by two writers is made once. A split falls above any words that a cowriter
  has typed before its letter, so if they've split those off it too, the words are a paragraph.
- Splits and joins add and remove no spaces. A paragraph whose letters are all erased isn't shown.
- A move to where the text already is, a split at a paragraph's edge, and a join of the last
  paragraph are mistakes in a script. So is any control character but a tab.
- A scene move doesn't count as moving its paragraphs: it overlaps no paragraph move, disturbs no gap
  and parts no join. A paragraph that's moved out stays out. But if a cowriter divides the paragraphs
  that I move, and first swaps those two scenes, my move is overruled as rearranged.
- Among themselves, scenes merge by the rules for paragraphs. Dividing one is like a split, and adding
  an empty one is like writing a paragraph at the end. The untitled scene stays on top, and a gap
  under it is below the pieces that cowriters have divided from it.
- The end of a scene that a cowriter has divided is the end of its last piece, wherever that is.
- If I divide a scene among paragraphs that a cowriter is moving, my heading goes with them, as a new
  paragraph would, whichever edit is earlier. It then divides the scene that they land in, and the
  rest of my scene stays under its old heading. That isn't reported, and a move of either scene takes
  what it holds by then.
- If the upper side of a gap is in another scene, as when my move of it was overruled, the gap stays
  with its lower side or the scene's end. If the lower side has gone too, the usual rule for gaps holds.
  So it does if nobody has moved anything meanwhile, or if the upper side is in a scene that a cowriter
  has meanwhile divided from one that I've seen cut.
- If two writers divide a scene at one place, both headings are kept. The later edit's is above, with
  an empty scene.
- If a new heading's title is taken by its turn in the order of edits, it becomes `Pier (2)`, with the
  lowest free number from 2. Two opening headings with one title are a mistake.
- A cut erases just the text that I saw, so by rule 2 what cowriters meanwhile put in the scene is
  kept. These *leftovers* show where the scene stood, with no heading, as the end of the scene above. A
  heading that they've divided from it is kept too. None of that is reported.
- To a writer who hasn't seen the cut, leftovers are still the cut scene's, for rules 9 and 10. That
  writer's move of it takes them, and their move of the scene above doesn't, so the leftovers can come
  to show under another heading.
- To a writer who has seen the cut, leftovers belong to the scene above. They become that scene's for
  everyone once such a writer moves it, joins or moves them, or puts a paragraph or a heading beside
  them, even if that edit is overruled. A move of the cut scene that's later in the order of edits then
  leaves them there.
- A scene move that's earlier can still part them from the scene above. That overrules a join between
  the two, and a paragraph that was put between two leftovers stays with those. But if it's the scene
  above that was moved, a paragraph that's written or moved beside them goes with that scene, by rule
  9, and takes them along. Any that somebody has joined to another scene's text stay with that.
- A cut frees its title from its own turn in the order of edits.
- A cut erases the text that I saw in the scene, even if a cowriter has meanwhile moved that out or
  divided it off. Cut paragraphs still count, as erased ones do, and two moves of a cut scene overlap.
- If I haven't seen a cut, and its leftovers have become the scene above's, what I put at the cut
  scene's top goes directly above the paragraph that I saw there, unless that's been moved.
- A scene that I add or move to where I've seen one cut goes below its leftovers, and below the scenes
  that cowriters have meanwhile divided from it, even if one who hadn't seen the cut has put other
  scenes above those.
- An edit is accepted once it's on its writer's disk. A crashed device restarts after six ticks, or
  at once if its writer edits or its copy is shown.
- Going offline loses the messages that are on their way to or from that device.
