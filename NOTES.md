# Notes

## Open questions about the spec
None.

## Rules that must always hold
1. Words that I type inside a passage follow it when a cowriter moves it, even if it's also split or
   joined meanwhile.
2. No character is ever duplicated or lost, however our moves overlap. One only disappears if
   somebody erases it.
3. Copies with the same edits have exactly the same text and paragraph breaks.
4. When two of us move overlapping passages at once, one move stands, and every copy reports the
   other as overruled.
5. An edit that my device has accepted survives lost messages, repeated messages and crashes. It
   reaches everyone once we're connected, and counts only once.
6. My replacement takes its phrase's place, between whatever cowriters type before and after that
   phrase.
7. A move that stands takes all the text that I chose, with its paragraphs in the order that I saw.
   Otherwise every copy reports it.
8. If a join made without seeing my split is what removes my break, every copy tells me.

## Other rules that a user would notice
- Edits are ordered by a Lamport clock, and then by the order of the `writers` line. So a move that
  was made offline, after few other edits, can overrule one that was made online after many.
- Two moves overlap if both name the same passage, or pieces of it, and neither writer had seen the
  other's move. The earlier one stands, and the other is overruled as a whole. If the winner is itself
  overruled by an edit that arrives later, the loser stands again.
- A move is also overruled if other moves have put its destination inside the scene that it moves.
- Failing those two reasons, a move is overruled as rearranged if it would leave behind any text that
  its writer chose, or deliver its paragraphs, or the joined parts of one, in another order. It then
  changes nothing and overrules nothing. The order that splits give words typed at one spot only
  overrules a move if whole paragraphs change places. If the copies agree on `aY|X|Zb`, my move of all
  of `aY|Z|Xb` is overruled, and my move of all of `aYZ|Xb` stands.
- A move may leave behind chosen letters that have since been erased. But a chosen paragraph that's
  been erased since still counts in the order of its paragraphs.
- A move whose scene has come apart but is in order leaves behind the older paragraphs that now lie
  between its own.
- A move takes along every piece that a cowriter splits from its paragraphs, and any paragraph that's
  written or moved between them, along with any that was added to those. One that's put at the
  scene's edge stays behind.
- A destination is the gap between two paragraphs. If one of them is moved away, the gap stays with
  the other, and if both are, it goes with the upper one. What an earlier edit has already put there
  stays behind, unless one move takes both sides. The top and the end of a chapter stay put.
- A join is overruled, and reported, if a simultaneous move or new paragraph parts its two sides,
  whichever is earlier. It then joins nothing. If several writers made that join, it's reported for each.
- If one writer splits just where another joins, the later edit wins. A join that loses is reported.
  A split is reported if the first standing join to close its break hadn't seen it, and the report
  quotes the paragraph that it began on its writer's copy. A join that's overruled closes nothing.
  Splits are listed after the other rulings, in the order of edits, and count in the total. A closed
  split is still reported once somebody splits there again.
- An erased paragraph still counts. If I erase one and join its neighbors while a cowriter moves it,
  my join is overruled, though no text lies between the two.
- Words typed `after` a phrase go with its last letter, and words typed `before` it go with its first.
  If two writers type at the same spot, the later edit's words are nearer to that letter.
- Words that are typed in text that a cowriter erases are kept. If two writers replace one phrase,
  both replacements are kept, the earlier edit's first.
- A replacement is typed just before its phrase's last letter. If that's its only letter, words typed
  `before` it go above the replacement, and stay with its start if it's split.
- The same split or join by two writers is made once. A split falls above any words that a cowriter
  has typed before its letter, so if they've split those off it too, the words are a paragraph.
- Splits and joins add and remove no spaces. A paragraph whose letters are all erased isn't shown.
- A move to where the text already is, a split at a paragraph's edge, and a join of the last
  paragraph are mistakes in a script. So is any control character but a tab.
- An edit is accepted once it's on its writer's disk. A crashed device restarts after six ticks, or
  at once if its writer edits or its copy is shown.
- Going offline loses the messages that are on their way to or from that device.
