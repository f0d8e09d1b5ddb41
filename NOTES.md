# Notes

## Open questions about the spec
- **Which of two overlapping moves wins?** The spec only asks that every copy agrees. Here the one
  that comes first in the order of edits stands, and the other is overruled as a whole.
- **What if one writer joins two paragraphs while another moves just one of them?** Here the move
  stands and the join is overruled, so that no paragraph is glued to one that its writer never chose.
- **What if two writers type at the very same spot, and two splits then cut those words, one made
  before its writer saw both and one after?** No order suits everyone. The earlier split decides the
  order of the words, so some may end up in another paragraph than the later splitter saw them in,
  and then they move with that one.

## Rules that must always hold
1. Words that I type inside a passage follow it when a cowriter moves it, even if it's also split or
   joined meanwhile.
2. No character is ever duplicated or lost, however our moves overlap. One only disappears if
   somebody erases it.
3. Copies with the same edits have exactly the same text and paragraph breaks.
4. When two of us move overlapping passages at once, one move stands, and every copy reports the
   other as overruled.
5. An edit that my device has accepted survives lost messages, repeated messages and crashes. It
   reaches everyone once we're connected, and counts only once.
