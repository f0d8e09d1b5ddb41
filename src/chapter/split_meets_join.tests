// A split and a join at one place, and other edits that part a join across erased letters.
import random
import ../chapter { Chapter }
import ../edits { Break, Edit, LetterId, Side }
import ../intents { Intent, Spot }
import ../testing/circle { Circle, after, ann, before, bo, cy, either_way, one_first }
import ../testing/history { History, Length, Page }
import ../testing/scripts { expect_copies, played }

test "of a join and a split at one spot the later wins, and the one that loses is reported" {
  join: List<Intent> = [:split(before("B")), :join("A")]
  split: List<Intent> = [:split(before("B"))]
  var circle = one_first("AB", join, split)
  expect circle.merged() == "A|B"
  expect circle.rulings() == [(ann, :apart)]

  circle = one_first("AB", split, join)
  expect circle.merged() == "AB"
  expect circle.rulings() is [(splitter, :closed_by(id))] and splitter == ann and id.writer == bo
}

test "a split isn't reported if the first join to close it had seen it" {
  var circle = Circle("AB")
  circle.act(ann, :split(before("B")))
  circle.act(ann, :join("A"))
  circle.act(bo, :split(before("B")))
  circle.act(bo, :join("A"))
  expect circle.merged() == "AB"
  expect circle.rulings() is [(splitter, :closed_by(id))] and splitter == bo and id.writer == ann
}

test "a closed split is still reported once somebody splits there again" {
  var circle = one_first("AB", [:split(before("B"))], [:split(before("B")), :join("A")])
  circle.sync()
  circle.act(cy, :split(before("B")))
  expect circle.merged() == "A|B"
  expect circle.rulings() is [(splitter, :closed_by(_))] and splitter == ann
}

const split_and_rejoined = """
  writers Ann Bo
  > Tom waited. The door opened.
  > Morning came.
  Ann splits before "The door"
  Bo splits before "The door"
  Bo joins "Tom"
  """

test "a split is reported when a join that hadn't seen it closes its break" {
  page = ["Tom waited. The door opened.", "Morning came."]
  ruling = "Ann's split before [The door opened.] (line 4), "
    + "because Bo's join of [Tom waited. ] and [The door opened.] (line 6) closes it."
  traffic = "10 sent, 3 dropped, 1 repeated. Crashes: 0. Ticks: 22."
  expect_copies(split_and_rejoined, page, [ruling], traffic)
}

test "a join that's overruled closes no split" {
  text = """
    {split_and_rejoined}
    Ann types " again" after "opened"
    Ann moves "The door" after "Morning"
    """
  page = ["Tom waited. ", "Morning came.", "The door opened again."]
  ruling = "Bo's join of [Tom waited. ] and [The door opened.] (line 6), "
    + "because another edit keeps the two apart."
  expect_copies(text, page, [ruling], "10 sent, 2 dropped, 0 repeated. Crashes: 1. Ticks: 21.")
}

test "closed splits come last, in the order of edits, with the paragraphs that they began" {
  text = """
    writers Ann Bo
    > One. Two. Three is a good deal longer than the others.
    > Four.
    > Five.
    Ann splits before "Three"
    Ann splits before "Two"
    Ann moves "Five" before "One"
    Bo splits before "Three"
    Bo splits before "Two"
    Bo joins "One"
    Bo joins "One"
    Bo moves "Five" before "Four"
    """
  expect played(text).ends_with("""
    Overruled: Bo's move of [Five.] (line 12), because it overlaps Ann's move of [Five.] (line 7).
    Overruled: Ann's split before [Three is a good deal longer…] (line 5), because Bo's join of [One. Two. ] and [Three is a good deal longer…] (line 11) closes it.
    Overruled: Ann's split before [Two. ] (line 6), because Bo's join of [One. ] and [Two. ] (line 10) closes it.

    The copies agree. Overruled edits: 3.

    """)
}

test "a join closes a split that only erased letters part it from" {
  text = """
    writers Ann Bo
    > Tom waited.
    > Then Mary opened the door.
    Ann erases "Then "
    sync
    Ann joins "Tom"
    Ann splits before "Mary"
    Bo types " slowly" after "door"
    Bo joins "Tom"
    """
  page = ["Tom waited.Mary opened the door slowly."]
  ruling = "Ann's split before [Mary opened the door.] (line 7), "
    + "because Bo's join of [Tom waited.] and [Mary opened the door slowly.] (line 9) closes it."
  expect_copies(text, page, [ruling], "11 sent, 4 dropped, 0 repeated. Crashes: 0. Ticks: 21.")
}

test "a split overrules a join that only erased letters part it from" {
  text = """
    writers Ann Bo
    > Tom waited.
    > Then Mary opened the door.
    Ann erases "Then "
    sync
    Ann joins "Tom"
    Bo joins "Tom"
    Bo splits before "Mary"
    """
  page = ["Tom waited.", "Mary opened the door."]
  ruling = "Ann's join of [Tom waited.] and [Mary opened the door.] (line 6), "
    + "because another edit keeps the two apart."
  expect_copies(text, page, [ruling], "9 sent, 1 dropped, 1 repeated. Crashes: 1. Ticks: 17.")
}

// Returns each join that stands, with the page that it leaves if no overruled edit is made.
fn standing_joins(history: History) -> List<(Edit, Page)> {
  var chapter = Chapter(), joins = List<(Edit, Page)>()
  for turn in history.turns {
    if history.ruling_on(turn) is not none { continue }
    chapter.apply(turn.change)
    if turn.change.action is :join(_) { joins.push((turn.change, Page.of(chapter))) }
  }

  joins
}

test "a split is reported just if the first standing join to close its break hadn't seen it" (
  seed: Int,
  edits: Length,
) {
  history = History.of_each_kind(seed, edits)
  unsure = history.contested()
  joins = standing_joins(history)
  rulings = history.chapter.rulings()
  for split in history.turns {
    :split(Break { letter: first, .. }) = split.change.action else continue

    // Splits can disagree about where a break among contested words is.
    if unsure.any(
      id => history.root(LetterId { typed_by: id, index: 0 }, split.change.seen) == first
    ) or unsure.has(first.typed_by) {
      continue
    }

    closer = joins.first_where(((join, page)) => {
      split.change.id.is_before(join.id)
        and not page.openings().has(history.opening_of(split, first, join.id))
    })

    reasons = rulings.filter(ruling => ruling.id == split.change.id).map(ruling => ruling.reason)
    if closer is some((join, _)) and not join.seen.has(split.change.id) {
      expect reasons == [:closed_by(join.id)]
    } else {
      expect reasons.is_empty()
    }
  }
}

const story = "a|bc|d|ef|gh|i"

// Returns edits that make one paragraph of "bh", or of "b" and "h", by joining and erasing in some
// order. The last edit is the join that brings those two together.
fn closing_up(edit rng: random.Rng) -> List<Intent> {
  var circle = Circle(story), intents = List<Intent>()
  while not circle.text(ann).contains("b|h") {
    letter = "{Char(u8('b' + rng.below(6)))}"
    intent: Intent = if rng.below(2) == 0 and letter != "b" {
      :erase(letter)
    } else {
      :join(letter)
    }

    var next = copy circle
    next.act(ann, intent) catch _ { continue }
    if next.view(ann).texts().any(text => text.has('b') and text.has('h')) { continue }
    circle = next
    intents.push(intent)
  }

  intents + [:join("b")]
}

// Whether this writer's last edit is reported.
fn Circle.is_last_reported(edit self, writer: Size) -> Bool {
  @sync()
  last = @copies[writer].log.last_where(change => change.id.writer == writer)
  @copies[writer].chapter().rulings().any(ruling => ruling.id == last?.id)
}

test "my join is reported if a paragraph, a heading or a move parts the letters that I joined" (
  seed: Int,
) {
  var rng = random.new(seed)
  joining = closing_up(edit rng)
  spot = Spot { side: Side.all[rng.below(2)], phrase: each("b", "d", "e", "h") }
  other = each(
    Intent.write("X", spot),
    Intent.divide("s", spot.phrase),
    Intent.move(spot.phrase, spot.phrase, before("a")),
  )

  joiner = each(ann, bo)
  var circle = if joiner == ann {
    one_first(story, joining, [other])
  } else {
    one_first(story, [other], joining)
  }

  expect circle.is_last_reported(joiner) == not circle.merged().contains("bh")
}

// Returns edits that join "b" to "h" and split them again. The "h" may have been replaced.
fn reopening(edit rng: random.Rng) -> List<Intent> {
  closing = closing_up(edit rng)
  if rng.below(2) == 0 {
    closing + [:split(before("h"))]
  } else {
    closing + [:replace("h", "H"), :split(before("H"))]
  }
}

// Returns edits that end with a join just above this letter, which a split may have to part first.
fn joining_above(letter: Str) -> List<Intent> {
  above = "{Char(letter[0] - 1)}"
  if story.contains("|{letter}") { [:join(above)] } else { [:split(before(letter)), :join(above)] }
}

test "of a split and a join with only erased letters between them, the later wins" (seed: Int) {
  var rng = random.new(seed)
  splitting = reopening(edit rng)
  joining = each(closing_up(edit rng), joining_above(each("c", "d", "e", "f", "g", "h")))

  var circle = one_first(story, splitting, joining)
  expect circle.merged().lower_ascii().starts_with("a|bh")
  expect circle.is_last_reported(ann) and not circle.is_last_reported(bo)

  circle = one_first(story, joining, splitting)
  expect circle.merged().lower_ascii().starts_with("a|b|h")
  expect circle.is_last_reported(ann) and not circle.is_last_reported(bo)
}

test "a split and a join both stand if the splitter saw a letter between them" {
  splitting: List<Intent> = [:join("d"), :split(before("f"))]
  expect either_way(story, splitting, [:erase("e"), :join("d")]) == "a|bc|d|f|gh|i"
}

test "a split that undoes a join gives back the paragraph that was joined, with its erased start" {
  splitting: List<Intent> = [
    :erase("e"),
    :join("d"),
    :split(before("f")),
    :move("d", "d", before("a")),
  ]
  by_bo: List<Intent> = [:insert("X", before("e")), :move("e", "e", after("i"))]
  expect either_way(story, splitting, by_bo) == "d|a|bc|gh|i|Xf"
}
