// Splits and joins among erased letters, checked by what their writers saw on the page.
import random
import ./testing/circle { Circle, after, ann, before, bo, either_way, one_first }
import ./edits { Side }
import ./intents { Intent, Spot }

const story = "a|bc|d|ef|gh|i"

// Returns edits that make one paragraph of "bh", or of "b" and "h", by joining and erasing in some
// order. The last edit is the join that brings those two together.
fn closing_up(edit rng: random.Rng) -> List<Intent> {
  var circle = Circle(story), intents = List<Intent>()
  while not circle.text(ann).contains("b|h") {
    letter = "{Char(u8('b' + rng.below(6)))}"
    intent: Intent = if rng.below(2) == 0 and letter != "b" {
      :erase(letter)
    } else {
      :join(letter)
    }

    var next = copy circle
    next.act(ann, intent) catch _ { continue }
    if next.view(ann).texts().any(text => text.has('b') and text.has('h')) { continue }
    circle = next
    intents.push(intent)
  }

  intents + [:join("b")]
}

// Whether this writer's last edit is reported.
fn Circle.is_last_reported(edit self, writer: Size) -> Bool {
  @sync()
  last = @copies[writer].log.last_where(change => change.id.writer == writer)
  @copies[writer].chapter().rulings().any(ruling => ruling.id == last?.id)
}

test "my join is reported if a paragraph, a heading or a move parts the letters that I joined" (
  seed: Int,
) {
  var rng = random.new(seed)
  joining = closing_up(edit rng)
  spot = Spot { side: Side.all[rng.below(2)], phrase: each("b", "d", "e", "h") }
  other = each(
    Intent.write("X", spot),
    Intent.divide("s", spot.phrase),
    Intent.move(spot.phrase, spot.phrase, before("a")),
  )

  joiner = each(ann, bo)
  var circle = if joiner == ann {
    one_first(story, joining, [other])
  } else {
    one_first(story, [other], joining)
  }

  expect circle.is_last_reported(joiner) == not circle.merged().contains("bh")
}

// Returns edits that join "b" to "h" and split them again. The "h" may have been replaced.
fn reopening(edit rng: random.Rng) -> List<Intent> {
  closing = closing_up(edit rng)
  if rng.below(2) == 0 {
    closing + [:split(before("h"))]
  } else {
    closing + [:replace("h", "H"), :split(before("H"))]
  }
}

// Returns edits that end with a join just above this letter, which a split may have to part first.
fn joining_above(letter: Str) -> List<Intent> {
  above = "{Char(letter[0] - 1)}"
  if story.contains("|{letter}") { [:join(above)] } else { [:split(before(letter)), :join(above)] }
}

test "of a split and a join with only erased letters between them, the later wins" (seed: Int) {
  var rng = random.new(seed)
  splitting = reopening(edit rng)
  joining = each(closing_up(edit rng), joining_above(each("c", "d", "e", "f", "g", "h")))

  var circle = one_first(story, splitting, joining)
  expect circle.merged().lower_ascii().starts_with("a|bh")
  expect circle.is_last_reported(ann) and not circle.is_last_reported(bo)

  circle = one_first(story, joining, splitting)
  expect circle.merged().lower_ascii().starts_with("a|b|h")
  expect circle.is_last_reported(ann) and not circle.is_last_reported(bo)
}

test "a split and a join both stand if the splitter saw a letter between them" {
  splitting: List<Intent> = [:join("d"), :split(before("f"))]
  expect either_way(story, splitting, [:erase("e"), :join("d")]) == "a|bc|d|f|gh|i"
}

test "a split that undoes a join gives back the paragraph that was joined, with its erased start" {
  splitting: List<Intent> = [
    :erase("e"),
    :join("d"),
    :split(before("f")),
    :move("d", "d", before("a")),
  ]
  by_bo: List<Intent> = [:insert("X", before("e")), :move("e", "e", after("i"))]
  expect either_way(story, splitting, by_bo) == "d|a|bc|gh|i|Xf"
}
