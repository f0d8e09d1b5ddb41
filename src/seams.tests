// Splits and joins among erased letters, checked by what their writers saw on the page.
import random
import ./circle { Circle, after, ann, before, bo, one_first }
import ./edits { Side }
import ./intents { Intent, Spot }

const story = "a|bc|d|ef|gh|i"

// Returns edits that make one paragraph of "bh", or of "b" and "h", by joining and erasing in some
// order. The last edit is the join that brings those two together.
fn closing_up(edit rng: random.Rng) -> List<Intent> {
  var circle = Circle(story), intents = List<Intent>()
  while not circle.text(ann).contains("b|h") {
    letter = "{Char(u8('b' + rng.below(6)))}"
    intent: Intent = if rng.below(2) == 0 and letter != "b" {
      :erase(letter)
    } else {
      :join(letter)
    }

    var next = copy circle
    next.act(ann, intent) catch _ { continue }
    if next.view(ann).texts().any(text => text.has('b') and text.has('h')) { continue }
    circle = next
    intents.push(intent)
  }

  intents + [:join("b")]
}

// Whether this writer's last edit is reported.
fn Circle.is_last_reported(edit self, writer: Size) -> Bool {
  @sync()
  last = @copies[writer].log.last_where(change => change.id.writer == writer)
  @copies[writer].chapter().rulings().any(ruling => ruling.id == last?.id)
}

test "my join is reported if a paragraph, a heading or a move parts the letters that I joined" (
  seed: Int,
) {
  var rng = random.new(seed)
  joining = closing_up(edit rng)
  spot = Spot { side: Side.all[rng.below(2)], phrase: each("b", "d", "e", "h") }
  other = each(
    Intent.write("X", spot),
    Intent.divide("s", spot.phrase),
    Intent.move(spot.phrase, spot.phrase, before("a")),
  )

  joiner = each(ann, bo)
  var circle = if joiner == ann {
    one_first(story, joining, [other])
  } else {
    one_first(story, [other], joining)
  }

  expect circle.is_last_reported(joiner) == not circle.merged().contains("bh")
}
