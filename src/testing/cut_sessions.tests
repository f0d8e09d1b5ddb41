// Random sessions in which scenes are cut too, which `improvise` never does.
import random
import ../edits { Side }
import ../intents { Intent, Spot }
import ../view { View }
import ./circle { Circle }
import ./history { History, Length }

pub const many_scenes = "ab|#s|cd|e|#t|#u|fg|h|#v|ij|k|#w|l"

// Each letter and title is a different character. The intent may be a mistake.
pub fn intent_with_cuts(view: View, new: Str, edit rng: random.Rng) -> Intent? {
  letters = view.texts().join("").char_list().map(char => "{char}")
  letter = rng.choice(letters) else return :write(new, none)
  title = rng.choice(view.titles()) else return :add_scene(new)
  side = Side.all[rng.below(2)]
  spot = Spot { side, phrase: try rng.choice(letters) }
  match rng.below(16) {
    0 | 1 => :cut_scene(title)
    2 | 3 => :insert(new, spot)
    4 => :write(new, spot)
    5 => :write_in(new, title)
    6 => :erase(letter)
    7 => :split(spot)
    8 => :join(letter)
    9 => :move(letter, try letters.get((try letters.find(letter)) + rng.below(3)), spot)
    10 => :move_in(letter, letter, title)
    11 | 12 => :divide(new, letter)
    13 => :add_scene(new)
    else => :move_scene(title, side, try rng.choice(view.titles()))
  }
}

// Calls `check` with each intent, and its writer's text before and after it.
pub fn session_with_cuts(seed: Int, edits: Length, check: fn(Str, Intent, Str)) -> Circle {
  Circle(many_scenes).after_turns(seed, edits, (edit circle, writer, edit rng) => {
    new = circle.fresh_text()
    intent = intent_with_cuts(circle.view(writer), new, edit rng) else return
    text = circle.text(writer)
    circle.act(writer, intent) catch _ { return }
    check(text, intent, circle.text(writer))
  }, send_one_in: 2)
}

pub fn history_with_cuts(seed: Int, edits: Length) -> History {
  History.of(session_with_cuts(seed, edits, (_, _, _) => {}))
}
