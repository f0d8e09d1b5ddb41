// Reads a script: who the writers are, the chapter that they start with, and what happens.
import scan { Scanner }
import ./edits { Side, Writer }
import ./intents { Intent, Spot, Words }

pub type Event =
  | edits(Writer, Intent)
  | goes_offline(Writer)
  | goes_online(Writer)
  | crashes(Writer)
  | wait(ticks: Size)
  | improvise(turns: Size)
  | sync
  | show

pub data Step { line: Int, event: Event }

pub type OpeningLine = paragraph(Words) | heading(Words)

pub data Script { names: List<Text>, opening: List<OpeningLine>, steps: List<Step> }

pub data Mistake { line: Int, message: Text }

// What's wrong with a line, before its number is added.
type BadLine { message: Text }

const commands: List<Text> = ["writers", "scene", "wait", "improvise", "sync", "show"]
const blanks = ascii_set(" \t")

pub fn parse(text: Str) -> Script {
  var script = Script { names: [], opening: [], steps: [] }
  for index, line in text.trim_prefix("\u{feff}").lines() {
    script.add_line(index + 1, line.trim()) catch BadLine(bad) {
      fail Mistake { line: index + 1, message: bad.message }
    }
  }

  if script.names.is_empty() { fail Mistake { line: 1, message: needs_writers } }
  script
}

const needs_writers = "a script begins with its writers, as in: writers Ann Bo"

fn Script.add_line(edit self, line: Int, text: Str) {
  if text.is_empty() or text.starts_with("#") { return }

  // They could garble a terminal, or pass for a paragraph break.
  if text.chars.any(char => char is '\0'..='\u{8}' | '\n'..='\u{1f}' | '\u{7f}'..='\u{9f}') {
    fail BadLine { message: "this line has a control character" }
  }

  var scanner = scan.new(text)
  if @names.is_empty() {
    @names = read_names(edit scanner)
  } else if text.strip_prefix(">") is some(rest) {
    @check_is_opening()
    if not rest.is_blank() { @opening.push(:paragraph(rest.trim())) }
  } else if eat_word(edit scanner, "scene") {
    @check_is_opening()
    title = read_quoted(edit scanner)
    if not scanner.is_at_end() { fail expected("the end of the line") }
    if @opening.has(:heading(title)) {
      fail BadLine { message: "the opening text already has a scene \"{title}\"" }
    }

    @opening.push(:heading(title))
  } else {
    @steps.push(Step { line, event: read_event(edit scanner, @names) })
    if not scanner.is_at_end() { fail expected("the end of the line") }
  }
}

fn Script.check_is_opening(self) {
  if not @steps.is_empty() {
    fail BadLine { message: "the opening text has to come first" }
  }
}

fn expected(what: Str) -> BadLine { BadLine { message: "expected {what}" } }

// Each reader also skips the blanks after what it reads.
fn read_word(edit scanner: Scanner) -> Text {
  word = copy scanner.eat_until_one_of(blanks)
  scanner.skip_while(blanks)
  word
}

fn eat_word(edit scanner: Scanner, word: Str) -> Bool {
  var ahead = copy scanner
  if read_word(edit ahead) != word { return false }
  scanner = ahead
  true
}

fn read_names(edit scanner: Scanner) -> List<Text> {
  if not eat_word(edit scanner, "writers") or scanner.is_at_end() {
    fail BadLine { message: needs_writers }
  }

  var names = List<Text>()
  while not scanner.is_at_end() {
    name = read_word(edit scanner)
    if names.has(name) { fail BadLine { message: "two writers are named {name}" } }
    if commands.has(name) or name.starts_with("#") or name.starts_with(">") {
      fail BadLine { message: "a writer can't be named {name}" }
    }

    names.push(name)
  }

  names
}

fn read_event(edit scanner: Scanner, names: [Text]) -> Event {
  match read_word(edit scanner) {
    "wait" => :wait(read_count(edit scanner))
    "improvise" => :improvise(read_count(edit scanner))
    "sync" => :sync
    "show" => :show
    "writers" => fail BadLine { message: "the writers have already been named" }
    name => {
      writer = names.find(name) else fail BadLine { message: "no writer is named {name}" }
      read_deed(edit scanner, writer)
    }
  }
}

fn read_deed(edit scanner: Scanner, writer: Writer) -> Event {
  match read_word(edit scanner) {
    "crashes" => :crashes(writer)
    "goes" => match read_word(edit scanner) {
      "offline" => :goes_offline(writer)
      "online" => :goes_online(writer)
      else => fail expected("offline or online")
    }
    verb => :edits(writer, read_intent(edit scanner, verb))
  }
}

fn read_intent(edit scanner: Scanner, verb: Str) -> Intent {
  match verb {
    "writes" => {
      text = read_quoted(edit scanner)
      if eat_word(edit scanner, "in") { return :write_in(text, read_title(edit scanner)) }
      :write(text, if scanner.is_at_end() { none } else { read_spot(edit scanner) })
    }
    "types" => :insert(read_quoted(edit scanner), read_spot(edit scanner))
    "erases" => :erase(read_quoted(edit scanner))
    "replaces" => {
      phrase = read_quoted(edit scanner)
      if not eat_word(edit scanner, "with") { fail expected("with") }
      :replace(phrase, read_quoted(edit scanner))
    }
    "splits" => :split(read_spot(edit scanner))
    "joins" => :join(read_quoted(edit scanner))
    "moves" => {
      if eat_word(edit scanner, "scene") {
        return :move_scene(
          read_quoted(edit scanner),
          read_side(edit scanner),
          read_title(edit scanner),
        )
      }

      first = read_quoted(edit scanner)
      last = if eat_word(edit scanner, "through") { read_quoted(edit scanner) } else { first }
      if eat_word(edit scanner, "in") { return :move_in(first, last, read_title(edit scanner)) }
      :move(first, last, read_spot(edit scanner))
    }
    "begins" => {
      title = read_title(edit scanner)
      if scanner.is_at_end() { return :add_scene(title) }
      if not eat_word(edit scanner, "before") { fail expected("before") }
      :divide(title, read_quoted(edit scanner))
    }
    "cuts" => :cut_scene(read_title(edit scanner))
    else => fail expected(
      "writes, types, erases, replaces, splits, joins, moves, begins, cuts, goes or crashes"
    )
  }
}

fn read_side(edit scanner: Scanner) -> Side {
  Side.from_name(read_word(edit scanner)) else fail expected("before or after")
}

fn read_spot(edit scanner: Scanner) -> Spot {
  Spot { side: read_side(edit scanner), phrase: read_quoted(edit scanner) }
}

fn read_title(edit scanner: Scanner) -> Words {
  if not eat_word(edit scanner, "scene") { fail expected("scene") }
  read_quoted(edit scanner)
}

fn read_count(edit scanner: Scanner) -> Size {
  number = read_word(edit scanner).to_int() else fail expected("a count")
  Size.of(number) else fail expected("a count")
}

fn read_quoted(edit scanner: Scanner) -> Words {
  if not scanner.eat("\"") { fail expected("some text in double quotes") }

  var text = ""
  loop {
    match scanner.next() else fail expected("a closing quote") {
      '"' => break
      '\\' => match scanner.next() {
        some('"') => text.push('"')
        some('\\') => text.push('\\')
        else => fail expected("a quote or a backslash after the backslash")
      }
      char => text.push_char(char)
    }
  }

  scanner.skip_while(blanks)
  Words.of(text) else fail expected("some text between the quotes")
}
