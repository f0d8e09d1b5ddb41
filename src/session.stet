// Plays a script on the simulated network, and reports what each writer ends up with.
import random
import unicode
import ./causality {
  are_same_edits, begins, borders, is_causal, is_history, is_saved_in_turn, types,
}
import ./chapter { Chapter, Overruled }
import ./delivery { act_extends_history, act_keeps_causal }
import ./edits { Action, Destination, Edit, EditId, Gap, LetterId, PassageId, Selection, Writer }
import ./improvise
import ./intents { Intent, Refusal, Words }
import ./network { Faults, Network }
import ./node { Node, circle_size }
import ./script { Mistake, OpeningLine, Script, Step }
import ./view { View, has_id, knows, offers }

// How much of a paragraph is quoted to name it in a report.
const excerpt_columns = 28

type Session {
  names: List<Text>,
  network: Network,
  rng: random.Rng,                    // for improvised edits
  labels: Map<EditId, Text> = Map(),  // what a report calls each edit that could be overruled
}

// Adds to `output` as it goes, so that what was shown before a mistake can still be printed.
pub fn play(script: Script, faults: Faults, seed: Int, edit output: Text) {
  network =
    Network(script.names.size, opening_edits(script.names.size, script.opening), faults, seed)
  var session = Session { names: script.names, network, rng: random.stream(seed, 1) }
  for step in script.steps { session.take_step(step, edit output) }
  session.finish(edit output)
}

// The opening text counts as the first writer's, and everyone has it from the start.
fn opening_edits(writers: Size, lines: [OpeningLine]) -> List<Edit> {
  claim is_history(result, writers) and is_causal(result) and is_saved_in_turn(result, writers)

  var first = Node.start(0, writers, []), opening = List<Edit>()
  var at_end = Gap { above: none, below: none }
  for line in lines {
    invariant is_history(opening, writers)
      and is_causal(opening)
      and is_saved_in_turn(opening, writers)
    invariant every name: PassageId {
      if borders(at_end, name) { opening.any(maker => begins(maker, name)) }
    }

    invariant are_same_edits(first.replica.log, opening) and circle_size(first) == writers

    spec log = first.replica.log
    (id, effects) = first.act(match line {
      :paragraph(text) => :write(Destination { gap: at_end }, :after, text.char_list())
      :heading(title) => :divide(at_end, title)
    })

    proof act_extends_history(opening, opening, log, effects.save[0], writers)
    proof act_keeps_causal(opening, opening, effects.save[0], writers)
    opening.extend(effects.save)
    at_end = match line {
      :paragraph(_) => Gap { ..at_end, above: id }
      :heading(_) => Gap { above: none, below: none, scene: id }
    }
  }

  opening
}

fn Session.take_step(edit self, step: Step, edit output: Text) {
  match step.event {
    :edits(writer, intent) => @carry_out(writer, intent, step.line)
    :goes_offline(writer) => @network.set_online(writer, false)
    :goes_online(writer) => @network.set_online(writer, true)
    :crashes(writer) => @network.crash(writer)
    :wait(ticks) => for _ in 0..ticks { @network.tick() }
    :improvise(turns) => for _ in 0..turns { @improvise(step.line) }
    :sync => @network.settle()
    :show => {
      for writer, name in @names {
        state = if @network.is_online(writer) { "" } else { ", offline" }
        chapter = @network.chapter(writer)
        output.add(@copy_text("{name}'s copy at line {step.line}{state}", chapter))
      }
    }
  }
}

// The edits on this writer's disk made every letter and passage in the view.
spec fn is_from_disk(view: View, network: Network, writer: Writer) -> Bool {
  network.devices.get(writer) is some(device)
    and (every id: LetterId {
      if knows(view, id) { device.disk.any(maker => types(maker, id)) }
    })
    and every id: PassageId {
      if has_id(view, id) { device.disk.any(maker => begins(maker, id)) }
    }
}

fn Session.view_of(edit self, writer: Writer) -> View {
  claim is_from_disk(result, @network, writer)

  View.of(@network.chapter(writer))
}

fn Session.carry_out(edit self, writer: Writer, intent: Intent, line: Int) {
  view = @view_of(writer)
  action = intent.action(view) catch refusal {
    fail Mistake { line, message: explain(refusal, @names[writer]) }
  }

  @act(writer, view, action, line)
}

// Some writer makes a random edit, and a tick passes.
fn Session.improvise(edit self, line: Int) {
  writer = @rng.below(@names.size)
  view = @view_of(writer)
  @act(writer, view, improvise.random_action(view, edit @rng), line)
  @network.tick()
}

fn explain(refusal: Refusal, name: Str) -> Text {
  match refusal {
    :not_found(phrase) => "no paragraph of {name}'s copy has \"{phrase}\""
    :ambiguous(phrase) => "{name}'s copy has \"{phrase}\" more than once, so quote more of it"
    :nothing_to_split => "{name}'s copy already has a paragraph's edge there"
    :nothing_to_join => "that's the last paragraph of {name}'s copy, so there's none to join it to"
    :backwards => "the second phrase is above the first in {name}'s copy"
    :goes_nowhere => "that destination is inside or right beside the text to move in {name}'s copy"
    :unknown_title(title) => "{name}'s copy has no scene \"{title}\""
    :title_taken(title) => "{name}'s copy already has a scene \"{title}\""
    :scene_goes_nowhere => "that's where the scene already is in {name}'s copy"
    :across_heading => "that would reach across a heading in {name}'s copy"
    :under_heading => "that paragraph is already directly under a heading in {name}'s copy"
  }
}

fn Session.act(edit self, writer: Writer, view: View, action: Action, line: Int) {
  proved require is_from_disk(view, @network, writer) and offers(view, action)
  claim is_from_disk(view, @network, writer)

  id = @network.act(writer, action)
  if describe(view, action) is some(deed) {
    @labels[id] = "{@names[writer]}'s {deed} (line {line})"
  }
}

// Describes a move, a join or a split as its writer saw it. No other edit is ever overruled.
fn describe(view: View, action: Action) -> Text? {
  match action {
    :move(Selection { passages, .. }, _) => {
      first = excerpt(view, passages[0])
      if view.paragraph_of(passages[0]) == view.paragraph_of(passages[passages.size - 1]) {
        "move of {first}"
      } else {
        "move of {first} through {excerpt(view, passages[passages.size - 1])}"
      }
    }
    :join(passages) => {
      "join of {excerpt(view, passages[0])} and {excerpt(view, passages[passages.size - 1])}"
    }
    :split(new_break) => "split before {quoted(view.text_from(new_break.letter))}"
    :move_scene(heading, _) => "move of scene {excerpt(view, heading)}"
    :write(_, _, _)
      | :insert(_, _)
      | :erase(_)
      | :divide(_, _)
      | :add_scene(_, _)
      | :cut_scene(_, _) => none
  }
}

fn excerpt(view: View, passage: PassageId) -> Text {
  paragraph = view.paragraphs[view.paragraph_of(passage)]
  quoted(paragraph.title else paragraph.text())
}

// Dialogue has quotation marks of its own, so this uses brackets.
fn quoted(text: Str) -> Text { "[{unicode.truncate(text, excerpt_columns)}]" }

fn Session.ruling_text(self, ruling: Overruled) -> Text {
  why = match ruling.reason {
    :overlaps(winner) => "it overlaps {@labels[winner]}"
    :inside_itself => "another move put its destination inside it"
    :rearranged => "other edits have rearranged its text"
    :apart => "another edit keeps the two apart"
    :closed_by(join) => "{@labels[join]} closes it"
  }

  "Overruled: {@labels[ruling.id]}, because {why}."
}

fn Session.copy_text(self, title: Str, chapter: Chapter) -> Text {
  var text = "== {title} ==\n"
  for paragraph in View.of(chapter).paragraphs {
    line = if paragraph.title is some(heading) { "-- {heading} --" } else { "  {paragraph.text()}" }
    text.add("{line}\n\n")
  }

  for ruling in chapter.rulings() { text.add("{@ruling_text(ruling)}\n") }
  if not text.ends_with("\n\n") { text.push('\n') }
  text
}

// Brings everyone online, waits until they've caught up, and prints each copy.
fn Session.finish(edit self, edit output: Text) {
  for writer in 0..@names.size { @network.set_online(writer, true) }
  @network.settle()

  first = @network.chapter(0)
  for writer, name in @names {
    chapter = @network.chapter(writer)
    if chapter != first { panic("copies with the same edits differ") }
    output.add(@copy_text("{name}'s copy", chapter))
  }

  traffic = @network.traffic
  output.add("The copies agree. Overruled edits: {first.rulings().size}.\n")
  output.add(
    "Messages: {traffic.sent} sent, {traffic.dropped} dropped, {traffic.repeated} repeated."
  )
  output.add(" Crashes: {traffic.crashes}. Ticks: {@network.now}.\n")
}
