// The edits that writers exchange. An edit names letters and passages by their ids, and never by
// their positions, so it means the same on every copy.

// A writer's position in the circle's list of writers.
pub type Writer = Size

// `time` is a Lamport clock: an edit's time is above that of every edit that its writer had seen.
pub data EditId { time: Int, writer: Writer }

// Every copy applies its edits in this order.
pub fn EditId.is_before(self, other: EditId) -> Bool {
  @time < other.time or (@time == other.time and @writer < other.writer)
}

// A set of edits, held as the time of each writer's latest one, or 0 if there's none. That's enough
// because a copy only takes an edit once it has all those that came before it.
pub data Version { times: List<Int> }

pub fn Version.empty(writers: Size) -> Version { Version { times: List.filled(writers, 0) } }

pub spec fn is_seen(id: EditId, version: Version) -> Bool {
  version.times.get(id.writer) is some(time) and id.time <= time
}

pub fn Version.has(self, id: EditId) -> Bool {
  claim result == is_seen(id, self)

  id.time <= @times[id.writer]
}

pub spec fn is_within(version: Version, other: Version) -> Bool {
  every writer, time in version.times { other.times.get(writer) is some(latest) and time <= latest }
}

pub fn Version.includes(self, other: Version) -> Bool {
  claim result == is_within(other, self)

  for writer, time in other.times {
    if time > @times[writer] { return false }
  }

  true
}

// A letter is named by the edit that typed it, and its position in that edit's text.
pub data LetterId { typed_by: EditId, index: Int }

// Some consecutive letters of one edit's text. `to` is excluded.
pub data Run { typed_by: EditId, from: Int, to: Int }

pub fn Run.has(self, letter: LetterId) -> Bool {
  letter.typed_by == @typed_by and @from <= letter.index < @to
}

// All the letters of these runs, in order.
pub spec fn ids_in(runs: [Run]) -> [LetterId] {
  runs.flat_map(run => range_list(run.from, run.to)
    .map(index => LetterId { typed_by: run.typed_by, index }))
}

// A passage is named by the edit that began it, which wrote or split a paragraph, or added a
// heading.
pub type PassageId = EditId

// A scene is named by its heading. The untitled scene at the top of the chapter has none.
pub type SceneId = PassageId?

pub type Side = before | after

// Typed text clings to one side of a letter, and goes wherever that letter goes. The same edit
// erases any phrase that the text has `replaced`, so no copy can have one without the other.
pub data Place { side: Side, letter: LetterId, replaced: List<Run> = [] }

// Text is typed to add to what's there, or to replace one letter or a longer phrase.
pub type Purpose = adds | replaces_letter | replaces_phrase

pub spec fn purpose_of(place: Place) -> Purpose {
  run = place.replaced.first() else return :adds
  if place.replaced.size == 1 and run.from + 1 == run.to {
    :replaces_letter
  } else {
    :replaces_phrase
  }
}

pub fn Place.purpose(self) -> Purpose {
  claim result == purpose_of(self)

  match @replaced {
    [] => :adds
    [run] if run.to - run.from == 1 => :replaces_letter
    else => :replaces_phrase
  }
}

// A new paragraph break, and the erased letters that its writer's copy had around it.
pub data Break {
  letter: LetterId,  // It falls just before this one, which may be erased.
  above: LetterId,   // the last letter that showed above it
  // If erased letters came next, those and the one that they led up to. A join before any of them
  // is at the same place as the break.
  erased: List<LetterId>,
  // The text below has replaced these, so they're pulled down too, with any words typed at them.
  pulled: List<LetterId>,
}

// The space between two paragraphs, named by the passages on either side of it. There's none above
// the top of its scene, and none below its end.
pub data Gap { above: PassageId?, below: PassageId?, scene: SceneId = none }

pub fn Gap.has_side(self, passage: PassageId) -> Bool { @above == passage or @below == passage }

// Where paragraphs are written or moved to. `cut_scenes` are those whose leftovers their writer
// takes for part of the gap's scene, and which have to follow it if a cowriter has moved it.
pub data Destination { gap: Gap, cut_scenes: List<PassageId> = [] }

// The space between two scenes. There's no heading below the last.
pub data SceneGap { above: SceneId, below: PassageId? }

// What a writer chose to move: some consecutive passages, and the letters that showed in them.
pub data Selection { passages: List<PassageId>, letters: List<Run> }

pub type Action =
  | write(Destination, Side, List<Char>)  // a paragraph after the upper side, or before the lower
  | insert(Place, List<Char>)
  | erase(List<Run>)
  | split(Break)
  | join(List<PassageId>)  // consecutive passages, which become one paragraph
  | move(Selection, Destination)
  | divide(Gap, title: Text)               // a new heading, whose scene is what lies below it
  | add_scene(last: SceneId, title: Text)  // an empty scene after the last
  | move_scene(heading: PassageId, SceneGap)
  | cut_scene(heading: PassageId, List<Run>)  // with the letters that showed in it

// `seen` is the edits that the writer's copy had when this one was made.
pub data Edit { id: EditId, seen: Version, action: Action }
