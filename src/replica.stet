// One writer's copy of the chapter. It's a set of edits, and its text is whatever they make when
// they're applied in order, so the order in which they arrived leaves no trace.
import ./causality { can_follow, is_causal, is_for_circle, is_real }
import ./chapter {
  Chapter, can_apply, is_applied, is_in_runs, met_by, only_adopts, times_after, times_shown,
  times_typed,
}
import ./edits { Action, Edit, EditId, LetterId, Version, Writer, is_seen }
import ./soundness { is_made_by, replay_is_sound }

// A late edit usually belongs among the last few, so the checkpoint stays this many edits behind.
const checkpoint_lag = 32

// The chapter as the first `edits` of the log leave it, which saves applying those again.
type Checkpoint { edits: Size = 0, chapter: Chapter = Chapter() }

pub type Replica {
  pub readonly log: List<Edit> = [],
  pub readonly version: Version,
  checkpoint: Checkpoint = Checkpoint {},
}
  claim is_in_order(@log)
  claim every change in @log {
    change.id.writer < @version.times.size and change.id.time <= @version.times[change.id.writer]
  }
  claim is_real(@log, @version) and every time in @version.times { time >= 0 }
  claim @checkpoint.edits <= @log.size
    and replayed(@log[..@checkpoint.edits]) == @checkpoint.chapter

pub spec fn is_in_order(log: [Edit]) -> Bool {
  log.strictly_sorted((one, other) => one.id.is_before(other.id))
}

// The chapter that these edits make from nothing. It's none if one of them can't be applied.
pub spec fn replayed(log: [Edit]) -> Chapter? {
  last = log.last() else return Chapter()
  before = try replayed(log[..log.size - 1])
  if can_apply(before.passages, last.action) { applied(before, last) } else { none }
}

// The chapter that this edit's action meets, once the edit has adopted any leftovers that it uses.
pub spec fn met_at(log: [Edit], at: Int) -> Chapter? {
  change = try log.get(at)
  before = try replayed(log[..at])
  if can_apply(before.passages, change.action) { met_by(before, change) } else { none }
}

pub proof fn turn_has_two_steps(log: [Edit], at: Int) {
  require 0 <= at < log.size
  claim if replayed(log[..at + 1]) is some(after) {
    replayed(log[..at]) is some(before)
      and met_at(log, at) is some(met)
      and only_adopts(before, met, log[at])
      and is_applied(met, after, log[at])
  }
}

fn applied(chapter: Chapter, change: Edit) -> Chapter? {
  proved require can_apply(chapter.passages, change.action)

  var next = copy chapter
  next.apply(change)
  next
}

// Copies with the same edits have the same chapter, whatever order the edits arrived in.
pub fn copies_agree(edit one: Replica, edit other: Replica) -> Bool {
  require one.log.all(change => other.log.has(change))
  require other.log.all(change => one.log.has(change))
  proved require is_causal(one.log)
  claim result

  proof same_members_sorted(one.log, other.log, (a, b) => a.id.is_before(b.id))
  one.chapter() == other.chapter()
}

pub fn Replica.new(writers: Size) -> Replica {
  claim result.log.size == 0 and result.version.times.size == writers

  Replica { version: Version.empty(writers) }
}

// Returns the edit that does this action next. It takes effect when it's added.
pub fn Replica.next_edit(self, writer: Writer, take action: Action) -> Edit {
  claim result.id.writer == writer and result.seen == @version and result.action == old action
  claim result.id.time > 0 and every time in @version.times { time < result.id.time }

  latest = @version.times.max() else panic("a circle has at least one writer")
  Edit { id: EditId { time: latest + 1, writer }, seen: @version, action }
}

// An edit that's early depends on others that haven't arrived. It's left out, to be sent again.
pub type Arrival = added | repeated | early

pub fn Replica.add(edit self, take change: Edit) -> Arrival {
  claim (result == :added)
    == (not (old @version).has(old change.id) and (old @version).includes(old change.seen))
  claim if is_for_circle(old change, (old @version).times.size) {
    (result == :added) == can_follow(old @log, old change)
  }

  claim @version.times.size == (old @version).times.size
  claim if result == :added {
    is_permutation(@log, old @log + [old change])
  } else {
    @log == old @log
  }

  id = change.id
  if @version.has(id) { return :repeated }
  if not @version.includes(change.seen) { return :early }

  at = @log.partition_point(other => other.id.is_before(id))
  if at < @checkpoint.edits { @checkpoint = Checkpoint {} }
  @log.insert(at, change)
  @version.times[id.writer] = id.time
  :added
}

// Returns the edits that another copy lacks, in an order in which it can add them all.
pub fn Replica.edits_missing_from(self, other: Version) -> List<Edit> {
  claim result == @log.filter(change => not is_seen(change.id, other))

  @log.filter(change => not other.has(change.id))
}

pub fn Replica.chapter(edit self) -> Chapter {
  proved require is_causal(@log)
  claim replayed(@log) == result and is_made_by(result.passages, @log)
  claim @log == old @log and @version == old @version

  while @checkpoint.edits < @log.size - checkpoint_lag {
    proof replay_is_sound(@log, @checkpoint.edits)
    @checkpoint.chapter.apply(@log[@checkpoint.edits])
    @checkpoint.edits += 1
  }

  var chapter = @checkpoint.chapter
  for at in @checkpoint.edits..@log.size {
    invariant replayed(@log[..at]) == chapter

    proof replay_is_sound(@log, at)
    chapter.apply(@log[at])
  }

  proof replay_is_sound(@log, @log.size)
  chapter
}

// How many times a log leaves a character showing, going by its edits alone.
pub spec fn times_left(log: [Edit], id: LetterId, char: Char) -> Int {
  last = log.last() else return 0
  times_after(last, times_left(log[..log.size - 1], id, char), id, char)
}

// Whatever moves, splits and joins a log has, they neither duplicate nor lose a character.
pub proof fn only_typing_and_erasing_count(log: [Edit], id: LetterId, char: Char) {
  claim if replayed(log) is some(chapter) {
    times_shown(chapter.passages, id, char) == times_left(log, id, char)
  }

  if log.size > 0 { only_typing_and_erasing_count(log[..log.size - 1], id, char) }
}

// A log never has an edit twice, so no character shows twice.
pub proof fn nothing_shows_twice(log: [Edit], id: LetterId, char: Char) {
  require is_in_order(log)
  claim 0 <= times_left(log, id, char) <= 1
  claim times_left(log, id, char) == 0 or any change in log { change.id == id.typed_by }

  if log.size > 0 { nothing_shows_twice(log[..log.size - 1], id, char) }
}

// A letter that's been cut never shows again, whatever else the log has or comes to have.
pub proof fn cut_text_never_returns(log: [Edit], cut: Edit, id: LetterId, char: Char) {
  require is_in_order(log), log.has(cut), id.typed_by.is_before(cut.id)
  require cut.action is :cut_scene(_, runs) and is_in_runs(runs, id)
  claim times_left(log, id, char) == 0
  claim if replayed(log) is some(chapter) { times_shown(chapter.passages, id, char) == 0 }

  only_typing_and_erasing_count(log, id, char)
  if log[log.size - 1] != cut { cut_text_never_returns(log[..log.size - 1], cut, id, char) }
}

// A copy that has a replacement shows none of its phrase. It shows all of its text, unless an edit
// has erased, replaced or cut some. One that lacks it shows none of that, by `nothing_shows_twice`.
pub proof fn replacements_are_whole(log: [Edit], change: Edit, id: LetterId, char: Char) {
  require is_in_order(log), log.has(change)
  claim if change.action is :insert(place, _)
      and is_in_runs(place.replaced, id)
      and id.typed_by.is_before(change.id) {
    times_left(log, id, char) == 0
  }

  claim if change.action is :insert(_, text) and times_typed(change.id, text, id, char) == 1 {
    times_left(log, id, char) == 1 or log.any(other => removes(other, id))
  }

  earlier = log[..log.size - 1]
  nothing_shows_twice(earlier, id, char)
  if log[log.size - 1] != change { replacements_are_whole(earlier, change, id, char) }
}

pub spec fn removes(change: Edit, id: LetterId) -> Bool {
  (change.action is :erase(runs) | :cut_scene(_, runs) and is_in_runs(runs, id))
    or (change.action is :insert(place, _) and is_in_runs(place.replaced, id))
}
