// One writer's copy of the chapter. It's a set of edits, and its text is whatever they make when
// they're applied in order, so the order in which they arrived leaves no trace.
import ./chapter { Chapter }
import ./edits { Action, Edit, EditId, Version, Writer }

// A late edit usually belongs among the last few, so the checkpoint stays this many edits behind.
const checkpoint_lag = 32

// The chapter as the first `edits` of the log leave it, which saves applying those again.
type Checkpoint { edits: Size = 0, chapter: Chapter = Chapter() }

pub type Replica {
  pub readonly log: List<Edit> = [],
  pub readonly version: Version,
  checkpoint: Checkpoint = Checkpoint {},
}

pub fn Replica.new(writers: Size) -> Replica { Replica { version: Version.empty(writers) } }

// Returns the edit that does this action next. It takes effect when it's added.
pub fn Replica.next_edit(self, writer: Writer, take action: Action) -> Edit {
  latest = @version.times.max() else panic("a circle has at least one writer")
  Edit { id: EditId { time: latest + 1, writer }, seen: @version, action }
}

// An edit that's early depends on others that haven't arrived. It's left out, to be sent again.
pub type Arrival = added | repeated | early

pub fn Replica.add(edit self, take change: Edit) -> Arrival {
  id = change.id
  if @version.has(id) { return :repeated }
  if not @version.includes(change.seen) { return :early }

  at = @log.partition_point(other => other.id.is_before(id))
  if at < @checkpoint.edits { @checkpoint = Checkpoint {} }
  @log.insert(at, change)
  @version.times[id.writer] = id.time
  :added
}

// Returns the edits that another copy lacks, in an order in which it can add them all.
pub fn Replica.edits_missing_from(self, other: Version) -> List<Edit> {
  @log.filter(change => not other.has(change.id))
}

pub fn Replica.chapter(edit self) -> Chapter {
  while @checkpoint.edits < @log.size - checkpoint_lag {
    @checkpoint.chapter.apply(@log[@checkpoint.edits])
    @checkpoint.edits += 1
  }

  var chapter = @checkpoint.chapter
  for change in @log[@checkpoint.edits..] { chapter.apply(change) }
  chapter
}
