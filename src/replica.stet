// One writer's copy of the chapter. It's a set of edits, and its text is whatever they make when
// they're applied in order, so the order in which they arrived leaves no trace.
import ./chapter { Chapter }
import ./edits { Action, Edit, EditId, Version, Writer }

pub type Replica { pub readonly log: List<Edit> = [], pub readonly version: Version }

pub fn Replica.new(writers: Size) -> Replica { Replica { version: Version.empty(writers) } }

// Returns the edit that does this action next. It takes effect when it's added.
pub fn Replica.next_edit(self, writer: Writer, take action: Action) -> Edit {
  latest = @version.times.max() else panic("a circle has at least one writer")
  Edit { id: EditId { time: latest + 1, writer }, seen: @version, action }
}

// An edit that's early depends on others that haven't arrived. It's left out, to be sent again.
pub type Arrival = added | repeated | early

pub fn Replica.add(edit self, take change: Edit) -> Arrival {
  id = change.id
  if @version.has(id) { return :repeated }
  if not @version.includes(change.seen) { return :early }

  @log.insert(@log.partition_point(other => other.id.is_before(id)), change)
  @version.times[id.writer] = id.time
  :added
}

// Returns the edits that another copy lacks, in an order in which it can add them all.
pub fn Replica.edits_missing_from(self, other: Version) -> List<Edit> {
  @log.filter(change => not other.has(change.id))
}

pub fn Replica.chapter(self) -> Chapter {
  var chapter = Chapter()
  for change in @log { chapter.apply(change) }
  chapter
}
