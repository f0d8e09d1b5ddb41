// The rules that each writer's device follows. A node does no input or output itself: it's told
// what happened, and returns what to save and what to send.
//
// A node sends each new edit to everyone once. It also keeps announcing which edits it has, and
// whoever has more replies with them. That repairs any loss, so nothing is acknowledged, and a node
// keeps nothing about its peers that a crash could put out of date.
import ./chapter { Chapter }
import ./edits { Action, Edit, EditId, Version, Writer }
import ./replica { Replica }

pub type Body = have(Version) | edits(List<Edit>)

pub data Message { from: Writer, to: Writer, body: Body }

// All of `save` has to be on disk before any of `send` goes out. Otherwise a device could crash,
// forget an edit that its peers have, and give the same id to another.
pub data Effects { save: List<Edit> = [], send: List<Message> = [] }

pub type Node { writer: Writer, replica: Replica }

// Starts a node from the edits on its disk, in the order in which they were saved.
pub fn Node.start(writer: Writer, writers: Size, saved: [Edit]) -> Node {
  require writer < writers

  var replica = Replica(writers)
  for change in saved {
    if replica.add(change) is not :added { panic("edits are saved in the order they were added") }
  }

  Node { writer, replica }
}

pub fn Node.version(self) -> read Version { @replica.version }

pub fn Node.chapter(edit self) -> Chapter { @replica.chapter() }

fn Node.to_everyone(self, body: Body) -> List<Message> {
  var messages = List<Message>()
  for to in 0..@replica.version.times.size {
    if to != @writer { messages.push(Message { from: @writer, to, body }) }
  }

  messages
}

// The node's own writer does something.
pub fn Node.act(edit self, take action: Action) -> (EditId, Effects) {
  change = @replica.next_edit(@writer, action)
  if @replica.add(change) is not :added { panic("a copy can always add its own next edit") }
  (change.id, Effects { save: [change], send: @to_everyone(:edits([change])) })
}

// This has to be called now and then, for as long as the node runs.
pub fn Node.announce(self) -> Effects { Effects { send: @to_everyone(:have(@replica.version)) } }

pub fn Node.receive(edit self, message: Message) -> Effects {
  var effects = Effects {}
  match message.body {
    :have(version) => {
      missing = @replica.edits_missing_from(version)
      if not missing.is_empty() {
        effects.send.push(Message { from: @writer, to: message.from, body: :edits(missing) })
      }
    }
    :edits(changes) => for change in changes {
      if @replica.add(change) is :added { effects.save.push(change) }
    }
  }

  effects
}
