// The rules that each writer's device follows. A node does no input or output itself: it's told
// what happened, and returns what to save and what to send.
//
// A node sends each new edit to everyone once. It also keeps announcing which edits it has, and
// whoever has more replies with them. That repairs any loss, so nothing is acknowledged, and a node
// keeps nothing about its peers that a crash could put out of date.
import ./causality {
  all_follow, are_ready, can_follow, is_causal, is_for_circle, is_saved_in_turn, is_subset, reaches,
}
import ./chapter { Chapter }
import ./edits { Action, Edit, EditId, Version, Writer, is_seen }
import ./replica { Replica, replayed }
import ./soundness { is_made_by }

pub type Body = have(Version) | edits(List<Edit>)

pub data Message { from: Writer, to: Writer, body: Body }

// All of `save` has to be on disk before any of `send` goes out. Otherwise a device could crash,
// forget an edit that its peers have, and give the same id to another.
pub data Effects { save: List<Edit> = [], send: List<Message> = [] }

pub type Node { pub readonly writer: Writer, pub readonly replica: Replica }

pub spec fn circle_size(node: Node) -> Int { node.replica.version.times.size }

// The node is as it was, except that it has gained just these edits.
pub spec fn has_gained(before: Node, after: Node, changes: [Edit]) -> Bool {
  after.writer == before.writer
    and circle_size(after) == circle_size(before)
    and is_permutation(after.replica.log, before.replica.log + changes)
}

// These messages take this body from the node to each of the other writers.
pub spec fn is_broadcast(messages: [Message], node: Node, body: Body) -> Bool {
  (every message in messages { message.from == node.writer and message.body == body })
    and every to in 0..circle_size(node) {
      (to != node.writer) == any message in messages { message.to == to }
    }
}

// Starts a node from the edits on its disk, in the order in which they were saved.
pub fn Node.start(writer: Writer, writers: Size, saved: [Edit]) -> Node {
  require writer < writers

  proved require is_saved_in_turn(saved, writers)

  // A restart always succeeds, and loses nothing that was saved.
  claim never panics
  claim is_permutation(result.replica.log, saved)
  claim result.writer == writer and circle_size(result) == writers

  var replica = Replica(writers)
  for at, change in saved {
    invariant is_permutation(replica.log, saved[..at]) and replica.version.times.size == writers

    if replica.add(change) is not :added { panic("edits are saved in the order they were added") }
  }

  Node { writer, replica }
}

pub fn Node.version(self) -> read Version { @replica.version }

pub fn Node.chapter(edit self) -> Chapter {
  proved require is_causal(@replica.log)
  claim replayed(@replica.log) == result and is_made_by(result.passages, @replica.log)
  claim has_gained(old self, self, [])

  @replica.chapter()
}

fn Node.to_everyone(self, body: Body) -> List<Message> {
  claim is_broadcast(result, self, body)

  var messages = List<Message>()
  for to in 0..@replica.version.times.size {
    if to != @writer { messages.push(Message { from: @writer, to, body }) }
  }

  messages
}

// The node's own writer does something.
pub fn Node.act(edit self, take action: Action) -> (EditId, Effects) {
  // The edit is the one thing to save, and is later than all that the node had. It's sent to
  // everyone.
  claim result.1.save is [made]
    and made.id == result.0
    and made.id.writer == @writer
    and made.action == old action
    and made.seen == old @replica.version
    and (every time in made.seen.times { time < made.id.time })
    and is_for_circle(made, circle_size(self))
    and can_follow(old @replica.log, made)
  claim has_gained(old self, self, result.1.save)
  claim is_broadcast(result.1.send, self, :edits(result.1.save))

  change = @replica.next_edit(@writer, action)
  if @replica.add(change) is not :added { panic("a copy can always add its own next edit") }
  (change.id, Effects { save: [change], send: @to_everyone(:edits([change])) })
}

// This has to be called now and then, for as long as the node runs.
pub fn Node.announce(self) -> Effects {
  claim result.save.size == 0 and is_broadcast(result.send, self, :have(@replica.version))

  Effects { send: @to_everyone(:have(@replica.version)) }
}

pub fn Node.receive(edit self, message: Message) -> Effects {
  // It saves just the edits that it gains, each once.
  claim has_gained(old self, self, result.save)

  // It answers an announcement with all that its sender lacks.
  claim if message.body is :have(version) {
    missing = @replica.log.filter(change => not is_seen(change.id, version))
    result.save.size == 0
      and if missing.size == 0 {
        result.send.size == 0
      } else {
        result.send is [reply]
          and reply.to == message.from
          and reply.body is :edits(sent)
          and sent == missing
      }
  }

  // It saves edits in an order in which a restart can add them, and refuses none whose turn has
  // come.
  claim if message.body is :edits(changes) {
    result.send.size == 0 and is_subset(result.save, changes)
  }

  claim if message.body is :edits(changes)
      and changes.all(change => is_for_circle(change, circle_size(self))) {
    all_follow(old @replica.log, result.save)
      and if are_ready(old @replica.log, changes) {
        every change in changes { reaches(@replica.log, change.id.writer, change.id.time) }
      } else {
        true
      }
  }

  var effects = Effects {}
  match message.body {
    :have(version) => {
      missing = @replica.edits_missing_from(version)
      if not missing.is_empty() {
        effects.send.push(Message { from: @writer, to: message.from, body: :edits(missing) })
      }
    }
    :edits(changes) => for at, change in changes {
      invariant has_gained(old self, self, effects.save) and effects.send.size == 0
      invariant is_subset(effects.save, changes)
      invariant if changes.all(each => is_for_circle(each, circle_size(self))) {
        all_follow(old @replica.log, effects.save)
          and if are_ready(old @replica.log, changes) {
            every done in changes[..at] { reaches(@replica.log, done.id.writer, done.id.time) }
          } else {
            true
          }
      }

      if @replica.add(change) is :added { effects.save.push(change) }
    }
  }

  effects
}
