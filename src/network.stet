// A simulated network of devices that each run a node. It drops, repeats, delays and reorders
// messages, and crashes devices while they save. The same seed always gives the same run.
import random
import ./causality {
  are_same_edits, is_backed, is_causal, is_history, is_saved_in_turn, is_subset, reaches,
}
import ./chapter { Chapter }
import ./delivery {
  act_extends_history, act_keeps_causal, has_no_gaps, log_is_causal, prefix_is_saved_in_turn,
}
import ./edits { Action, Edit, EditId, Version, Writer }
import ./node { Message, Node, circle_size }
import ./replica { replayed }
import ./soundness { is_made_by }

// These are in ticks of the simulated clock.
const longest_delay = 4
const announce_every = 8
const reboot_time = 6

// At 100, copies could never catch up with each other.
pub type Percent = Int where 0 <= it <= 99

// The chance that a message is dropped, that it's repeated, and that a device crashes as it saves.
pub data Faults { drop: Percent, repeat: Percent, crash: Percent }

pub data Traffic { sent: Int = 0, dropped: Int = 0, repeated: Int = 0, crashes: Int = 0 }

// A crash loses the node, and keeps only the disk.
pub type Power = running(Node) | down_until(Int)
pub type Device { pub readonly disk: List<Edit>, power: Power, is_online: Bool = true }

fn Device.crash(edit self, now: Int) { @power = :down_until(now + reboot_time) }

type Packet { arrives: Int, message: Message }

pub type Network {
  pub readonly devices: List<Device>,
  packets: List<Packet> = [],
  faults: Faults,
  rng: random.Rng,
  pub readonly now: Int = 0,
  pub readonly traffic: Traffic = Traffic {},
  pub readonly accepted: ProofOnly<List<Edit>>,  // every edit that any device has accepted
}
  claim is_history(@accepted, @devices.size) and is_causal(@accepted)

  // An accepted edit is always on its writer's disk.
  claim every change in @accepted {
    @devices.get(change.id.writer) is some(device) and device.disk.has(change)
  }

  // A disk has only accepted edits, each once, and a running node has just those on its disk.
  claim every writer, device in @devices { is_sound(device, writer, @devices.size, @accepted) }
  claim every packet in @packets { carries_only(packet.message, @accepted) }

  // No crash or other fault takes anything off a disk.
  claim every method {
    keeps_disks(old @devices, @devices) and (old @accepted).is_prefix_of(@accepted)
  }

spec fn is_sound(device: Device, writer: Int, writers: Int, accepted: [Edit]) -> Bool {
  is_saved_in_turn(device.disk, writers)
    and is_subset(device.disk, accepted)
    and if device.power is :running(node) {
      node.writer == writer
        and circle_size(node) == writers
        and are_same_edits(node.replica.log, device.disk)
    } else {
      true
    }
}

spec fn carries_only(message: Message, accepted: [Edit]) -> Bool {
  if message.body is :edits(changes) { is_subset(changes, accepted) } else { true }
}

pub spec fn keeps_disks(before: [Device], after: [Device]) -> Bool {
  after.size == before.size
    and every writer, device in before { device.disk.is_prefix_of(after[writer].disk) }
}

// Every device starts with the `opening` edits on its disk.
pub fn Network.new(writers: Size, opening: [Edit], faults: Faults, seed: Int) -> Network {
  proved require is_history(opening, writers),
    is_causal(opening),
    is_saved_in_turn(opening, writers)

  devices = List.filled_by(writers, writer => {
    Device { disk: copy opening, power: :running(Node.start(writer, writers, opening)) }
  })

  Network { devices, faults, rng: random.new(seed), accepted: proof_only(opening) }
}

fn happens(edit rng: random.Rng, chance: Percent) -> Bool { rng.below(100) < chance }

fn Network.restart(edit self, writer: Writer) {
  if @devices[writer].power is :down_until(_) {
    @devices[writer].power = :running(Node.start(writer, @devices.size, @devices[writer].disk))
  }
}

pub fn Network.crash(edit self, writer: Writer) {
  @devices[writer].crash(@now)
  @traffic.crashes += 1
}

pub fn Network.is_online(self, writer: Writer) -> Bool { @devices[writer].is_online }

// Going offline also loses the messages that are on their way to or from the device.
pub fn Network.set_online(edit self, writer: Writer, is_online: Bool) {
  @devices[writer].is_online = is_online
  if not is_online {
    @packets.retain(packet => packet.message.from != writer and packet.message.to != writer)
  }
}

// The chapter is what the edits on this writer's disk make. Those edits have all that they build
// on, which is what the proofs of rules 1 and 4 start from.
pub spec fn shows_disk(devices: [Device], writer: Int, chapter: Chapter) -> Bool {
  devices.get(writer) is some(device)
    and device.power is :running(node)
    and are_same_edits(node.replica.log, device.disk)
    and is_causal(node.replica.log)
    and replayed(node.replica.log) == chapter
    and is_made_by(chapter.passages, device.disk)
}

// A writer who needs a crashed device restarts it at once, here and in `act`.
pub fn Network.chapter(edit self, writer: Writer) -> Chapter {
  claim shows_disk(@devices, writer, result)

  @restart(writer)
  spec disk = @devices[writer].disk
  :running(node) = edit @devices[writer].power else panic("the device has just been restarted")
  proof log_is_causal(@accepted, disk, node.replica.log, circle_size(node))
  node.chapter()
}

// An edit counts as accepted once it's saved, so a crash here comes between saving and sending.
pub fn Network.act(edit self, writer: Writer, action: Action) -> EditId {
  proved require @devices.get(writer) is some(device) and is_backed(device.disk, action)
  claim @accepted.size == (old @accepted).size + 1
  claim @accepted.last() is some(made)
    and made.id == result
    and made.id.writer == writer
    and made.action == action

  @restart(writer)
  edit device = @devices[writer]
  :running(node) = edit device.power else panic("the device has just been restarted")
  spec log = node.replica.log
  (id, effects) = node.act(action)
  proof act_extends_history(@accepted, device.disk, log, effects.save[0], circle_size(node))
  proof act_keeps_causal(@accepted, device.disk, effects.save[0], circle_size(node))
  device.disk.extend(effects.save)
  @accepted = proof_only(@accepted + effects.save)

  if happens(edit @rng, @faults.crash) { @crash(writer) } else { @send(effects.send) }
  id
}

fn Network.send(edit self, messages: [Message]) {
  proved require every message in messages { carries_only(message, @accepted) }

  for message in messages {
    if not @is_online(message.from) or not @is_online(message.to) { continue }
    @traffic.sent += 1
    if happens(edit @rng, @faults.drop) {
      @traffic.dropped += 1
      continue
    }

    @post(message)
    if happens(edit @rng, @faults.repeat) {
      @traffic.repeated += 1
      @post(message)
    }
  }
}

fn Network.post(edit self, take message: Message) {
  proved require carries_only(message, @accepted)

  @packets.push(Packet { arrives: @now + 1 + @rng.below(longest_delay), message })
}

// A crash here keeps some, all or none of the edits that were being saved.
fn Network.deliver(edit self, message: Message) {
  proved require carries_only(message, @accepted)

  edit device = @devices[message.to]
  :running(node) = edit device.power else return
  spec log = node.replica.log
  effects = node.receive(message)
  if not effects.save.is_empty() and happens(edit @rng, @faults.crash) {
    kept = @rng.below(effects.save.size + 1)
    proof prefix_is_saved_in_turn(device.disk, log, effects.save, kept, circle_size(node))
    device.disk.extend(effects.save[..kept])
    device.crash(@now)
    @traffic.crashes += 1
    return
  }

  proof prefix_is_saved_in_turn(
    device.disk,
    log,
    effects.save,
    effects.save.size,
    circle_size(node),
  )
  device.disk.extend(effects.save)
  @send(effects.send)
}

pub fn Network.tick(edit self) {
  @now += 1
  for packet in take @packets.take() {
    if packet.arrives <= @now { @deliver(packet.message) } else { @packets.push(packet) }
  }

  for writer in 0..@devices.size {
    match @devices[writer].power {
      :down_until(time) => if time <= @now { @restart(writer) }
      :running(node) => if (@now + writer) % announce_every == 0 { @send(node.announce().send) }
    }
  }
}

// Whether all the devices that are online are running, and have the same edits.
fn Network.is_settled(self) -> Bool {
  claim if result { have_caught_up(@devices) }

  var versions = List<Version>()
  for at, device in @devices {
    invariant every done in @devices[..at] {
      not done.is_online
        or (done.power is :running(running) and versions.has(running.replica.version))
    }

    if not device.is_online { continue }
    :running(node) = device.power else return false
    versions.push(node.version())
  }

  prove every device in @devices {
    every change in @accepted {
      if reaches(device.disk, change.id.writer, change.id.time) { device.disk.has(change) }
    }
  } by {
    has_no_gaps(@accepted, device.disk, @devices.size)
  }

  versions.all(version => version == versions[0])
}

// The devices that are online have the same edits on their disks.
pub spec fn have_caught_up(devices: [Device]) -> Bool {
  every one in devices {
    every other in devices {
      if one.is_online and other.is_online { is_subset(one.disk, other.disk) }
    }
  }
}

pub fn Network.settle(edit self) {
  claim have_caught_up(@devices)

  while not @is_settled() { @tick() }
}
