// A simulated network of devices that each run a node. It drops, repeats, delays and reorders
// messages, and crashes devices while they save. The same seed always gives the same run.
import random
import ./chapter { Chapter }
import ./edits { Action, Edit, EditId, Version, Writer }
import ./node { Effects, Message, Node }

// These are in ticks of the simulated clock.
const longest_delay = 4
const announce_every = 8
const reboot_time = 6

// At 100, copies could never catch up with each other.
pub type Percent = Int where 0 <= it <= 99

// The chance that a message is dropped, that it's repeated, and that a device crashes as it saves.
pub data Faults { drop: Percent, repeat: Percent, crash: Percent }

pub data Traffic { sent: Int = 0, dropped: Int = 0, repeated: Int = 0, crashes: Int = 0 }

// A crash loses the node, and keeps only the disk.
type Power = running(Node) | down_until(Int)
type Device { disk: List<Edit>, power: Power, is_online: Bool = true }

type Packet { arrives: Int, message: Message }

pub type Network {
  devices: List<Device>,
  packets: List<Packet> = [],
  faults: Faults,
  rng: random.Rng,
  pub readonly now: Int = 0,
  pub readonly traffic: Traffic = Traffic {},
}

// Every device starts with the `opening` edits on its disk.
pub fn Network.new(writers: Size, opening: [Edit], faults: Faults, seed: Int) -> Network {
  devices = List.filled_by(writers, writer => {
    Device { disk: copy opening, power: :running(Node.start(writer, writers, opening)) }
  })

  Network { devices, faults, rng: random.new(seed) }
}

fn Network.happens(edit self, chance: Percent) -> Bool { @rng.below(100) < chance }

// A writer who needs a crashed device restarts it at once.
fn Network.with_node<R>(edit self, writer: Writer, use: fn(edit Node) -> R) -> R {
  @restart(writer)
  :running(node) = edit @devices[writer].power else panic("the device has just been restarted")
  use(edit node)
}

fn Network.restart(edit self, writer: Writer) {
  if @devices[writer].power is :down_until(_) {
    @devices[writer].power = :running(Node.start(writer, @devices.size, @devices[writer].disk))
  }
}

pub fn Network.crash(edit self, writer: Writer) {
  @devices[writer].power = :down_until(@now + reboot_time)
  @traffic.crashes += 1
}

pub fn Network.is_online(self, writer: Writer) -> Bool { @devices[writer].is_online }

// Going offline also loses the messages that are on their way to or from the device.
pub fn Network.set_online(edit self, writer: Writer, is_online: Bool) {
  @devices[writer].is_online = is_online
  if not is_online {
    @packets.retain(packet => packet.message.from != writer and packet.message.to != writer)
  }
}

pub fn Network.chapter(edit self, writer: Writer) -> Chapter {
  @with_node(writer, (edit node) => node.chapter())
}

// An edit counts as accepted once it's saved, so a crash here comes between saving and sending.
pub fn Network.act(edit self, writer: Writer, action: Action) -> EditId {
  (id, effects) = @with_node(writer, (edit node) => node.act(action))
  @devices[writer].disk.extend(effects.save)
  if @happens(@faults.crash) { @crash(writer) } else { @send(effects.send) }
  id
}

fn Network.send(edit self, messages: [Message]) {
  for message in messages {
    if not @is_online(message.from) or not @is_online(message.to) { continue }
    @traffic.sent += 1
    if @happens(@faults.drop) {
      @traffic.dropped += 1
      continue
    }

    @post(message)
    if @happens(@faults.repeat) {
      @traffic.repeated += 1
      @post(message)
    }
  }
}

fn Network.post(edit self, take message: Message) {
  @packets.push(Packet { arrives: @now + 1 + @rng.below(longest_delay), message })
}

// A crash here keeps some, all or none of the edits that were being saved.
fn Network.carry_out(edit self, writer: Writer, effects: Effects) {
  if not effects.save.is_empty() and @happens(@faults.crash) {
    kept = @rng.below(effects.save.size + 1)
    @devices[writer].disk.extend(effects.save[..kept])
    @crash(writer)
    return
  }

  @devices[writer].disk.extend(effects.save)
  @send(effects.send)
}

fn Network.deliver(edit self, message: Message) {
  :running(node) = edit @devices[message.to].power else return
  @carry_out(message.to, node.receive(message))
}

pub fn Network.tick(edit self) {
  @now += 1
  for packet in take @packets.take() {
    if packet.arrives <= @now { @deliver(packet.message) } else { @packets.push(packet) }
  }

  for writer in 0..@devices.size {
    match @devices[writer].power {
      :down_until(time) => if time <= @now { @restart(writer) }
      :running(node) => if (@now + writer) % announce_every == 0 {
        @carry_out(writer, node.announce())
      }
    }
  }
}

// Whether all the devices that are online are running, and have the same edits.
fn Network.is_settled(self) -> Bool {
  var versions = List<Version>()
  for device in @devices {
    if not device.is_online { continue }
    :running(node) = device.power else return false
    versions.push(node.version())
  }

  versions.all(version => version == versions[0])
}

pub fn Network.settle(edit self) {
  while not @is_settled() { @tick() }
}
