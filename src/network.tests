import ./improvise
import ./view { View }

const calm = Faults { drop: 0, repeat: 0, crash: 0 }
const stormy = Faults { drop: 50, repeat: 50, crash: 30 }

fn Network.texts(edit self, writer: Writer) -> List<Text> { View.of(@chapter(writer)).texts() }

fn Network.append(edit self, writer: Writer, text: Str) {
  view = View.of(@chapter(writer))
  _ = @act(writer, view.write(view.paragraphs.size, text))
}

test "on a calm network an edit arrives within the longest delay" {
  var network = Network(2, [], calm, 1)
  network.append(0, "One.")
  expect network.texts(1).is_empty()
  for _ in 0..longest_delay { network.tick() }
  expect network.texts(1) == ["One."]
}

test "an offline device neither sends nor receives until it's back" {
  var network = Network(3, [], calm, 1)
  network.append(0, "Ann.")
  network.append(1, "Bo.")
  network.set_online(1, false)
  network.settle()
  for _ in 0..50 { network.tick() }
  expect network.texts(1) == ["Bo."]
  expect network.texts(2) == ["Ann."]

  network.set_online(1, true)
  network.settle()
  expect network.texts(each(0..3)) == ["Bo.", "Ann."]
}

test "a crashed device misses messages, and restarts by itself" {
  var network = Network(2, [], calm, 1)
  network.crash(1)
  network.append(0, "One.")
  for _ in 0..longest_delay { network.tick() }
  expect network.devices[1].disk.is_empty()
  network.settle()
  expect network.devices[1].disk.size == 1
}

test "every accepted edit reaches every disk exactly once, whatever the faults" (
  faults: Faults,
  seed: Int,
) {
  var network = Network(3, [], faults, seed)
  for turn in 0..6 {
    network.append(turn % 3, "{turn}")
    network.tick()
  }

  network.settle()
  for writer in 0..3 {
    expect network.devices[writer].disk.size == 6
    expect network.texts(writer).sorted() == ["0", "1", "2", "3", "4", "5"]
    expect network.texts(writer) == network.texts(0)
  }
}

type Member = ann | bo | cy

type Step =
  | edits(Member)
  | goes_offline(Member)
  | goes_online(Member)
  | crashes(Member)
  | tick
  | sync

type Steps = List<Step> where it.size <= 40

fn in_order(edits: [Edit]) -> List<Edit> {
  edits.sorted_by(change => (change.id.time, change.id.writer))
}

// A device keeps all that it has saved, has no edit twice, and shows just what's on its disk.
fn Network.check_device(self, writer: Writer, earlier: [Edit], accepted: [Edit]) {
  Device { disk, power, .. } = @devices[writer]
  expect disk.starts_with(earlier)
  expect disk.all(change => accepted.has(change) and disk.count(each => each.id == change.id) == 1)
  expect accepted.all(change => change.id.writer != writer or disk.has(change))

  :running(running) = power else return
  var node = copy running, expected = Chapter()
  for change in in_order(disk) { expected.apply(change) }
  expect node.chapter() == expected
}

test "any accepted edit survives crashes and time offline, reaches everyone, and counts once" (
  faults: Faults,
  seed: Int,
  steps: Steps,
) {
  var network = Network(3, [], faults, seed), rng = random.stream(seed, 1), accepted = List<Edit>()
  for step in steps {
    earlier = network.devices.map(device => copy device.disk)
    match step {
      :edits(member) => {
        writer = Int(member)
        action = improvise.random_action(View.of(network.chapter(writer)), edit rng)
        id = network.act(writer, action)
        saved = network.devices[writer].disk.last() else panic("the edit wasn't saved")
        expect saved.id == id and id.writer == writer and saved.action == action
        accepted.push(saved)
      }
      :goes_offline(member) => network.set_online(Int(member), false)
      :goes_online(member) => network.set_online(Int(member), true)
      :crashes(member) => network.crash(Int(member))
      :tick => network.tick()
      :sync => {
        network.settle()
        online = network.devices.filter(device => device.is_online)
        expect online.all(device => in_order(device.disk) == in_order(online[0].disk))
      }
    }

    for writer in 0..3 {
      network.check_device(writer, earlier[writer], accepted)
      if step is :tick | :sync and not network.is_online(writer) {
        expect network.devices[writer].disk == earlier[writer]
      }
    }
  }

  for writer in 0..3 { network.set_online(writer, true) }
  network.settle()
  for writer in 0..3 {
    expect in_order(network.devices[writer].disk) == in_order(accepted)
    network.check_device(writer, [], accepted)
  }
}

test "each kind of fault really happens" {
  var network = Network(3, [], stormy, 1)
  for turn in 0..20 { network.append(turn % 3, "{turn}") }
  network.settle()
  Traffic { sent, dropped, repeated, crashes } = network.traffic
  expect sent > dropped and dropped > 0 and repeated > 0 and crashes > 0
}
