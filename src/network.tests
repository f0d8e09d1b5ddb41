import ./view { View }

const calm = Faults { drop: 0, repeat: 0, crash: 0 }
const stormy = Faults { drop: 50, repeat: 50, crash: 30 }

fn Network.texts(edit self, writer: Writer) -> List<Text> { View.of(@chapter(writer)).texts() }

fn Network.append(edit self, writer: Writer, text: Str) {
  view = View.of(@chapter(writer))
  _ = @act(writer, view.write(view.paragraphs.size, text))
}

test "on a calm network an edit arrives within the longest delay" {
  var network = Network(2, [], calm, 1)
  network.append(0, "One.")
  expect network.texts(1).is_empty()
  for _ in 0..longest_delay { network.tick() }
  expect network.texts(1) == ["One."]
}

test "an offline device neither sends nor receives until it's back" {
  var network = Network(3, [], calm, 1)
  network.append(0, "Ann.")
  network.append(1, "Bo.")
  network.set_online(1, false)
  network.settle()
  for _ in 0..50 { network.tick() }
  expect network.texts(1) == ["Bo."]
  expect network.texts(2) == ["Ann."]

  network.set_online(1, true)
  network.settle()
  expect network.texts(each(0..3)) == ["Bo.", "Ann."]
}

test "a crashed device misses messages, and restarts by itself" {
  var network = Network(2, [], calm, 1)
  network.crash(1)
  network.append(0, "One.")
  for _ in 0..longest_delay { network.tick() }
  expect network.devices[1].disk.is_empty()
  network.settle()
  expect network.devices[1].disk.size == 1
}

test "every accepted edit reaches every disk exactly once, whatever the faults" (
  faults: Faults,
  seed: Int,
) {
  var network = Network(3, [], faults, seed)
  for turn in 0..6 {
    network.append(turn % 3, "{turn}")
    network.tick()
  }

  network.settle()
  for writer in 0..3 {
    expect network.devices[writer].disk.size == 6
    expect network.texts(writer).sorted() == ["0", "1", "2", "3", "4", "5"]
    expect network.texts(writer) == network.texts(0)
  }
}

test "each kind of fault really happens" {
  var network = Network(3, [], stormy, 1)
  for turn in 0..20 { network.append(turn % 3, "{turn}") }
  network.settle()
  Traffic { sent, dropped, repeated, crashes } = network.traffic
  expect sent > dropped and dropped > 0 and repeated > 0 and crashes > 0
}
