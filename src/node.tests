import ./view { View }

fn Node.append(edit self, text: Str) -> Effects {
  view = View.of(@chapter())
  @act(view.write(view.paragraphs.size, text)).1
}

fn Node.texts(edit self) -> List<Text> { View.of(@chapter()).texts() }

test "an edit is saved, sent to every other writer, and saved once by each" {
  var ann = Node.start(0, 3, []), bo = Node.start(1, 3, [])
  effects = ann.append("One.")
  expect effects.save.size == 1
  expect effects.send.map(message => message.to) == [1, 2]

  expect bo.receive(effects.send[0]) == Effects { save: effects.save }
  expect bo.receive(effects.send[0]) == Effects {}
  expect bo.texts() == ["One."]
}

test "an announcement fetches what was lost, even from a writer who didn't make it" {
  var ann = Node.start(0, 3, []), bo = Node.start(1, 3, []), cy = Node.start(2, 3, [])
  _ = bo.receive(ann.append("One.").send[0])
  second = ann.append("Two.")
  _ = bo.receive(second.send[0])
  expect cy.receive(second.send[1]) == Effects {}

  reply = bo.receive(cy.announce().send[1])
  expect cy.receive(reply.send[0]).save.size == 2
  expect cy.texts() == ["One.", "Two."]
  expect bo.receive(cy.announce().send[1]) == Effects {}
}

test "a node that restarts has its text, and doesn't use an edit's id again" {
  var ann = Node.start(0, 2, []), bo = Node.start(1, 2, [])
  first = ann.append("One.")
  _ = bo.receive(first.send[0])
  _ = ann.append("Never saved, so never sent.")

  ann = Node.start(0, 2, first.save)
  _ = bo.receive(ann.append("Two.").send[0])
  expect ann.texts() == ["One.", "Two."]
  expect bo.texts() == ["One.", "Two."]
}
