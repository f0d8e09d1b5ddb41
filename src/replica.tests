import ./testing/circle { Circle, after, ann, before, bo, cy }

test "a repeated edit counts once, and an early one waits for its turn" {
  var circle = Circle("Rain.")
  circle.act(ann, :insert(" fell", after("Rain")))
  circle.act(ann, :insert(" hard", after("fell")))
  [first, second] = circle.copies[ann].edits_missing_from(circle.copies[bo].version)
    else panic("Ann made two edits")

  expect circle.copies[bo].add(second) == :early
  expect circle.text(bo) == "Rain."
  expect circle.copies[bo].add(first) == :added
  expect circle.copies[bo].add(first) == :repeated
  expect circle.copies[bo].add(second) == :added
  expect circle.copies[bo].add(first) == :repeated
  expect circle.text(bo) == "Rain fell hard."
}

test "an edit waits for another writer's edit that it builds on" {
  var circle = Circle("Rain.")
  circle.act(ann, :insert(" fell", after("Rain")))
  circle.send(ann, bo)
  circle.act(bo, :insert("Cold ", before("Rain")))

  latest = circle.copies[bo].log.last() else panic("Bo made an edit")
  expect circle.copies[cy].add(latest) == :early
  expect circle.merged() == "Cold Rain fell."
}

test "an edit from long ago takes its place, wherever the checkpoint is" {
  var circle = Circle("A")
  for _ in 0..checkpoint_lag + each(0..4) { circle.act(ann, :insert("a", after("A"))) }
  circle.act(bo, :insert("b", after("A")))

  // Bo's edit is second in the order, and each later one is typed nearer to the A.
  typed = circle.text(ann)
  expect circle.merged() == "{typed[..typed.size - 1]}ba"
}
