import ./circle { after, before, either_way, one_first }

test "two writers' words at one spot aren't interleaved" {
  expect one_first(
    "Hi.",
    [:insert(" An", after("Hi")), :insert("n", after("An"))],
    [:insert(" B", after("Hi")), :insert("o", after("B"))],
  ).merged() == "Hi Bo Ann."
}

test "words typed in text that a cowriter erases are kept" {
  expect either_way("Go.|Run far.", [:erase("Run far.")], [:insert("so ", before("far"))])
    == "Go.|so "
}

test "two writers can erase the same letters" {
  expect either_way("abcdef", [:erase("bcd")], [:erase("cde")]) == "af"
}
