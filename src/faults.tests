expect Crash.read("2@1.5s") == Crash { worker: 1, at: 1500ms }
expect Isolation.read("1@0s..2m") == Isolation { worker: 0, from: 0s, until: 2m }

test "a malformed fault is refused" {
  expect Crash.read(each("", "2", "2@", "@1s", "0@1s", "2@-1s", "2@25h", "2@soon")) is none
  expect Isolation.read(each("2@1s", "2@1s..", "2@3s..1s", "x@1s..2s")) is none
}
