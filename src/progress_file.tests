import ./fixtures { listing }
import ./generators { Stops, Supply }
import ./history { Credit }
import ./simulation { Plan }

fn small_feed() -> List<u8> {
  (listing("a") + listing("b", 100, 20) + listing("c")).into_bytes()
}

fn stopped_file() -> List<u8> {
  run = simulation.run(small_feed(), Plan { workers: 2, deadline: 350ms })
  encode(run.cluster.history(), small_feed())
}

test "whatever a run leaves reads back the same" (supply: Supply, stops: Stops) {
  feed = supply.to_bytes()
  var history: History? = none
  for stop in stops {
    left = simulation.run(feed, stop.plan(supply, history), history).cluster.history()
    history = decode(encode(left, feed), feed)
    expect history == left
  }
}

test "a feed that differs in any byte, or in its length, is refused" {
  file = stopped_file()
  for at in 0..small_feed().size {
    var other = small_feed()
    other[at] ^= 1
    expect decode(file, other) fails :other_feed
    expect decode(file, small_feed()[..at]) fails :other_feed
  }

  expect decode(file, concat([small_feed(), "\n"])) fails :other_feed
}

test "a file that's cut anywhere, or has grown, is refused" {
  file = stopped_file()
  expect decode([], small_feed()) fails :empty
  for size in 1..file.size { expect decode(file[..size], small_feed()) fails :damaged }
  expect decode(concat([file, each("\n".bytes, file[..])]), small_feed()) fails :damaged
}

test "a file with any bit flipped is refused" {
  bit = each(0..8)
  for at in 0..stopped_file().size {
    var file = stopped_file()
    file[at] ^= u8(1 << bit)
    if at < heading.size {
      expect decode(file, small_feed()) fails :foreign
    } else {
      expect decode(file, small_feed()) fails :damaged
    }
  }
}

fn read_in(run: Size, start: Size, end: Size) -> Stretch {
  Stretch { start, end, credit: Credit { run, worker: 0, source: :share } }
}

fn forge(last_run: Size, stretches: [Stretch], feed: [u8]) -> List<u8> {
  contents = Contents { feed_digest: sha256(feed), last_run, stretches }
  body = concat([heading, bytes.encode(contents)])
  concat([body, sha256(body)])
}

test "rows that no run could have left are refused, even with a good checksum" {
  feed = "abcd\nefgh\n"
  expect decode(forge(1, [read_in(1, 0, 4), read_in(1, 4, 10)], feed), feed).last_run == 1

  cases: List<(Size, List<Stretch>)> = [
    (1, []),
    (1, [read_in(1, 0, 9)]),
    (1, [read_in(1, 0, 11)]),
    (1, [read_in(1, 0, 4), read_in(1, 5, 10)]),
    (1, [read_in(1, 0, 6), read_in(1, 5, 10)]),
    (1, [read_in(1, 4, 10), read_in(1, 0, 4)]),
    (1, [read_in(1, 0, 12), read_in(1, 12, 10)]),
    (1, [read_in(1, 0, 0), read_in(1, 0, 10)]),
    (1, [read_in(2, 0, 10)]),
    (1, [read_in(0, 0, 10)]),
    (0, [Stretch { start: 0, end: 10, credit: none }]),
    (Size.largest(), [read_in(1, 0, 10)]),
  ]

  for (last_run, stretches) in cases {
    expect decode(forge(last_run, stretches, feed), feed) fails :damaged
  }
}
