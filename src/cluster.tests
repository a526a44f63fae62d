// An adversary picks every step, with no regard for time or fairness.
import random
import ./fixtures { listing }

// Short lines and a tail of one byte make for many splits, most of them inside a line.
const text = "a\n\nbbbbbbbbbbbbbbbbbbbb\ncc\r\nddddddd\ne\nffffffffffff\ng\nhhhh"

// Takes one step. Delivered messages stay in flight, so they may come again much later.
fn Cluster.take_any_step(edit self, edit rng: random.Rng, edit now: Duration) {
  worker = Size(rng.below(@workers.size))
  match rng.below(12) {
    0 => _ = @read_next(worker)
    1 | 2 => @beat(worker)
    3 => {
      now += 100ms * rng.below(4)
      @tick(now)
    }
    else => {
      age = if rng.chance(0.8) { rng.below(4) } else { rng.below(@network.sent_count + 1) }
      if Size.of(@network.sent_count - 1 - age) is some(id) { @deliver(id, now) }
    }
  }
}

// One heartbeat of a perfect network, in which only worker 0 is still alive.
fn Cluster.take_fair_round(edit self, now: Duration) {
  var next = @network.sent_count
  _ = @read_next(0)
  @beat(0)
  @tick(now)
  while next < @network.sent_count {
    @deliver(next, now)
    next += 1
  }
}

// Looks at the whole store, including what the coordinator hasn't heard of.
fn Cluster.stored_starts(self) -> List<Size> {
  @store.checkpoints.values().flat_map(it => it.lines.map(line => line.start)).sorted()
}

test "whatever happens first, one survivor finishes with each line stored once" (seed: u64) {
  var cluster = Cluster(copy text.bytes, 3, 2, 1), rng = random.new(seed), now = 0s
  for _ in 0..rng.below(800) {
    cluster.take_any_step(edit rng, edit now)
    for id, checkpoint in cluster.store.checkpoints {
      task = cluster.coordinator.ledger.tasks[id]
      expect task.saved <= checkpoint.saved <= task.end
    }
  }

  for _ in 0..1000 {
    if cluster.coordinator.ledger.is_complete() { break }
    now += 100ms
    cluster.take_fair_round(now)
  }

  expect cluster.coordinator.ledger.is_complete()

  // Stragglers change nothing afterward.
  for _ in 0..100 { cluster.take_any_step(edit rng, edit now) }
  expect cluster.stored_starts() == [0, 2, 3, 24, 28, 36, 38, 51, 53]
  expect cluster.conclude(Catalog()).lines == feed.read_all(text)
}

test "nothing is removed until the coordinator has heard that the last line is saved" {
  catalog = changes.catalog_of(feed.read_all(listing("b") + listing("gone")))
  var cluster = Cluster((listing("a") + listing("b")).into_bytes(), 1, 1, none), now = 0s
  while not cluster.coordinator.ledger.is_complete() {
    expect cluster.conclude(catalog).changes.removed.is_empty()
    now += 100ms
    cluster.take_fair_round(now)
  }

  expect cluster.conclude(catalog).changes.removed == ["gone"]
}
