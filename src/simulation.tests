import ./changes { Catalog }
import ./feed
import ./fixtures { listing }

// 200 hotels, of which the first 40 take 200 times as long as the rest.
fn lopsided() -> List<u8> {
  List.filled_by(200, n => listing("h{n}", 100, if n < 40 { 10 } else { 0 })).join("").into_bytes()
}

fn Simulation.lines(self) -> List<Line> { @cluster.conclude(Catalog()).lines }

test "idle workers take over a slow stretch, and more than halve the time" {
  alone = run(lopsided(), Plan { min_tail: none })
  helped = run(lopsided(), Plan { min_tail: 64 })
  expect alone.cluster.coordinator.ledger.tasks.size == 4
  expect helped.now * 2 < alone.now
  expect helped.lines() == feed.read_all(lopsided())
  expect helped.cluster.coordinator.ledger.tasks.any(task => {
    task.origin is :tail(_) and lopsided()[task.start - 1] != '\n'
  })
}

test "a line that takes longer than the coordinator's patience isn't taken for a crash" {
  ledger = run(listing("a", 100, 500).into_bytes(), Plan {}).cluster.coordinator.ledger
  expect not ledger.tasks.any(task => task.origin is :leftover(_))
}

test "a seed repeats its run" {
  plan = Plan { loss: 30, repeats: 30 }
  tasks = run(lopsided(), plan).cluster.coordinator.ledger.tasks
  expect run(lopsided(), plan).cluster.coordinator.ledger.tasks == tasks
  expect run(lopsided(), Plan { ..plan, seed: 2 }).cluster.coordinator.ledger.tasks != tasks
}

test "the worst network that's allowed still finishes" {
  plan = Plan { loss: 90, repeats: 100, max_delay: 10s, min_tail: 1 }
  expect run(lopsided(), plan).lines() == feed.read_all(lopsided())
}

test "a feed may be empty, or shorter than the number of workers" {
  text = each("", "\n", "x")
  expect run(copy text.bytes, Plan {}).lines() == feed.read_all(text)
}
