import ./changes { Catalog }
import ./feed
import ./fixtures { listing }
import ./generators { Ending, Mishap, Supply }

fn lopsided() -> List<u8> { fixtures.lopsided(200, slow_count: 40).into_bytes() }

fn Simulation.lines(self) -> List<Line> { @cluster.conclude(Catalog()).lines }

test "idle workers take over a slow stretch, and more than halve the time" {
  alone = run(lopsided(), Plan { min_tail: none })
  helped = run(lopsided(), Plan { min_tail: 64 })
  expect alone.cluster.coordinator.ledger.tasks.size == 4
  expect helped.now * 2 < alone.now
  expect helped.lines() == feed.read_all(lopsided())
  expect helped.cluster.coordinator.ledger.tasks.any(task => {
    task.origin is :tail(_) and lopsided()[task.start - 1] != '\n'
  })
}

test "a line that takes longer than the coordinator's patience isn't taken for a crash" {
  ledger = run(listing("a", 100, 500).into_bytes(), Plan {}).cluster.coordinator.ledger
  expect not ledger.tasks.any(task => task.origin is :leftover(_))
}

test "a seed repeats its run" {
  plan = Plan { loss: 30, repeats: 30 }
  tasks = run(lopsided(), plan).cluster.coordinator.ledger.tasks
  expect run(lopsided(), plan).cluster.coordinator.ledger.tasks == tasks
  expect run(lopsided(), Plan { ..plan, seed: 2 }).cluster.coordinator.ledger.tasks != tasks
}

test "the worst network that's allowed still finishes" {
  plan = Plan { loss: 90, repeats: 100, max_delay: 10s, min_tail: 1 }
  expect run(lopsided(), plan).lines() == feed.read_all(lopsided())
}

test "a feed may be empty, or shorter than the number of workers" {
  text = each("", "\n", "x")
  expect run(copy text.bytes, Plan {}).lines() == feed.read_all(text)
}

fn Simulation.leftovers(self) -> Int {
  @cluster.coordinator.ledger.tasks.count(task => task.origin is :leftover(_))
}

test "a newcomer carries on from a crashed worker's saved position" {
  crashes = [Crash { worker: 0, at: 3s }]
  simulation = run(lopsided(), Plan { workers: 1, crashes, joins: [10s] })
  [first, rest] = simulation.cluster.coordinator.ledger.tasks else panic("expected two tasks")
  expect first.reader == 0 and first.end > 0
  expect rest.reader == 1 and rest.origin == :leftover(0) and rest.start == first.end
  expect simulation.lines() == feed.read_all(lopsided())
}

test "a worker that comes back after its range was rescued imports nothing twice" {
  isolations = [Isolation { worker: 0, from: 500ms, until: 2500ms }]
  simulation = run(lopsided(), Plan { workers: 2, min_tail: none, isolations })
  expect simulation.leftovers() == 1
  expect simulation.cluster.store.checkpoints.values().sum(it => it.lines.size) == 200
  expect simulation.lines() == feed.read_all(lopsided())
}

test "an import that's stopped, or has no workers left, keeps its lines and removes nothing" {
  // At 3s the 14th line is saved, but not yet reported. Only a seal finds that out.
  (plan, line_count) = each(
    (Plan { workers: 1, deadline: 3s }, 13),
    (Plan { workers: 1, crashes: [Crash { worker: 0, at: 3s }] }, 14),
  )

  catalog = changes.catalog_of(feed.read_all(listing("h199") + listing("gone")))
  outcome = run(lopsided(), plan).cluster.conclude(catalog)
  expect outcome.lines == feed.read_all(lopsided())[..line_count]
  expect outcome.changes.removed.is_empty() and outcome.changes.doubt == :unread_bytes
}

test "the next run reads again a line that was saved but not reported by the deadline" {
  first = run(lopsided(), Plan { workers: 1, deadline: 3s })
  expect first.cluster.store.checkpoints[0].lines.size == 14 and first.lines().size == 13

  second = run(lopsided(), Plan { workers: 1 }, first.cluster.history())
  expect second.cluster.store.checkpoints[0].lines == feed.read_all(lopsided())[13..]
  expect second.lines() == feed.read_all(lopsided())
}

test "a range that was carried over is split and rescued like any other" {
  history = run(lopsided(), Plan { workers: 1, deadline: 1s }).cluster.history()
  second = run(lopsided(), Plan { max_delay: 0s, crashes: [Crash { worker: 0, at: 1s }] }, history)
  tasks = second.cluster.coordinator.ledger.tasks
  expect tasks[0].origin == :carried_over and tasks[0].reader == 0
  expect tasks[1].origin == :tail(0) and tasks.any(task => task.origin == :leftover(0))
  expect second.lines() == feed.read_all(lopsided())
}

// The tests above would still pass if the faults never happened. These check that they do.
test "the network loses, repeats and delays as many messages as the plan says" {
  var simulation = prepare([], Plan { loss: 30, repeats: 20, max_delay: 1s })
  for id in 0..10_000 {
    simulation.cluster.beat(0)
    simulation.dispatch(id)
  }

  arrivals = simulation.events.unordered().filter_map(event => {
    if event.action is :arrive(id, _) { some((id, event.at)) } else { none }
  })

  var delays = List<Duration>(), repeat_delays = List<Duration>()
  for copies in arrivals.sorted().chunks_by(arrival => arrival.0) {
    delays.push(copies[0].1)
    if copies is [first, second] { repeat_delays.push(second.1 - first.1) }
  }

  // Each margin is about four standard deviations.
  expect (simulation.lost_count - 3000).abs() < 180 and (repeat_delays.size - 1400).abs() < 140
  expect delays.size + simulation.lost_count == 10_000
  for waits in [delays.sorted(), repeat_delays.sorted()] {
    expect waits[0] < 10ms and 990ms < waits[waits.size - 1] <= 1s
    expect 450ms < waits[waits.size / 2] < 550ms
  }
}

test "an isolated worker's messages are lost both ways, until the isolation ends" {
  (now, is_lost) = each((999ms, false), (1s, true), (1999ms, true), (2s, false))
  isolations = [Isolation { worker: 0, from: 1s, until: 2s }]
  var simulation = prepare(lopsided(), Plan { isolations })
  simulation.now = now

  // Message 0 is the worker's report, and message 1 is the assignment that answers it.
  simulation.cluster.beat(0)
  simulation.cluster.deliver(0, now)
  simulation.dispatch(0)
  simulation.arrive(1)
  simulation.retire(1)
  expect simulation.cluster.network.in_flight.has(0) == not is_lost
  expect (simulation.cluster.workers[0].job is none) == is_lost
  expect simulation.lost_count == if is_lost { 2 } else { 0 }
}

test "a newcomer starts at its time, and no sooner" {
  plan = Plan { workers: 1, max_delay: 0s, crashes: [Crash { worker: 0, at: 0s }], joins: [10s] }
  expect run(listing("a").into_bytes(), plan).now == 10200ms
}

test "a line takes 1 ms, and 20 ms more for each photo" {
  lines = feed.read_all(listing("a") + listing("b", 100, 3) + "\noops")
  expect lines.map(import_time) == [1ms, 61ms, 1ms, 1ms]
}

test "a repeated message to a crashed worker is lost once" {
  crashes = [Crash { worker: 0, at: 1us }]
  simulation = run(lopsided(), Plan { workers: 1, repeats: 100, crashes, deadline: 1s })

  // Its one report arrives twice, and is answered each time.
  expect (simulation.lost_count, simulation.cluster.network.sent_count) == (2, 3)
}

fn Plan.can_reach(self, node: Node, at: Duration) -> Bool {
  :worker(worker) = node else return true
  @crashes.all(it => it.worker != worker or at < it.at)
    and @isolations.all(it => it.worker != worker or at < it.from or it.until <= at)
}

test "a message counts as lost just if no copy has arrived, and none is on its way" (
  supply: Supply,
  seed: u64,
  mishaps: List<Mishap>,
  ending: Ending?,
) {
  var plan = generators.plan_of(seed, mishaps)
  if ending is some(how) { plan = generators.cut_short(plan, supply, how) }
  var simulation = prepare(supply.to_bytes(), plan), not_lost = Set<MessageId>()
  loop {
    event = simulation.events.peek() else panic("there's always a tick to come")
    if event.action is :arrive(id, _) {
      (_, recipient) = simulation.cluster.network.in_flight[id].route()
      if plan.can_reach(recipient, event.at) { not_lost.add(id) }
    }

    if not simulation.step() { break }
  }

  not_lost.extend(simulation.cluster.network.in_flight.keys())
  expect simulation.lost_count == simulation.cluster.network.sent_count - not_lost.size
}

test "requests for a tail that overtake each other leave no sliver" {
  plan = Plan { min_tail: 400, max_delay: 1s, seed: u64(each(1..=10)) }
  tasks = run(lopsided(), plan).cluster.coordinator.ledger.tasks
  expect tasks.filter(task => task.origin is :tail(_) and task.end - task.start < 400) == []
}

test "whatever the network does, each tail is at least the minimum when it's given away" (
  seed: u64,
  mishaps: List<Mishap>,
  min_tail_choice: u8,
  delay_choice: u8,
) {
  min_tail = 1 + 2 * Int(min_tail_choice)
  plan = Plan { ..generators.plan_of(seed, mishaps), min_tail, max_delay: 10ms * Int(delay_choice) }
  var simulation = prepare(lopsided(), plan), seen: Size = 0
  while simulation.step() {
    for task in simulation.cluster.coordinator.ledger.tasks[seen..] {
      if task.origin is :tail(_) { expect task.end - task.start >= min_tail }
      seen += 1
    }
  }
}
