// Runs a cluster in simulated time, on an unreliable network. The same plan gives the same run.
import random
import ./cluster { Cluster }
import ./coordinator { MinTail, heartbeat }
import ./faults { Crash, Isolation, Offset }
import ./feed { Line }
import ./history { History }
import ./ledger { WorkerId }
import ./messages { Node }
import ./network { MessageId }

pub type WorkerCount = Int where 1 <= it <= 1000
pub type Percent = Int where 0 <= it <= 100
pub type Loss = Int where 0 <= it <= 90  // An import has to be able to finish.
pub type Delay = Duration where 0s <= it <= 10s, "must be 0s to 10s"

pub data Plan {
  workers: WorkerCount = 4,
  min_tail: MinTail? = 256,
  seed: u64 = 1,
  max_delay: Delay = 40ms,
  loss: Loss = 0,
  repeats: Percent = 0,
  joins: List<Offset> = [],  // Each brings one more worker, numbered after the others.
  crashes: List<Crash> = [],
  isolations: List<Isolation> = [],
  deadline: Offset? = none,
}

pub fn Plan.total_workers(self) -> Size { @workers + @joins.size }

// Whether each fault is for a worker that exists.
pub fn Plan.is_valid(self) -> Bool {
  @crashes.all(crash => crash.worker < @total_workers())
    and @isolations.all(isolation => isolation.worker < @total_workers())
}

pub type Action =
  | read(WorkerId)
  | beat(WorkerId)
  | crash(WorkerId)
  | tick
  | stop
  | arrive(MessageId, is_last_copy: Bool)

// `order` breaks ties, first come first served.
pub data Event { at: Duration, order: Int, action: Action }

fn is_earlier(a: Event, b: Event) -> Bool { (a.at, a.order) < (b.at, b.order) }

pub type Simulation {
  pub readonly cluster: Cluster,
  pub readonly now: Duration = 0s,
  pub readonly lost_count: Int = 0,
  pub readonly crashed: Set<WorkerId> = Set(),
  pub readonly events: Heap<Event> = Heap(),
  plan: Plan,
  rng: random.Rng,
  is_reading: List<Bool>,
  event_count: Int = 0,
  dispatched_count: Size = 0,
  received: Set<MessageId> = Set(),  // Those in flight of which a copy has been delivered.
}

// Photos are what make some stretches of a feed slow.
fn import_time(line: Line) -> Duration {
  if line.entry is :hotel(hotel) { 1ms + 20ms * hotel.photos.size } else { 1ms }
}

// Runs until every byte is accounted for, the deadline comes, or every worker has crashed and the
// coordinator has learned how far each got. With a history, it reads only what that left unread.
pub fn run(take bytes: List<u8>, plan: Plan, history: History? = none) -> Simulation {
  require plan.is_valid()
  claim result.cluster.bytes == old bytes and result.cluster.begins_from(history)

  var simulation = prepare(bytes, plan, history)
  while simulation.step() {}
  simulation
}

// `run` is this and then `step`, which tests also call by themselves, to watch a run.
pub fn prepare(take bytes: List<u8>, plan: Plan, history: History? = none) -> Simulation {
  claim result.cluster.bytes == old bytes and result.cluster.begins_from(history)

  var simulation = Simulation {
    cluster: Cluster(bytes, plan.total_workers(), plan.workers, plan.min_tail, history),
    plan,
    rng: random.new(plan.seed),
    is_reading: List.filled(plan.total_workers(), false),
  }

  if plan.deadline is some(deadline) { simulation.schedule(deadline, :stop) }
  for crash in plan.crashes { simulation.schedule(crash.at, :crash(crash.worker)) }
  for worker in 0..plan.workers { simulation.schedule(0s, :beat(worker)) }
  for index, at in plan.joins { simulation.schedule(at, :beat(plan.workers + index)) }
  simulation.schedule(0s, :tick)
  simulation
}

// Returns false once the run is over.
pub fn Simulation.step(edit self) -> Bool {
  event = @events.pop(is_earlier) else panic("the coordinator always has a tick to come")
  @now = event.at
  match event.action {
    :read(worker) | :beat(worker) if @crashed.has(worker) => {}
    :read(worker) => @read(worker)
    :beat(worker) => {
      @cluster.beat(worker)
      @schedule(heartbeat, :beat(worker))
    }
    :crash(worker) => @crashed.add(worker)
    :stop => return false
    :tick => {
      if @cluster.coordinator.ledger.is_complete() or @is_hopeless() { return false }
      @cluster.tick(@now)
      @schedule(heartbeat, :tick)
    }
    :arrive(id, is_last_copy) => {
      @arrive(id)
      if is_last_copy { @retire(id) }
    }
  }

  while @dispatched_count < @cluster.network.sent_count {
    @dispatch(@dispatched_count)
    @dispatched_count += 1
  }

  true
}

fn Simulation.is_hopeless(self) -> Bool {
  @crashed.size == @plan.total_workers() and not @cluster.coordinator.is_waiting()
}

fn Simulation.is_cut_off(self, node: Node) -> Bool {
  :worker(worker) = node else return false
  @crashed.has(worker)
    or @plan.isolations.any(it => it.worker == worker and it.from <= @now < it.until)
}

fn Simulation.schedule(edit self, wait: Duration, action: Action) {
  @events.push(Event { at: @now + wait, order: @event_count, action }, is_earlier)
  @event_count += 1
}

fn Simulation.read(edit self, worker: WorkerId) {
  taken = @cluster.read_next(worker)
  @is_reading[worker] = taken is not none
  if taken is some(line) { @schedule(import_time(line), :read(worker)) }
}

// Decides the fate of a message that has just been sent.
fn Simulation.dispatch(edit self, id: MessageId) {
  (sender, _) = @cluster.network.in_flight[id].route()
  if @is_cut_off(sender) or @rng.below(100) < @plan.loss { return @retire(id) }

  var wait = @draw_delay()
  if @rng.below(100) < @plan.repeats {
    @schedule(wait, :arrive(id, is_last_copy: false))
    wait += @draw_delay()
  }

  @schedule(wait, :arrive(id, is_last_copy: true))
}

fn Simulation.draw_delay(edit self) -> Duration { 1us * @rng.between(0, @plan.max_delay.micros()) }

fn Simulation.arrive(edit self, id: MessageId) {
  (_, recipient) = @cluster.network.in_flight[id].route()
  if @is_cut_off(recipient) { return }

  @received.add(id)
  @cluster.deliver(id, @now)

  // The message may have given a waiting worker something to read.
  if recipient is :worker(worker) and not @is_reading[worker] { @read(worker) }
}

// No more copies of this message will come. It's lost if none was delivered.
fn Simulation.retire(edit self, id: MessageId) {
  if not @received.swap_remove(id) { @lost_count += 1 }
  @cluster.forget(id)
}
