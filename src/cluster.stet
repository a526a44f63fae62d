// Wires the nodes to the network. Each method is one step of one node, and the caller chooses their
// order. A worker that has crashed is one that never gets another step.
import ./changes { Catalog, Changes }
import ./coordinator { Coordinator, MinTail }
import ./feed { Line }
import ./ledger { WorkerId }
import ./network { MessageId, Network }
import ./store { Store }
import ./worker { Worker }

pub type Cluster {
  pub readonly bytes: List<u8>,
  pub readonly coordinator: Coordinator,
  pub readonly workers: List<Worker>,
  pub readonly store: Store,
  pub readonly network: Network,
}

pub data Outcome { lines: List<Line>, changes: Changes }

pub fn Cluster.new(
  take bytes: List<u8>,
  worker_count: Size,
  share_count: Size,
  min_tail: MinTail?,
) -> Cluster {
  require share_count >= 1

  coordinator = Coordinator(bytes.size, share_count, min_tail)
  workers = List.filled_by(worker_count, id => Worker(Size(id)))
  Cluster { bytes, coordinator, workers, store: Store(), network: Network() }
}

// Returns the line that the worker has taken up, if any.
pub fn Cluster.read_next(edit self, worker: WorkerId) -> Line? {
  @workers[worker].read_next(@bytes)
}

pub fn Cluster.beat(edit self, worker: WorkerId) {
  if @workers[worker].commit() is some(commit) { @network.send(commit) }
  @network.send(@workers[worker].report())
}

pub fn Cluster.tick(edit self, now: Duration) {
  for seal in take @coordinator.tick(now) { @network.send(seal) }
}

pub fn Cluster.deliver(edit self, id: MessageId, now: Duration) {
  require @network.in_flight.has(id)

  match @network.in_flight[id] {
    :report(worker, progress) => {
      if progress is some(news) { @coordinator.note_progress(worker, news) }
      if @coordinator.direct(worker, progress?.task, now) is some(order) { @network.send(order) }
    }
    :sealed(task, saved) => @coordinator.note_seal(task, saved)
    :assign(worker, assignment) => @workers[worker].accept(assignment)
    :split(worker, task, at) => @network.send(@workers[worker].split(task, at))
    :committed(worker, task, saved) => {
      if @workers[worker].confirm(task, saved) is some(report) { @network.send(report) }
    }
    :refused(worker, task) => @workers[worker].abandon(task)
    :commit(worker, batch) => @network.send(@store.commit(worker, batch))
    :seal(task, start) => @network.send(@store.seal(task, start))
  }
}

pub fn Cluster.forget(edit self, id: MessageId) { @network.forget(id) }

// Collects from the store the lines that the coordinator knows to be saved, in the feed's order.
fn Cluster.imported_lines(self) -> List<Line> {
  var lines = List<Line>()
  for id, task in @coordinator.ledger.tasks {
    if @store.checkpoints.get(id) is some(checkpoint) {
      lines.append(feed.within(checkpoint.lines, task.start, task.saved))
    }
  }

  lines.sort_by_int(line => line.start)
  lines
}

// Says how the catalog should change, if the import stops here.
pub fn Cluster.conclude(self, catalog: Catalog) -> Outcome {
  lines = @imported_lines()
  found = changes.compare(catalog, lines, @coordinator.ledger.is_complete())
  Outcome { lines, changes: found }
}
