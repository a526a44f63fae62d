// An account of who did what in a run, from its messages and its store. It never sees the ledger.
import ./history { History }
import ./ledger { TaskId, WorkerId }
import ./messages { Assignment, Message }
import ./network { MessageId }
import ./simulation { Plan, Simulation }
import ./store { Store }

// The range that a task's worker was first told to read.
type Grant { task: TaskId, worker: WorkerId, start: Size, end: Size }

// What one commit added to the store.
pub data Saving { task: TaskId, worker: WorkerId, from: Size, to: Size, line_count: Int }

pub type Witness {
  pub readonly savings: List<Saving> = [],
  senders: Map<MessageId, WorkerId> = Map(),
  grants: Map<TaskId, Grant> = Map(),
  heard_positions: Map<TaskId, Size> = Map(),

  // Whether a report or a seal first told the coordinator that a task ends at a byte.
  handovers: Map<(TaskId, Size), Text> = Map(),
}

pub fn Witness.new() -> Witness { Witness {} }

// The sender is the worker whose step it was, whatever name is in the message.
fn Witness.see_sent(edit self, id: MessageId, worker: WorkerId) { @senders[id] = worker }

fn Witness.see_assignment(edit self, worker: WorkerId, assignment: Assignment) {
  Assignment { task, start, end } = assignment
  _ = @grants.get_or_insert(task, Grant { task, worker, start, end })
}

fn Witness.see_arrival(edit self, message: Message) {
  match message {
    :report(_, some(progress)) => @hear(progress.task, progress.saved, progress.end, "given by")
    :sealed(task, saved) => @hear(task, saved, saved, "rescued from")
    else => {}
  }
}

fn Witness.hear(edit self, task: TaskId, saved: Size, end: Size, handover: Str) {
  edit heard = @heard_positions.get_or_insert(task, saved)
  heard = max(heard, saved)
  _ = @handovers.get_or_insert((task, end), handover)
}

// Credits all that's new in the store to the sender of the message that has just arrived.
fn Witness.see_store(edit self, store: Store, after: MessageId) {
  for task, checkpoint in store.checkpoints {
    earlier = @savings.filter(saving => saving.task == task)
    from = earlier.last()?.to else @grants.get(task)?.start else checkpoint.saved
    line_count = checkpoint.lines.size - earlier.sum(saving => saving.line_count)
    if checkpoint.saved != from or line_count != 0 {
      @savings.push(Saving {
        task,
        worker: @senders[after],
        from,
        to: checkpoint.saved,
        line_count,
      })
    }
  }
}

// The savings that the coordinator has been told of, in the feed's order.
pub fn Witness.heard_savings(self) -> List<Saving> {
  heard = @savings.filter(saving => saving.to <= (@heard_positions.get(saving.task) else 0))
  heard.sorted_by(saving => saving.from)
}

// Says who had a task's bytes just before, and how they came to change hands. Returns none if
// nobody in this run had them.
pub fn Witness.source_of(self, task: TaskId) -> Text? {
  start = @grants[task].start
  holders = @grants.values().filter(it => it.task < task and it.start <= start < it.end)
  previous = try holders.max_by(it => it.task)
  "{@handovers[(previous.task, start)]} worker {previous.worker + 1}"
}

// A step forgets a lost answer at once, so this asks a copy of the cluster beforehand.
fn answer_to(id: MessageId, run: Simulation) -> Message? {
  var cluster = copy run.cluster
  cluster.deliver(id, run.events.peek()?.at else run.now)
  cluster.network.in_flight.get(run.cluster.network.sent_count)
}

// Runs as `simulation.run` does, and shows the witness each message as it's sent and as it arrives.
pub fn run_watched(
  bytes: [u8],
  plan: Plan,
  edit witness: Witness,
  history: History? = none,
) -> Simulation {
  var run = simulation.prepare(bytes, plan, history)
  loop {
    action = run.events.peek()?.action else panic("there's always a tick to come")
    sent_before = run.cluster.network.sent_count
    if action is :arrive(id, _) {
      witness.see_arrival(run.cluster.network.in_flight[id])
      if answer_to(id, run) is some(:assign(worker, order)) {
        witness.see_assignment(worker, order)
      }
    }

    if not run.step() { return run }
    if action is :beat(worker) {
      for id in sent_before..run.cluster.network.sent_count { witness.see_sent(id, worker) }
    }

    if action is :arrive(id, _) { witness.see_store(run.cluster.store, after: id) }
  }
}
