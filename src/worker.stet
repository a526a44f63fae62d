// The node that reads a byte range, commits its lines to the store, and gives away its unread tail
// when it's asked to. It keeps nothing through a crash.
import ./feed { Line }
import ./ledger { TaskId, WorkerId }
import ./messages { Assignment, Batch, Message, Progress, Tail }

// A worker pauses at this many, so that a silent store doesn't make its batches grow without end.
const max_unsaved_lines = 1000

// One task's positions, in the order `saved <= imported <= reached <= end`.
pub data Job {
  task: TaskId,
  saved: Size,          // The store has confirmed the lines that start before this.
  imported: Size,       // Those before this are ready to commit, and may have been sent.
  reached: Size,        // Those before this are ours for good, including the one in hand.
  end: Size,            // The line that crosses this is ours too.
  unsaved: List<Line>,  // The lines that start in `saved..reached`.
}

pub spec fn is_in_order(job: Job) -> Bool { job.saved <= job.imported <= job.reached <= job.end }

pub type Worker {
  pub readonly id: WorkerId,
  pub readonly job: Job? = none,
  pub readonly first_new_task: TaskId = 0,
}
  claim if @job is some(job) { is_in_order(job) and job.task < @first_new_task }

  // While it's on a task, it lets go of no byte that it has reached.
  claim every method {
    if old @job is some(was) and @job is some(job) and job.task == was.task {
      was.reached <= job.reached
    }
  }

pub fn Worker.new(id: WorkerId) -> Worker { Worker { id } }

// An old assignment is ignored, since taking it again would take back a tail that was given away.
pub fn Worker.accept(edit self, assignment: Assignment) {
  require assignment.start <= assignment.end

  Assignment { task, start, end } = assignment
  if task < @first_new_task { return }
  @first_new_task = task + 1
  @job = Job { task, saved: start, imported: start, reached: start, end, unsaved: [] }
}

// Finishes the line in hand, and takes up the next. Returns that line, or none if there's nothing
// to read for now.
pub fn Worker.read_next(edit self, bytes: [u8]) -> Line? {
  // A line counts as reached as soon as it's begun, so no split can take it.
  claim if result is some(line) {
    old @job is some(was) and @job is some(job) and was.reached <= line.start < job.reached
  }

  edit job = @job else return none
  job.imported = job.reached
  if job.reached == job.end or job.unsaved.size >= max_unsaved_lines { return none }

  start = feed.next_line_start(bytes, job.reached, job.end)
  if start == job.end {
    // The whole range lies inside a line that belongs to an earlier one.
    job.reached = job.end
    job.imported = job.end
    return none
  }

  line = feed.read_line(bytes, start)
  job.unsaved.push(line)
  job.reached = min(line.end, job.end)
  line
}

// Gives up the tail, unless it has begun a line there, or has given part of it away already, which
// may have left only a sliver. Either way, it reports.
pub fn Worker.split(edit self, task: TaskId, tail: Tail) -> Message {
  // SPEC.md's second rule: it keeps every line that it has committed, sent or begun.
  claim if old @job is some(was) {
    @job is some(job) and job == Job { ..was, end: job.end } and was.reached <= job.end <= was.end
  }

  // It does give away a tail that it has all of and hasn't reached, and it gives nothing else.
  claim if old @job is some(was) {
    is_free = was.task == task and was.reached <= tail.start < tail.end and tail.end == was.end
    @job?.end == if is_free { tail.start } else { was.end }
  }

  if edit @job is some(job)
      and job.task == task
      and job.end == tail.end
      and job.reached <= tail.start < tail.end {
    job.end = tail.start
  }

  @report()
}

// Notes the store's answer to a commit. If that finishes the task, it says so at once.
pub fn Worker.confirm(edit self, task: TaskId, saved: Size) -> Message? {
  proved require if @job is some(job) and job.task == task { saved <= job.imported }

  edit job = @job else return none
  if job.task != task or saved <= job.saved { return none }
  job.saved = saved
  job.unsaved = feed.within(job.unsaved, saved, job.reached)
  if saved == job.end { @report() } else { none }
}

// The store has sealed this task, so someone else will read the rest.
pub fn Worker.abandon(edit self, task: TaskId) {
  if @job is some(job) and job.task == task { @job = none }
}

// Sent on each heartbeat.
pub fn Worker.report(self) -> Message {
  job = @job else return :report(@id, none)
  :report(@id, Progress { task: job.task, saved: job.saved, reached: job.reached, end: job.end })
}

// Sent on each heartbeat too, with all that's imported but not yet confirmed.
pub fn Worker.commit(self) -> Message? {
  job = try @job
  if job.saved == job.imported { return none }
  lines = feed.within(job.unsaved, job.saved, job.imported)
  :commit(@id, Batch { task: job.task, from: job.saved, to: job.imported, lines })
}
