// Wires the nodes to the network. Each method is one step of one node, and the caller chooses their
// order. A worker that has crashed is one that never gets another step.
import ./changes { Catalog, Changes, has_in, is_in }
import ./coordinator { Coordinator, MinTail }
import ./feed { Line, are_in_order, are_true_to, copies, starts_line }
import ./history { History, includes }
import ./hotel { Hotel }
import ./ledger { Ledger, TaskId, WorkerId, has_saved }
import ./network { MessageId, Network }
import ./safety { Facts, Promise, is_message_sound, is_task_sound, is_worker_sound }
import ./store { Store }
import ./worker { Worker }

pub type Cluster {
  pub readonly bytes: List<u8>,
  pub readonly coordinator: Coordinator,
  pub readonly workers: List<Worker>,
  pub readonly store: Store,
  pub readonly network: Network,
  promises: ProofOnly<SpecMap<TaskId, Promise>> = proof_only(SpecMap()),
}
  claim @coordinator.ledger.feed_size == @bytes.size

  // After any steps in any order, the store has each line at most once, in the task that holds its
  // first byte. So no saved line is in a range that was given away. safety.stet has the details.
  claim every id: TaskId { is_task_sound(@facts(), id) }
  claim every id, worker in @workers { worker.id == id and is_worker_sound(@facts(), worker) }
  claim every _, message in @network.in_flight { is_message_sound(@facts(), message) }

  claim every method {
    @coordinator.ledger.earlier == old @coordinator.ledger.earlier
  }

spec fn Cluster.facts(self) -> Facts {
  Facts {
    bytes: @bytes,
    earlier: @coordinator.ledger.earlier,
    tasks: @coordinator.ledger.tasks,
    checkpoints: @store.checkpoints,
    promises: @promises,
  }
}

// Brings the promise for a worker's task up to date, after a step that may have moved it.
spec fn with_promise(
  promises: SpecMap<TaskId, Promise>,
  worker: Worker,
) -> SpecMap<TaskId, Promise> {
  job = worker.job else return promises
  promises.with_entry(job.task, Promise { imported: job.imported, end: job.end })
}

pub data Outcome { lines: List<Line>, changes: Changes }

// What counts as read by earlier runs is just what this history shows as read.
pub spec fn Cluster.begins_from(self, history: History?) -> Bool {
  every byte: Int {
    @coordinator.ledger.was_read_earlier(byte)
      == (history is some(past) and past.shows_as_read(byte))
  }
}

// With a history, it carries on from there, and there are no first shares.
pub fn Cluster.new(
  take bytes: List<u8>,
  worker_count: Size,
  share_count: Size,
  min_tail: MinTail?,
  history: History? = none,
) -> Cluster {
  require share_count >= 1
  require if history is some(past) { past.feed_size == bytes.size }
  claim result.bytes == old bytes and result.begins_from(history)

  ledger = if history is some(past) { Ledger.resume(past) } else { Ledger(bytes.size, share_count) }
  coordinator = Coordinator(ledger, min_tail)
  workers = List.filled_by(worker_count, id => Worker(Size(id)))
  Cluster { bytes, coordinator, workers, store: Store(), network: Network() }
}

// Returns the line that the worker has taken up, if any.
pub fn Cluster.read_next(edit self, worker: WorkerId) -> Line? {
  // No worker reads a line that an earlier run did, even one whose range has been taken away.
  claim if result is some(line) { not @coordinator.ledger.was_read_earlier(line.start) }

  line = @workers[worker].read_next(@bytes)
  @promises = proof_only(with_promise(@promises, @workers[worker]))
  line
}

pub fn Cluster.beat(edit self, worker: WorkerId) {
  // A worker commits in its own name, and only to a task of which the ledger says it's the reader.
  claim every id, message in @network.in_flight {
    if message is :commit(from, batch) and (old @network.in_flight).get(id) != message {
      from == worker and @coordinator.ledger.tasks.get(batch.task)?.reader == worker
    }
  }

  if @workers[worker].commit() is some(commit) { @network.send(commit) }
  @network.send(@workers[worker].report())
}

pub fn Cluster.tick(edit self, now: Duration) { @network.send_all(@coordinator.tick(now)) }

pub fn Cluster.deliver(edit self, id: MessageId, now: Duration) {
  require @network.in_flight.has(id)

  match @network.in_flight[id] {
    :report(worker, progress) => {
      if progress is some(news) { @coordinator.note_progress(worker, news) }
      if @coordinator.direct(worker, progress?.task, now) is some(order) { @network.send(order) }
    }
    :sealed(task, saved) => @coordinator.note_seal(task, saved)
    :assign(worker, assignment) => {
      @workers[worker].accept(assignment)
      @promises = proof_only(with_promise(@promises, @workers[worker]))
    }
    :split(worker, task, tail) => {
      @network.send(@workers[worker].split(task, tail))
      @promises = proof_only(with_promise(@promises, @workers[worker]))
    }
    :committed(worker, task, saved) => {
      if @workers[worker].confirm(task, saved) is some(report) { @network.send(report) }
    }
    :refused(worker, task) => @workers[worker].abandon(task)
    :commit(worker, batch) => @network.send(@store.commit(worker, batch))
    :seal(task, start) => @network.send(@store.seal(task, start))
  }
}

pub fn Cluster.forget(edit self, id: MessageId) { @network.forget(id) }

// What the map shows, and the next run carries on from.
pub fn Cluster.history(self) -> History {
  claim result.feed_size == @bytes.size
  claim every byte: Int {
    result.shows_as_read(byte) == @coordinator.ledger.covers(byte)
  }

  History.of(@coordinator.ledger)
}

// The lines that earlier runs imported. They follow from the feed's bytes, so no copy is kept.
fn Cluster.earlier_lines(self) -> List<Line> {
  claim are_true_to(result, @bytes)
  claim every at: Int {
    copies(result, at)
      == if starts_line(@bytes, at) {
        @coordinator.ledger.earlier.count(stretch => includes(stretch, at))
      } else {
        0
      }
  }

  var lines = List<Line>()
  for stretch in @coordinator.ledger.earlier {
    lines.append(feed.read_range(@bytes, stretch.start, stretch.end))
  }

  lines
}

// The earlier runs' lines, and those that the coordinator knows to be in the store, in the feed's
// order.
fn Cluster.imported_lines(self) -> List<Line> {
  claim are_true_to(result, @bytes)
  claim are_in_order(result)
  claim every at: Int {
    copies(result, at) == Int(starts_line(@bytes, at) and @coordinator.ledger.covers(at))
  }

  var lines = @earlier_lines()
  for id, task in @coordinator.ledger.tasks {
    invariant are_true_to(lines, @bytes)
    invariant every at: Int {
      copies(lines, at)
        == if starts_line(@bytes, at) {
          @coordinator.ledger.earlier.count(stretch => includes(stretch, at))
            + @coordinator.ledger.tasks[..id].count(done => has_saved(done, at))
        } else {
          0
        }
    }

    prove is_task_sound(@facts(), id)
    if @store.checkpoints.get(id) is some(checkpoint) {
      lines.append(feed.within(checkpoint.lines, task.start, task.saved))
    }
  }

  lines.sort_by_int(line => line.start)
  prove every at: Int { copies(lines, at) <= 1 }
  prove every later in 0..lines.size {
    every earlier in 0..later { lines[earlier].start != lines[later].start }
  } by {
    feed.single_copies_differ(lines, earlier, later)
  }

  lines
}

spec fn Cluster.is_covered(self) -> Bool {
  every byte in 0..@bytes.size { @coordinator.ledger.covers(byte) }
}

// The covered line that starts at this byte has this hotel, and no later covered line has its id.
spec fn Cluster.is_latest_at(self, at: Int, hotel: Frozen<Hotel>) -> Bool {
  @coordinator.ledger.covers(at)
    and feed.entry_at(@bytes, at) == :hotel(hotel)
    and every later in at + 1..@bytes.size {
      not (@coordinator.ledger.covers(later) and feed.lists_at(@bytes, later, hotel.id))
    }
}

pub spec fn Cluster.is_latest(self, hotel: Frozen<Hotel>) -> Bool {
  any at in 0..@bytes.size { @is_latest_at(at, hotel) }
}

// Every byte is covered, and this catalog has just the file's hotels, each as its last line gives
// it.
pub spec fn Cluster.is_whole_feed(self, catalog: Catalog) -> Bool {
  @is_covered()
    and (every id, hotel in catalog { hotel.id == id })
    and every hotel: Frozen<Hotel> { (catalog.get(hotel.id) == hotel) == @is_latest(hotel) }
}

spec fn Cluster.is_latest_in(self, hotel: Frozen<Hotel>, city: Text?) -> Bool {
  @is_latest(hotel) and is_in(hotel, city)
}

// Every byte is covered, and `saved` has the file's hotels in the city. Apart from those it's the
// same as `catalog`, less the city's hotels that are on no line of the file.
pub spec fn Cluster.is_city_applied(self, saved: Catalog, catalog: Catalog, city: Text?) -> Bool {
  @is_covered()
    and (every hotel: Frozen<Hotel> {
      if @is_latest_in(hotel, city) { saved.get(hotel.id) == hotel }
    })
    and every id: Text {
      is_absent = has_in(catalog, id, city) and not feed.lists(@bytes, id)
      (saved.get(id) is some(hotel) and hotel.id == id and @is_latest_in(hotel, city))
        or saved.get(id) == if is_absent { none } else { catalog.get(id) }
    }
}

spec fn Cluster.has_hotels(self, city: Text?) -> Bool {
  if city is none { return feed.has_hotels(@bytes) }
  any hotel: Frozen<Hotel> { @is_latest_in(hotel, city) }
}

// How many of the catalog's hotels in the city are on no line of the file.
spec fn Cluster.count_absent(self, catalog: Catalog, city: Text?) -> Int {
  catalog.count((id, hotel) => is_in(hotel, city) and not feed.lists(@bytes, id))
}

// The city has an absent hotel, the user set no limit, and all the cities' absent hotels are over
// the whole catalog's.
spec fn Cluster.is_over_whole_limit(
  self,
  catalog: Catalog,
  max_removals: Size?,
  city: Text?,
) -> Bool {
  city is not none
    and max_removals is none
    and @count_absent(catalog, city) > 0
    and @count_absent(catalog, none) > changes.removal_limit(catalog, none, none)
}

// There's no reason to withhold removals.
pub spec fn Cluster.may_remove(self, catalog: Catalog, max_removals: Size?, city: Text?) -> Bool {
  @is_covered()
    and feed.is_understood(@bytes)
    and @has_hotels(city)
    and @count_absent(catalog, city) <= changes.removal_limit(catalog, max_removals, city)
    and not @is_over_whole_limit(catalog, max_removals, city)
}

// Says how the catalog should change, if the import stops here. `changes.compare` makes its claims
// of any lines, and these make them of the feed's own bytes.
pub fn Cluster.conclude(
  self,
  catalog: Catalog,
  max_removals: Size? = none,
  city: Text? = none,
) -> Outcome {
  // Part 1 has the rules, which between them say what the result is.
  //
  // SPEC.md's first rule: each line is imported once if its first byte is covered, and otherwise
  // not at all. It's whole wherever the cuts fell, and in the file's order whoever read it first.
  claim every at: Int {
    copies(result.lines, at) == Int(starts_line(@bytes, at) and @coordinator.ledger.covers(at))
  }

  claim are_true_to(result.lines, @bytes)
  claim are_in_order(result.lines)

  // Each id's last covered line, if it's in the city, is an addition if the catalog lacks the id,
  // and a change if it differs from the catalog's. Nothing else is, and no id comes twice.
  claim every hotel: Frozen<Hotel> {
    result.changes.added.has(hotel) == (@is_latest_in(hotel, city) and not catalog.has(hotel.id))
  }

  claim every hotel: Frozen<Hotel> {
    result.changes.changed.has(hotel)
      == (@is_latest_in(hotel, city) and catalog.has(hotel.id) and catalog.get(hotel.id) != hotel)
  }

  claim changes.has_distinct_ids(result.changes.added)
  claim changes.has_distinct_ids(result.changes.changed)

  // There's a doubt whenever there should be, and at no other time.
  claim (result.changes.doubt is none) == @may_remove(catalog, max_removals, city)

  // It's true of the file and of what was covered, and names the first thing that's wrong.
  spec is_read = @is_covered() and feed.is_understood(@bytes)
  spec is_usable = is_read and @has_hotels(city)
  spec absent_count = @count_absent(catalog, city)
  spec limit = changes.removal_limit(catalog, max_removals, city)
  claim if result.changes.doubt is some(doubt) {
    match doubt {
      :unread_bytes => not @is_covered()
      :garbled_lines => @is_covered() and not feed.is_understood(@bytes)
      :no_hotels => is_read and not @has_hotels(city) and city is none
      :no_hotels_in_city => is_read and not @has_hotels(city) and city is not none
      :over_limit(count, named) =>
        is_usable and absent_count > limit and count == absent_count and named == limit
      :over_whole_limit(count, named) => is_usable
        and absent_count <= limit
        and @is_over_whole_limit(catalog, max_removals, city)
        and count == @count_absent(catalog, none)
        and named == changes.removal_limit(catalog, none, none)
    }
  }

  // With no doubt, each of the city's hotels that the file leaves out is removed, once. No other
  // is.
  claim every id: Text {
    result.changes.removed.count_of(id) == Int(
      result.changes.doubt is none and has_in(catalog, id, city) and not feed.lists(@bytes, id)
    )
  }

  // Part 2 has what follows from those rules, and would catch a mistake in one.
  //
  // SPEC.md's third rule: no hotel is removed until every byte is covered and every line
  // understood.
  claim if not result.changes.removed.is_empty() { @is_covered() and feed.is_understood(@bytes) }

  // A hotel that any line of the file lists is never removed.
  claim every id in result.changes.removed { not feed.lists(@bytes, id) }

  // Whatever the file says, no more hotels are removed than the user allowed. If they didn't say,
  // that's a tenth of the catalog's hotels in the city, or 10 if that's more.
  claim match max_removals {
    some(chosen) => result.changes.removed.size <= chosen
    none => result.changes.removed.size <= 10
      or 10 * result.changes.removed.size <= changes.count_in(catalog, city)
  }

  // However many runs it took, a finished import finds what one reader of the whole file does.
  claim if @is_covered() {
    result.lines == feed.read_all(@bytes)
      and result.changes
        == changes.compare(catalog, feed.read_all(@bytes), true, max_removals, city)
  }

  // With no doubt, applying the changes updates just the city. If none is named, that leaves just
  // the file's hotels.
  claim if result.changes.doubt is none {
    @is_city_applied(changes.apply(catalog, result.changes), catalog, city)
  }

  claim if result.changes.doubt is none and city is none {
    @is_whole_feed(changes.apply(catalog, result.changes))
  }

  lines = @imported_lines()
  proof {
    if @is_covered() {
      changes.lines_speak_for_file(lines, @bytes)
      feed.has_one_reading(@bytes, lines, feed.read_all(@bytes))
      prove changes.count_absent(catalog, lines, city) == absent_count
      prove changes.count_absent(catalog, lines, none) == @count_absent(catalog, none)
    }
  }

  prove every hotel: Frozen<Hotel> { changes.wins(lines, hotel) == @is_latest(hotel) } by {
    latest_line_wins(self, lines, hotel)
  }

  found = changes.compare(catalog, lines, @coordinator.ledger.is_complete(), max_removals, city)
  Outcome { lines, changes: found }
}

// The last of the imported lines to list an id is the last covered one in the file to do so.
proof fn latest_line_wins(cluster: Cluster, lines: [Line], hotel: Frozen<Hotel>) {
  spec bytes = cluster.bytes
  spec ledger = cluster.coordinator.ledger

  require are_true_to(lines, bytes), are_in_order(lines)
  require every at: Int {
    copies(lines, at) == Int(starts_line(bytes, at) and ledger.covers(at))
  }

  claim changes.wins(lines, hotel) == cluster.is_latest(hotel)

  prove every line in lines {
    ledger.covers(line.start) and feed.entry_at(bytes, line.start) == line.entry
  }

  prove every at in 0..bytes.size {
    if starts_line(bytes, at) and ledger.covers(at) {
      copies(lines, at) > 0 and any line in lines { line.start == at }
    }
  }

  prove every index, line in lines {
    changes.wins_at(lines, index, hotel) == cluster.is_latest_at(line.start, hotel)
  }
}
