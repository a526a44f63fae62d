// Compares whole simulated imports with a plain model, which calls none of the code.
import json
import ./changes { Changes, Doubt }
import ./feed
import ./fixtures { in_city, inns }
import ./generators { Ending, Id, KnownLine, Mishap, Row, Stops, Supply, cut_short, plan_of }
import ./history { History }
import ./simulation { Plan, Simulation }

// With five ids, the default limit of 10 is never passed, but these often are.
type MaxRemovals = Int where 0 <= it <= 4

// This id's last row, unless a city is named and that row is in another.
fn latest(rows: [Row], id: Id, city: Text? = none) -> Row? {
  row = try rows.last_where(row => row.id == id)
  if city is some(name) and name != row.version.city { none } else { row }
}

fn rows_of(seen: [KnownLine]) -> List<Row> {
  seen.filter_map(line => if line.meaning is :hotel(row) { some(row) } else { none })
}

fn is_absent(known: [Row], supplied: [Row], id: Id, city: Text?) -> Bool {
  latest(known, id, city) is not none and not supplied.any(row => row.id == id)
}

fn expected_doubt(
  known: [Row],
  seen: [KnownLine],
  is_covered: Bool,
  limit: Size,
  city: Text?,
) -> Doubt? {
  if not is_covered { return :unread_bytes }
  if seen.any(line => line.meaning is :garbled) { return :garbled_lines }
  supplied = rows_of(seen)
  if city is none and supplied.is_empty() { return :no_hotels }
  if Id.all.all(id => latest(supplied, id, city) is none) { return :no_hotels_in_city }
  absent = Id.all.filter(id => is_absent(known, supplied, id, city))
  if absent.size > limit { :over_limit(absent.size, limit) } else { none }
}

fn expected_verdicts(known: [Row], supplied: [Row], may_remove: Bool, city: Text?) -> List<Text> {
  var verdicts = List<Text>()
  for id in Id.all {
    match (latest(known, id), latest(supplied, id, city)) {
      (none, none) => {}
      (none, some(new)) => verdicts.push("add {new.to_json()}")
      (some(_), none) => if may_remove and is_absent(known, supplied, id, city) {
        verdicts.push("remove {id.name}")
      }
      (some(was), some(new)) => if was.version != new.version {
        verdicts.push("change {new.to_json()}")
      }
    }
  }

  verdicts.sorted()
}

// The supply's hotels in the city, and the catalog's others unless they're absent. They come in the
// order of each id's first line, the catalog's first.
fn expected_catalog(known: [Row], supplied: [Row], city: Text?) -> List<Text> {
  var ids = List<Id>()
  for row in known + supplied { ids.push_unique(row.id) }
  ids.retain(id => not is_absent(known, supplied, id, city))
  ids.filter_map(id => (latest(supplied, id, city) else latest(known, id))?.to_json())
}

// No hotel is in Lima.
const cities: List<Text?> = [none, "Oslo", "Zürich", "Lima"]

// Expects a run to have found what one reader would, who had only the lines in `seen`, both for the
// whole catalog and for each city.
fn expect_outcome(
  run: Simulation,
  known: [Row],
  seen: [KnownLine],
  is_covered: Bool,
  max_removals: MaxRemovals?,
) {
  catalog = changes.catalog_of(feed.read_all(known.map(row => row.to_json()).join("\n")))
  whole = run.cluster.conclude(catalog, max_removals).changes
  for city in cities {
    outcome = run.cluster.conclude(catalog, max_removals, city)
    found = outcome.changes.added.map(hotel => "add {json.encode(hotel)}")
      + outcome.changes.changed.map(hotel => "change {json.encode(hotel)}")
      + outcome.changes.removed.map(id => "remove {id}")

    doubt = expected_doubt(known, seen, is_covered, max_removals else 10, city)
    expect outcome.changes.doubt == doubt
    expect found.sorted() == expected_verdicts(known, rows_of(seen), doubt is none, city)
    if city is some(name) {
      expect outcome.changes.added == whole.added.filter(hotel => hotel.city == name)
      expect outcome.changes.changed == whole.changed.filter(hotel => hotel.city == name)
    }

    expect outcome.lines.map(line => (line.start, line.end - line.start, line.entry is :garbled(_)))
      == seen.map(line => (line.start, line.text.size, line.meaning is :garbled))
    if doubt is none {
      saved = changes.apply(catalog, outcome.changes)
      expect saved.values().map(hotel => json.encode(hotel))
        == expected_catalog(known, rows_of(seen), city)
      expect run.cluster.conclude(saved, max_removals, city).changes
        == Changes { added: [], changed: [], removed: [], doubt: none }
    }
  }
}

// Marks the bytes that this run is known to have saved, and expects its outcome to be that of the
// lines that start in all the marked bytes.
fn expect_outcome_so_far(
  run: Simulation,
  known: [Row],
  supply: Supply,
  max_removals: MaxRemovals?,
  edit is_read: List<Bool>,
) {
  for task in run.cluster.coordinator.ledger.tasks {
    for byte in task.start..task.saved { is_read[byte] = true }
  }

  seen = supply.lines().filter(line => is_read[line.start])
  expect_outcome(run, known, seen, is_covered: not is_read.has(false), max_removals: max_removals)
}

test "with one survivor, any run finds what one careful reader would" (
  known: List<Row>,
  supply: Supply,
  seed: u64,
  mishaps: List<Mishap>,
  max_removals: MaxRemovals?,
) {
  run = simulation.run(supply.to_bytes(), plan_of(seed, mishaps))
  expect_outcome(run, known, supply.lines(), is_covered: true, max_removals: max_removals)
}

test "a run that's cut short finds what its covered lines say, and with a gap removes nothing" (
  known: List<Row>,
  supply: Supply,
  seed: u64,
  mishaps: List<Mishap>,
  ending: Ending,
  max_removals: MaxRemovals?,
) {
  bytes = supply.to_bytes()
  run = simulation.run(bytes, cut_short(plan_of(seed, mishaps), supply, ending))
  var is_read = List.filled(bytes.size, false)
  expect_outcome_so_far(run, known, supply, max_removals, edit is_read)
}

// Runs as `simulation.run` does, and notes where each line starts that any worker takes up, saved
// or not.
fn run_noting_lines(
  bytes: [u8],
  plan: Plan,
  history: History?,
  edit begun: Set<Size>,
) -> Simulation {
  var run = simulation.prepare(bytes, plan, history)
  while run.step() {
    for worker in run.cluster.workers {
      if worker.job?.unsaved.last() is some(line) { begun.add(line.start) }
    }
  }

  run
}

test "however often it's stopped, an import rereads nothing and ends as an unbroken one does" (
  known: List<Row>,
  supply: Supply,
  stops: Stops,
  seed: u64,
  mishaps: List<Mishap>,
  max_removals: MaxRemovals?,
) {
  bytes = supply.to_bytes()
  var history: History? = none, is_read = List.filled(bytes.size, false)
  for index in 0..=stops.size {
    plan = if stops.get(index) is some(stop) {
      stop.plan(supply, history)
    } else {
      plan_of(seed, mishaps)
    }

    var begun = Set<Size>()
    run = run_noting_lines(bytes, plan, history, edit begun)
    expect not begun.any(start => is_read[start])
    expect_outcome_so_far(run, known, supply, max_removals, edit is_read)
    history = run.cluster.history()
  }

  expect not is_read.has(false)
}

// Passing a default limit takes more than five ids, so here a city's hotels are only counted.
type Few = Int where 0 <= it <= 14
type Many = Int where 1 <= it <= 130
type Town { staying: Many, moving: Few, absent: Few }
type Towns = List<Town> where it.size <= 5

fn Town.size(self) -> Int { @staying + @moving + @absent }

fn expected_limit_doubt(town: Town, towns: [Town], max_removals: Few?) -> Doubt? {
  own_limit = max_removals else max(town.size() / 10, 10)
  if town.absent > own_limit { return :over_limit(town.absent, own_limit) }
  if max_removals is not none or town.absent == 0 { return none }
  absent = towns.sum(other => other.absent)
  whole_limit = max(towns.sum(other => other.size()) / 10, 10)
  if absent > whole_limit { :over_whole_limit(absent, whole_limit) } else { none }
}

test "a city keeps to its own limit, and then to the whole catalog's" (towns: Towns, chosen: Few) {
  var known = "", supplied = "", first = 1
  for index, town in towns {
    known.add(in_city("c{index}", inns(town.size(), first)))
    supplied.add(in_city("c{index}", inns(town.staying, first)))
    supplied.add(in_city("c{index + 1}", inns(town.moving, first + town.staying + town.absent)))
    first += town.size()
  }

  catalog = changes.catalog_of(feed.read_all(known))
  lines = feed.read_all(supplied)
  choices: List<Few?> = [none, chosen]
  for index, town in towns {
    for max_removals in choices {
      found = changes.compare(catalog, lines, true, max_removals, "c{index}")
      expect found.doubt == expected_limit_doubt(town, towns, max_removals)
      expect found.removed.size == if found.doubt is none { town.absent } else { 0 }
    }
  }
}
