// Compares whole simulated imports with a plain model, which calls none of the code.
import ./changes
import ./faults { Crash, Isolation }
import ./feed
import ./fixtures { listing }
import ./simulation { Plan }

// There are few ids and prices, so that they often meet.
type Id = a | b | c | d | e
type Row { id: Id, is_dear: Bool, is_slow: Bool, has_blank_after: Bool }
type Mishap { worker: u8, tenths: u8, is_crash: Bool }

fn Row.price(self) -> Int {
  if @is_dear { 200 } else { 100 }
}

fn Row.photo_count(self) -> Size {
  if @is_slow { 30 } else { 0 }
}

fn text_of(rows: [Row]) -> Text {
  rows
    .map(row => {
      listing(row.id.name, row.price(), row.photo_count())
        + if row.has_blank_after { "\r\n" } else { "" }
    })
    .join("")
}

fn expected(known: [Row], supplied: [Row], has_garbage: Bool) -> List<Text> {
  var verdicts = List<Text>()
  for id in Id.all {
    match (known.last_where(row => row.id == id), supplied.last_where(row => row.id == id)) {
      (none, none) => {}
      (none, some(new)) => verdicts.push("add {id.name} {new.price()}")
      (some(_), none) => if not has_garbage and not supplied.is_empty() {
        verdicts.push("remove {id.name}")
      }
      (some(was), some(new)) => if (was.is_dear, was.is_slow) != (new.is_dear, new.is_slow) {
        verdicts.push("change {id.name} {new.price()}")
      }
    }
  }

  verdicts.sorted()
}

// Worker 0 may be cut off, but never crashes.
fn plan_of(seed: u64, mishaps: [Mishap]) -> Plan {
  var plan = Plan { workers: 3, joins: [1s], min_tail: 8, seed, max_delay: 300ms, repeats: 20 }
  plan.loss = Int(seed % 4) * 20
  for mishap in mishaps {
    worker = Size(mishap.worker % 4)
    at = 100ms * Int(mishap.tenths % 50)
    if mishap.is_crash and worker != 0 {
      plan.crashes.push(Crash { worker, at })
    } else {
      plan.isolations.push(Isolation { worker, from: at, until: at + 2s })
    }
  }

  plan
}

test "with one survivor, any run finds what one careful reader would" (
  known: List<Row>,
  supplied: List<Row>,
  has_garbage: Bool,
  seed: u64,
  mishaps: List<Mishap>,
) {
  catalog = changes.catalog_of(feed.read_all(text_of(known)))
  text = text_of(supplied) + if has_garbage { listing("a")[..20] } else { "" }
  outcome = simulation.run(copy text.bytes, plan_of(seed, mishaps)).cluster.conclude(catalog)
  found = outcome.changes.added.map(hotel => "add {hotel.id} {hotel.price_cents}")
    + outcome.changes.changed.map(hotel => "change {hotel.id} {hotel.price_cents}")
    + outcome.changes.removed.map(id => "remove {id}")

  expect found.sorted() == expected(known, supplied, has_garbage)
  expect outcome.lines.map(line => text[line.start..line.end]).join("") == text
}
