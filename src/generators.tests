// Types that generated tests take as parameters, and the feeds and plans that they stand for.
import random
import ./faults { Crash, Isolation }
import ./history { History }
import ./simulation { Plan }

// There are few ids and versions, so that they often meet. For each field, there are two versions
// that differ in that field alone.
pub type Id = a | b | c | d | e

pub table Version | title: Str | city: Str | price: Int | photo: Str | photo_count: Size {
  plain           | "Inn"      | "Oslo"    | 100        | "p"        | 0
  renamed         | "Château"  | "Oslo"    | 100        | "p"        | 0
  dear            | "Inn"      | "Oslo"    | 200        | "p"        | 0
  moved           | "Inn"      | "Zürich"  | 100        | "p"        | 0
  slow            | "Inn"      | "Oslo"    | 100        | "p"        | 30
  slow_dear       | "Inn"      | "Oslo"    | 200        | "p"        | 30
  slow_moved      | "Inn"      | "Zürich"  | 100        | "p"        | 30
  slow_retaken    | "Inn"      | "Oslo"    | 100        | "q"        | 30
}

pub data Row { id: Id, version: Version, has_blank_after: Bool }
type Damage = cut_short | unknown_field | run_together
type Garbage { place: u8, damage: Damage }

// Garbage is optional, so that many feeds have none, and their removals go ahead.
pub type Supply { rows: List<Row>, garbage: List<Garbage>?, has_last_newline: Bool }

pub type Meaning = hotel(Row) | blank | garbled
pub data KnownLine { start: Size = 0, text: Text, meaning: Meaning }

pub fn Row.to_json(self) -> Text {
  photos = List.filled(@version.photo_count, "\"{@version.photo}\"").join(",")
  "\{\"id\":\"{@id.name}\",\"name\":\"{@version.title}\",\"city\":\"{@version.city}\","
    + "\"price_cents\":{@version.price},\"photos\":[{photos}]}"
}

fn Damage.line(self) -> Text {
  whole = Row { id: :a, version: :plain, has_blank_after: false }.to_json()
  match self {
    :cut_short => "{whole[..20]}\n"
    :unknown_field => whole.replace("photos", "pictures") + "\n"
    :run_together => "{whole}{whole}\n"
  }
}

pub fn Supply.lines(self) -> List<KnownLine> {
  var lines = List<KnownLine>()
  for row in @rows {
    lines.push(KnownLine { text: row.to_json() + "\n", meaning: :hotel(row) })
    if row.has_blank_after { lines.push(KnownLine { text: "\r\n", meaning: :blank }) }
  }

  for garbage in @garbage else [] {
    line = KnownLine { text: garbage.damage.line(), meaning: :garbled }
    lines.insert(Int(garbage.place) % (lines.size + 1), line)
  }

  if not @has_last_newline and edit lines.last() is some(line) { _ = line.text.pop() }
  for index in 1..lines.size {
    lines[index].start = lines[index - 1].start + lines[index - 1].text.size
  }

  lines
}

pub fn Supply.to_bytes(self) -> List<u8> { @lines().map(line => line.text).join("").into_bytes() }

pub type Mishap { worker: u8, tenths: u8, is_crash: Bool }
pub type Ending = deadline | all_crash

// Worker 0 may be cut off, but never crashes.
pub fn plan_of(seed: u64, mishaps: [Mishap]) -> Plan {
  var plan = Plan { workers: 3, joins: [1s], min_tail: 8, seed, max_delay: 300ms, repeats: 20 }
  plan.loss = Int(seed % 4) * 20
  for mishap in mishaps {
    worker = Size(mishap.worker % 4)
    at = 100ms * Int(mishap.tenths % 50)
    if mishap.is_crash and worker != 0 {
      plan.crashes.push(Crash { worker, at })
    } else {
      plan.isolations.push(Isolation { worker, from: at, until: at + 2s })
    }
  }

  plan
}

// Ends the plan's run early. The times are drawn from the length of the whole run, since a time
// that was generated blindly would mostly come before the first line is saved, or after the last.
pub fn cut_short(
  take plan: Plan,
  supply: Supply,
  ending: Ending,
  history: History? = none,
) -> Plan {
  length = simulation.run(supply.to_bytes(), plan, history).now.ms()
  var rng = random.new(~plan.seed)
  match ending {
    :deadline => plan.deadline = 1ms * rng.between(0, length)
    :all_crash => for worker in 0..plan.total_workers() {
      plan.crashes.push(Crash { worker, at: 1ms * rng.between(0, length) })
    }
  }

  plan
}

// A run that's stopped, for the next to carry on from.
pub type Stop { seed: u64, mishap: Mishap?, ending: Ending }
pub type Stops = List<Stop> where it.size <= 4

pub fn Stop.plan(self, supply: Supply, history: History?) -> Plan {
  plan = plan_of(@seed, if @mishap is some(mishap) { [mishap] } else { [] })
  cut_short(plan, supply, @ending, history)
}
