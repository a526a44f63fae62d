// Words the outcome of an import. Text from a feed is printed as JSON, so it can't forge a line.
import io
import json
import ./changes { Changes }
import ./feed { Line }

pub fn list_changes(changes: Changes, add: fn([u8]) fails io.Error) {
  for hotel in changes.added { add("add {json.encode(hotel)}\n") }
  for hotel in changes.changed { add("change {json.encode(hotel)}\n") }
  for id in changes.removed { add("remove {json.quote(id)}\n") }
}

// Describes each line that wasn't understood. `lines` are in order, but some may be missing.
pub fn describe_garbled(bytes: [u8], lines: [Line]) -> List<Text> {
  var descriptions = List<Text>(), number = 1, counted_to: Size = 0
  for line in lines {
    :garbled(reason) = line.entry else continue
    number += bytes[counted_to..line.start].count(byte => byte == '\n')
    counted_to = line.start
    descriptions.push("line {number} wasn't understood: {reason}")
  }

  descriptions
}

pub fn count_changes(changes: Changes) -> Text {
  removals = match changes.doubt {
    none => "{changes.removed.size.with_commas()} removed"
    some(doubt) => "removals withheld: {doubt.reason}"
  }

  "{changes.added.size.with_commas()} added, {changes.changed.size.with_commas()} changed, {removals}\n"
}
