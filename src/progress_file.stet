// The file that carries an import from one run to the next: a heading, the last map's rows with the
// feed's digest, and a checksum of both. It holds no lines, since they follow from the feed itself.
import bytes { Bytes }
import sha256 { sha256 }
import ./history { History, Stretch }

const heading = "feedsplit progress\n"
const checksum_size = 32

data Contents { feed_digest: [u8; 32], last_run: Size, stretches: List<Stretch> }

Contents is Bytes { is_saved = true }

pub table Problem | message: LogLine {
  empty           | "is empty"
  foreign         | "isn't a progress file"
  damaged         | "is cut short or damaged"
  other_feed      | "was saved for a feed with other bytes"
}

pub fn encode(history: History, feed: [u8]) -> List<u8> {
  contents = Contents {
    feed_digest: sha256(feed),
    last_run: history.last_run,
    stretches: history.stretches,
  }

  body = concat([heading, bytes.encode(contents)])
  concat([body, sha256(body)])
}

pub fn decode(file: [u8], feed: [u8]) -> History {
  contents = contents_of(file)
  if contents.feed_digest != sha256(feed) { fail Problem.other_feed }
  History.checked(contents.last_run, feed.size, contents.stretches) else fail Problem.damaged
}

fn contents_of(file: [u8]) -> Contents {
  if file.is_empty() { fail Problem.empty }
  if not heading.bytes.starts_with(file.first_items(heading.size)) { fail Problem.foreign }

  body_size = file.size - checksum_size
  if body_size < heading.size or file[body_size..] != sha256(file[..body_size]) {
    fail Problem.damaged
  }

  bytes.try_decode<Contents>(file[heading.size..body_size]) else fail Problem.damaged
}

// A file is accepted only for a feed with the same digest, and then gives the rows that were saved.
// This is here to be proved, and nothing calls it.
pub fn reads_back(history: History, saved_for: [u8], feed: [u8]) -> Bool {
  claim if succeeds { result }

  found = decode(encode(history, saved_for), feed)
  sha256(saved_for) == sha256(feed)
    and found.last_run == history.last_run
    and found.stretches == history.stretches
}
