// The file that carries an import from one run to the next: a heading, the last map's rows with the
// feed's digest, and a checksum of both. It holds no lines, since they follow from the feed itself.
import bytes { Bytes }
import cli
import io
import sha256 { sha256 }
import ./feed_file { FeedFile, is_size_confirmed }
import ./history { History, Stretch }
import ./refusal { Refusal }
import ./simulation { Plan, Simulation }

const heading = "feedsplit progress\n"
const checksum_size = 32

data Contents { feed_digest: [u8; 32], last_run: Size, stretches: List<Stretch> }

Contents is Bytes { is_saved = true }

table Problem | message: LogLine {
  empty       | "is empty"
  foreign     | "isn't a progress file"
  damaged     | "is cut short or damaged"
  other_feed  | "was saved for a feed with other bytes"
}

// Makes the next run of the import that this file keeps, and saves it there. Commands that share
// the file take turns, so that none undoes another's work.
pub fn carry_on(file: cli.File, supplied: FeedFile, feed: [u8], plan: Plan) -> Simulation {
  claim if succeeds { io.update(file.path(), _, _, _) returned _ }
  claim if fails Refusal(_) { io.update never returned _ }
  claim if succeeds and not supplied.is_stream { is_size_confirmed(supplied.file) }

  claim if succeeds {
    result.cluster.bytes == feed
      and last simulation.run returned run
      and identical(result.cluster, run.cluster)
  }

  // What's saved is the run's own map.
  claim before encode(history, fed) {
    fed == feed and last simulation.run returned run and history == run.cluster.history()
  }

  var latest: Simulation? = none
  io.update(file.path(), saved => {
    // The run begins from what the file holds for these same bytes, or afresh if there's no file.
    claim before simulation.run(imported, _, past) {
      imported == feed
        and if saved is some(contents) {
          last decode(contents, feed) returned found and past == found
        } else {
          past is none
        }
    }

    history = if saved is some(contents) { decode(contents, feed) } else { none }
    run = supplied.run_workers(feed, plan, history)
    contents = encode(run.cluster.history(), feed)
    latest = run
    contents
  }) catch Problem(problem) {
    fail Refusal { file, reason: problem.message }
  }

  latest else panic("an update that succeeds has called its closure")
}

fn encode(history: History, feed: [u8]) -> List<u8> {
  contents = Contents {
    feed_digest: sha256(feed),
    last_run: history.last_run,
    stretches: history.stretches,
  }

  body = concat([heading, bytes.encode(contents)])
  concat([body, sha256(body)])
}

fn decode(file: [u8], feed: [u8]) -> History {
  contents = contents_of(file)
  if contents.feed_digest != sha256(feed) { fail Problem.other_feed }
  History.checked(contents.last_run, feed.size, contents.stretches) else fail Problem.damaged
}

fn contents_of(file: [u8]) -> Contents {
  if file.is_empty() { fail Problem.empty }
  if not heading.bytes.starts_with(file.first_items(heading.size)) { fail Problem.foreign }

  body_size = file.size - checksum_size
  if body_size < heading.size or file[body_size..] != sha256(file[..body_size]) {
    fail Problem.damaged
  }

  bytes.try_decode<Contents>(file[heading.size..body_size]) else fail Problem.damaged
}

// A file is accepted only for a feed with the same digest, and then gives the rows that were saved.
// This is here to be proved, and nothing calls it.
pub fn reads_back(history: History, saved_for: [u8], feed: [u8]) -> Bool {
  claim if succeeds { result }

  found = decode(encode(history, saved_for), feed)
  sha256(saved_for) == sha256(feed)
    and found.last_run == history.last_run
    and found.stretches == history.stretches
}
