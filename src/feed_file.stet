// The feed's file. One that's still arriving would pass for a shorter feed, so a run counts only if
// the file then has the size that was read.
import cli
import io
import ./history { History }
import ./refusal { Refusal }
import ./simulation { Plan, Simulation }

// A pipe or a device is a stream, and has no size to check.
pub type FeedFile { pub readonly file: cli.File, pub readonly is_stream: Bool }

// Call this before reading the feed, since a pipe may be gone by the time that it has been read.
pub fn FeedFile.new(file: cli.File) -> FeedFile {
  FeedFile { file, is_stream: io.stat(file.path()) is some(stat) and stat.kind != :file }
}

// Runs the workers on the bytes that were read from this file, and then checks its size.
pub fn FeedFile.run_workers(
  self,
  take bytes: List<u8>,
  plan: Plan,
  history: History? = none,
) -> Simulation {
  claim if succeeds {
    result.cluster.bytes == old bytes
      and last simulation.run returned made
      and identical(result.cluster, made.cluster)
  }

  run = simulation.run(bytes, plan, history)
  if @is_stream { return run }

  stat = io.stat(@file.path())
  if stat?.kind != :file or stat?.size != run.cluster.bytes.size {
    fail Refusal { file: @file, reason: "changed during the import" }
  }

  run
}

// After the workers had stopped, the file was seen to have the size that they read.
pub spec fn is_size_confirmed(file: cli.File) -> Bool {
  after simulation.run returned run {
    any io.stat(path) returned some(stat) {
      path == file.path() and stat.size == run.cluster.bytes.size
    }
  }
}
