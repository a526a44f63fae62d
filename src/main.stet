// The command line.
import cli
import io
import ./feed

// Counts the hotels in a feed.
data Options { feed: cli.File }

Options is cli.Cli { feed as "FEED" }

fn main() -> u8 {
  options = cli.read<Options>("feedsplit") catch e { return cli.report(e) }
  bytes = io.read(options.feed.path()) catch e { return io.report(2, "feedsplit: {e}") }
  Console.print("hotels: {feed.read_all(bytes).count(line => line.entry is :hotel(_))}")
  0
}
