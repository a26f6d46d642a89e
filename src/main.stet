// paced QUERIES
//
// Lists the queries in a file, each with its key.
import cli
import io
import ./queries

// Lists the queries in a file, each with its key.
data Options { file: cli.File }

Options is cli.Cli { file as "QUERIES" }

fn main() -> u8 {
  options = cli.read<Options>("paced") catch e { return cli.report(e) }
  file = io.read_text(options.file.path()) catch e { return io.report(2, "paced: {e}") }
  queue = queries.parse(file) catch e {
    return io.report(2, "paced: line {e.line_number}: {e.mistake.message}")
  }

  for query in queue { Console.print("{query.key()} {query.text}") }
  0
}
