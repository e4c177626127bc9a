import cli
import io
import ./maps

// Counts the mappings in a copy of /proc/PID/maps.
data Options { file: cli.File }

Options is cli.Cli { file as "FILE" }

fn main() -> u8 {
  options = cli.read<Options>("layout-moves") catch e { return cli.report(e) }
  mappings = maps.parse(io.read(options.file.path())) catch e {
    return io.report(2, "layout-moves: {e}")
  }

  Console.print(mappings.size.with_noun("mapping", "mappings"))
  0
}
