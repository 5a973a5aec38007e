// ampchain CABLE
//
// Reads a cable file and prints a report on it. This is the only module that uses ports.
import cli
import io
import system
import ./cable
import ./chain

// Plans the capacity of an undersea cable, over many random histories of aging and repairs.
data Options {
  file: cli.File,  // the cable, in JSON
}

Options is cli.Cli { file as "CABLE" }

fn report_on(source: Str) -> Text {
  described = cable.read(source)
  built = chain.of(described)
  "{described.name}: {built.stages.size} spans, {built.channel_count} wavelengths\n"
}

fn main() -> u8 {
  options = cli.read<Options>("ampchain") catch e { return cli.report(e) }
  source = io.read_text(options.file.path()) catch e { return io.report(2, "ampchain: {e}") }
  text = report_on(source) catch mistake {
    return io.report(1, "ampchain: {options.file}: {system.unquoted_line(mistake.message)}")
  }

  io.with_stdout(add => add(text)) catch e {
    return io.report(3, "ampchain: the report is incomplete: {e}")
  }

  0
}
