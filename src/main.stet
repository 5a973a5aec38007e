// ampchain [OPTIONS] CABLE
//
// Reads a cable file, and perhaps its service log, and prints a report on it. This is the only
// module that uses ports.
import cli
import cores
import io
import system
import ./cable { Cable }
import ./fast
import ./history { HistoryCount, Sample }
import ./lanes
import ./plain
import ./report
import ./service { Service }
import ./studies { SpanCount }

// Plans the capacity of an undersea cable, over many random histories of aging and repairs.
data Options {
  file: cli.File,                    // the cable, in JSON
  service: cli.File?,                // plan from today, by this log of age, repairs and sales
  histories: HistoryCount = 10_000,  // draw N histories
  spans: SpanCount = 10,             // list the N spans where a repair hurts most. 0 is much faster
  seed: Int = 1,                     // the same seed draws the same histories
  plain: Bool,                       // use the slow, plain version, which gives the same report
}

Options is cli.Cli { file as "CABLE", histories as "-n --histories" }

// A file that the command line names.
data Input { file: cli.File, text: Text }

fn Input.read(file: cli.File) -> Input { Input { file, text: io.read_text(file.path()) } }

// Says that the file has this mistake, and returns the exit code.
fn Input.refuse(self, mistake: Str) -> u8 {
  io.report(1, "ampchain: {@file}: {system.unquoted_line(mistake)}")
}

// Fails if the cable uses a name that it doesn't define, or a curve that's too short.
fn report_on(
  described: Cable,
  sample: Sample,
  span_count: SpanCount,
  is_plain: Bool,
  logged: Service?,
) -> Text {
  // The two versions print the same report, so no test could tell if --plain ran the fast one.
  claim if is_plain {
    fast.outcome never called and lanes.study never called and lanes.outcome_in_service never called
  }

  claim if not is_plain {
    plain.outcome never called and plain.outcome_in_service never called
  }

  outcome = if is_plain {
    plain.outcome(described, sample, span_count, logged)
  } else {
    fast.outcome(described, sample, span_count, logged, parts: cores.count())
  }

  report.write(described, sample, outcome)
}

fn main() -> u8 {
  claim before report_on(_, _, _, is_plain, _) {
    any cli.read<Options> returned options { options.plain == is_plain }
  }

  options = cli.read<Options>("ampchain") catch e { return cli.report(e) }
  (source, log) = (Input.read(options.file), options.service.map(Input.read)) catch e {
    return io.report(2, "ampchain: {e}")
  }

  described = cable.read(source.text) catch e { return source.refuse(e.message) }
  var logged: Service? = none
  if log is some(input) {
    logged = service.read(input.text, described) catch e { return input.refuse(e.message) }
  }

  sample = Sample { seed: options.seed, size: options.histories }
  text = report_on(described, sample, options.spans, options.plain, logged) catch e {
    return source.refuse(e.message)
  }

  io.with_stdout(add => add(text)) catch e {
    return io.report(3, "ampchain: the report is incomplete: {e}")
  }

  0
}
