// ampchain [OPTIONS] CABLE
//
// Reads a cable file, and perhaps its service log, and prints a report on it. This is the only
// module that uses ports.
import cli
import cores
import io
import system
import ./cable
import ./fast
import ./history { HistoryCount, Sample }
import ./lanes
import ./plain
import ./report
import ./service
import ./studies { SpanCount }

// Plans the capacity of an undersea cable, over many random histories of aging and repairs.
data Options {
  file: cli.File,                    // the cable, in JSON
  service: cli.File?,                // plan from today, by this log of age, repairs and sales
  histories: HistoryCount = 10_000,  // draw N histories
  spans: SpanCount = 10,             // list the N spans where a repair hurts most. 0 is much faster
  seed: Int = 1,                     // the same seed draws the same histories
  plain: Bool,                       // use the slow, plain version, which gives the same report
}

Options is cli.Cli { file as "CABLE", histories as "-n --histories" }

fn report_on(
  source: Str,
  sample: Sample,
  span_count: SpanCount,
  is_plain: Bool = false,
  log: Str? = none,
) -> Text {
  // The two versions print the same report, so no test could tell if --plain ran the fast one.
  claim if is_plain {
    fast.outcome never called and lanes.study never called and lanes.outcome_in_service never called
  }

  claim if not is_plain {
    plain.outcome never called and plain.outcome_in_service never called
  }

  described = cable.read(source)
  logged = log.map(text => service.read(text, described))
  outcome = if is_plain {
    plain.outcome(described, sample, span_count, logged)
  } else {
    fast.outcome(described, sample, span_count, logged, parts: cores.count())
  }

  report.write(described, sample, outcome)
}

fn refuse(file: cli.File, mistake: Str) -> u8 {
  io.report(1, "ampchain: {file}: {system.unquoted_line(mistake)}")
}

fn main() -> u8 {
  claim before report_on(_, _, _, is_plain, _) {
    any cli.read<Options> returned options { options.plain == is_plain }
  }

  options = cli.read<Options>("ampchain") catch e { return cli.report(e) }
  source = io.read_text(options.file.path()) catch e { return io.report(2, "ampchain: {e}") }
  log = options.service.map(file => io.read_text(file.path())) catch e {
    return io.report(2, "ampchain: {e}")
  }

  sample = Sample { seed: options.seed, size: options.histories }
  text = report_on(source, sample, options.spans, options.plain, log) catch e {
    return match e {
      cable.Mistake(mistake) => refuse(options.file, mistake.message)
      service.LogMistake(mistake) => {
        refuse(options.service else panic("only a log can have that"), mistake.message)
      }
    }
  }

  io.with_stdout(add => add(text)) catch e {
    return io.report(3, "ampchain: the report is incomplete: {e}")
  }

  0
}
