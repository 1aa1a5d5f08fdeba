// guyropes [--check] [SITE]
//
// Exits with 0 if it prints a plan or passes a rigged mast, 1 if no layout is safe or the mast
// fails, 2 if the site can't be read, and 3 if the output was lost.
import cli
import io
import system
import ./inspection
import ./plan
import ./report
import ./site_file
import ./statement { Mistake }
import ./survey { Survey }
import ./site

// Chooses anchors, rope tensions and sandbags for a festival mast.
//
// SITE, or standard input, describes the site in meters, kilograms and km/h, like this:
//
//   pole height=9 collar=7.5 diameter=0.1 weight=40 [max-lean=3]
//   lamp height=8.8 area=0.25 weight=10
//   banner height=6 area=2.5 weight=2
//   rope stretch=2 at=100 safe-load=300 diameter=0.012 weight=0.07 [knots=2] [max-count=4] [tolerance=0]
//   wind banners=35 storm=60
//   sandbag weight=25 [safety=1.5]
//   anchor NAME EAST,NORTH friction=0.5 [max-bags=20]
//   path width=2 headroom=2.5 EAST,NORTH EAST,NORTH ...
//   use NAME
//   rigged NAME tension=47 bags=7
//
// A plan has a rope to each anchor that a use line names, and those count toward max-count.
data Options {
  site: cli.File?,
  check: Bool,  // judge the ropes in the site's rigged lines, instead of planning
}

Options is cli.Cli { site as "SITE" }

fn read_site(file: cli.File?) -> site.Site {
  bytes = io.reader_or_stdin(file?.path()).read_all()
  site_file.parse(bytes.utf8()
    else fail Mistake { line: none, message: "the site isn't UTF-8 text" })
}

fn report_error(exit_code: u8, message: Str) -> u8 {
  io.report(exit_code, "guyropes: {system.unquoted_line(message)}")
}

fn print(text: Str, exit_code: u8) -> u8 {
  io.with_stdout(add => add(text)) catch e {
    return report_error(3, "the output is incomplete: {e.text()}")
  }

  exit_code
}

fn print_plan(yard: Survey) -> u8 {
  chosen = plan.make(yard) catch failure {
    io.print_error(report.explain(yard, failure).trim_end())
    return 1
  }

  print(report.describe(yard, chosen), 0)
}

fn print_verdict(yard: Survey) -> u8 {
  if yard.site.rigged.is_empty() { return report_error(2, "there's no rigged line") }
  verdict = inspection.judge(yard)
  print(report.describe_verdict(yard, verdict), if verdict.reasons.is_empty() { 0 } else { 1 })
}

fn main() -> u8 {
  // The plan that's printed is the one that was checked, for the site that was read.
  claim before report.describe(described, printed) {
    (any read_site(_) returned entered { described.site == entered })
      and any plan.make(checked) returned made {
        identical(checked, described) and identical(made, printed)
      }
  }

  // So is the verdict.
  claim before report.describe_verdict(described, printed) {
    (any read_site(_) returned entered { described.site == entered })
      and any inspection.judge(checked) returned made {
        identical(checked, described) and identical(made, printed)
      }
  }

  options = cli.read<Options>("guyropes") catch e { return cli.report(e) }
  measured = read_site(options.site) catch e {
    return report_error(2, match e {
      Mistake(mistake) => mistake.describe()
      io.Error(reason) => "{reason}"
    })
  }

  yard = Survey.new(measured)
  if options.check { print_verdict(yard) } else { print_plan(yard) }
}
