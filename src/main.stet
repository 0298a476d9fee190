// upgrade-order [--pairs] [--early] [FILE]
import cli
import io
import system
import ./catalog { Catalog }
import ./pairs
import ./planner
import ./report
import ./site_file
import ./sites { Site }
import ./steps { replaces_several }

// Finds a safe order for upgrading programs that share memory records.
data Options {
  file: cli.FileOrDash?,  // the site file, or else standard input
  pairs: Bool,            // list the releases that can't run together, in place of a route
  early: Bool,            // say which steps of the route can be done earlier
}

Options is cli.Cli { file as "FILE" }

table Exit    | code: u8 {
  done        | 0
  must_stop   | 1
  bad_input   | 2
  no_route    | 3
  output_lost | 4
}

fn answer(site: Site, options: Options) -> (Exit, Text) {
  // The route that's described is the one that was checked, and the exit code goes with it.
  claim if not options.pairs and planner.plan(site) returns route {
    result.1 == report.describe_route(site, route, options.early)
      and result.0.code == if any step in route { replaces_several(step) } { 1 } else { 0 }
  }

  claim if not options.pairs and planner.plan(site) fails _ { result.0.code == 3 }
  claim if options.pairs { result.0.code == 0 }

  if options.pairs {
    catalog = Catalog(site)
    text = report.describe_conflicts(pairs.incompatible(catalog), pairs.hopeless_reads(catalog))
    return (:done, text)
  }

  route = planner.plan(site) catch refusal {
    return (:no_route, report.describe_refusal(site, refusal))
  }

  exit: Exit = if route.any(step => step.is_stop()) { :must_stop } else { :done }
  (exit, report.describe_route(site, route, options.early))
}

fn complain(exit: Exit, message: Str) -> u8 {
  io.report(exit.code, "upgrade-order: {system.unquoted_line(message)}")
}

fn main() -> u8 {
  // It only ever prints the answer for the site that it read, and then exits with that answer's
  // code.
  claim before io.write_stdout(text) {
    any site_file.parse(_) returned site {
      any answer(asked, _) returned reply { identical(asked, site) and text == reply.1.bytes }
    }
  }

  claim not (io.write_stdout returned _) or any answer returned reply { result == reply.0.code }
  claim if io.write_stdout failed _ { result == 4 }
  claim if site_file.parse failed _ { result == 2 }
  claim if succeeds { not (answer returned _) or io.write_stdout called }

  options = cli.read<Options>("upgrade-order") catch e { return cli.report(e) }
  input = io.reader_or_stdin(options.file?.path()).read_all() catch e {
    return complain(:bad_input, "{e}")
  }

  site = site_file.parse(input) catch mistake {
    return complain(:bad_input, "line {mistake.line_number}: {mistake.message}")
  }

  (exit, text) = answer(site, options)
  io.write_stdout(text) catch e {
    return complain(:output_lost, "the output is incomplete: {e}")
  }

  exit.code
}
