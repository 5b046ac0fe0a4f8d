// flatplan [--tries N] ISSUE
//
// Plans the pages of one issue of a right-to-left magazine twice, as the old Python module does and
// by searching, and prints both plans.
import cli
import io
import ./issue { Issue, Mistake }
import ./old_module
import ./planner
import ./report

// Arranges an issue's articles and advertisements, and compares that with the old module's plan.
data Options {
  issue: cli.File,      // the issue's sheets, articles and advertisements, in JSON
  tries: Size = 5_000,  // how many drafts to try for a plan, and again to tidy it
}

Options is cli.Cli { issue as "ISSUE", tries as "--tries N" }

fn main() -> u8 {
  options = cli.read<Options>("flatplan") catch e { return cli.report(e) }
  source = io.read(options.issue.path()) catch e { return io.report(2, "flatplan: {e}") }
  issue = Issue.read(source) catch e { return io.report(2, "flatplan: {options.issue}: {e}") }
  old_plan = old_module.old_plan(issue) catch e {
    return match e {
      Mistake(mistake) => io.report(2, "flatplan: {options.issue}: {mistake}")
      else => io.report(1, "flatplan: the old module failed: {e}")
    }
  }

  outcome = planner.improve(old_plan, options.tries) catch e {
    return io.report(1, "flatplan: the search has a bug, since in its plan {e}")
  }

  io.write_stdout(report.comparison(old_plan, outcome)) catch e {
    return io.report(1, "flatplan: the output is incomplete: {e}")
  }

  0
}
