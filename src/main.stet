// flatplan ISSUE
//
// Plans the pages of one issue of a right-to-left magazine.
import cli
import io
import ./issue { Issue }
import ./old_module
import ./report

// Arranges an issue's articles and advertisements.
data Options {
  issue: cli.File,  // the issue's sheets, articles and advertisements, in JSON
}

Options is cli.Cli { issue as "ISSUE" }

fn main() -> u8 {
  options = cli.read<Options>("flatplan") catch e { return cli.report(e) }
  source = io.read(options.issue.path()) catch e { return io.report(2, "flatplan: {e}") }
  issue = Issue.read(source) catch e { return io.report(2, "flatplan: {options.issue}: {e}") }
  old_plan = old_module.old_plan(issue) catch e {
    return io.report(1, "flatplan: the old module failed: {e}")
  }

  text = report.header(old_plan) + report.section("THE OLD PLAN", old_plan)
  io.write_stdout(text) catch e {
    return io.report(1, "flatplan: the output is incomplete: {e}")
  }

  0
}
