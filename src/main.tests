// Runs the real main on a simulated machine. The tests here are of the command's options and exit
// codes. Those in src/end_to_end use these helpers too, and have a file for each subject.
import server/scenarios { CommandResult, run_command }
import ./old_module { OldModule }

const readme: Str = embed "../README.md"
const spring: Str = embed "../examples/spring.json"
const winter: Str = embed "../examples/winter.json"

// Runs the command with these arguments, where the file issue.json holds `source`.
pub fn run_with(source: Str, arguments: Str = "issue.json") -> CommandResult {
  var result: CommandResult? = none
  scenarios.run(main, autostart: false, files: [("issue.json", source)], () => {
    result = run_command(arguments)
  })

  result else panic("the command was run")
}

pub fn expect_refusal(source: Str, complaint: Str) {
  expect run_with(source)
    == CommandResult { exit_code: 2, stderr: "flatplan: issue.json: {complaint}\n" }
}

// All that a successful run prints, with < and > for the isolate marks.
pub data Printout { header: Text, old_plan: PrintedPlan, new_plan: PrintedPlan, verdict: Text }
pub data PrintedPlan { drawing: Text, lists: Text }

// Expects the run to succeed, and cuts up what it prints.
pub fn printout(source: Str, arguments: Str = "issue.json") -> Printout {
  result = run_with(source, arguments)
  expect result.exit_code == 0 and result.stderr == ""
  expect result.stdout.ends_with("\n") and not (result.stdout.has('<') or result.stdout.has('>'))

  text = result.stdout.trim_suffix("\n").replace("\u{2068}", "<").replace("\u{2069}", ">")
  parts = text.split_text("\n\n").list()
  expect parts.size == 8
  expect parts[1] == "THE OLD PLAN: first gaps" and parts[4] == "THE NEW PLAN: promised positions"
  Printout {
    header: parts[0],
    old_plan: PrintedPlan { drawing: parts[2], lists: parts[3] },
    new_plan: PrintedPlan { drawing: parts[5], lists: parts[6] },
    verdict: parts[7],
  }
}

// Leaves out the header, and has two lines in place of each drawing.
pub fn Printout.in_brief(self) -> Text {
  "THE OLD PLAN: first gaps\n{@old_plan.in_brief()}\n"
    + "THE NEW PLAN: promised positions\n{@new_plan.in_brief()}\n{@verdict}"
}

// Returns the headings of the pages from 2 on, then the names on them, and then the lists.
fn PrintedPlan.in_brief(self) -> Text {
  var headings = List<Text>(), names = List<Text>()
  for row, line in @drawing.replace("║", "│").lines().filter(it => it.contains("│")) {
    cells = line.split_text("│").map(cell => copy cell.trim())
    edit labels = if row % 2 == 0 { headings } else { names }
    labels += cells.filter(cell => not cell.is_empty()).reversed()
  }

  [headings[1..].join(" | "), names[1..].join(", "), @lists].join("\n")
}

pub const nothing_unmet =
  "Advertisements left out: none\nContracted positions unmet: none\nPreferences unmet: none"

pub const no_plan_does_better = "No plan with this running order does better by the advertisers."

// What's printed for Spring, with no color, if both plans are this drawing and nothing is unmet.
pub fn both_drawn_as(page_count: Int, drawing: Str) -> Printout {
  Printout {
    header: "Spring: {page_count} pages\nColor pages (in a double border): none",
    old_plan: PrintedPlan { drawing, lists: nothing_unmet },
    new_plan: PrintedPlan { drawing, lists: "{nothing_unmet}\nArticles shifted: none" },
    verdict: no_plan_does_better,
  }
}

test "the example in README.md runs as shown" with scenarios {
  unindented = readme.replace("\n    ", "\n")
  result = run_with(spring)
  expect result.exit_code == 0 and not result.stdout.is_empty()
  expect unindented.contains("\n\n{result.stdout}\n")
  expect unindented.contains("\n\n{spring}\n")
}

test "both plans are printed, each with what it leaves unmet" with scenarios {
  printed = printout(winter)
  (old_lists, new_lists) = (printed.old_plan.lists, printed.new_plan.lists)
  expect printed.header.lines()[1]
    == "Color pages (in a double border): 1-3, 6-7, 10, 15, 18-19, 22-24"
  expect old_lists.contains("Contracted positions unmet: 4\n")
  expect old_lists.contains("  Ad 2 (Bank Tavor) wanted the back cover, but is on page 15\n")
  expect new_lists.contains("Contracted positions unmet: none\nPreferences unmet: 1\n")
  expect new_lists.contains("  Ad 3 (Bank Carmel) wanted the back cover, but is on page 2\n")
  expect new_lists.contains("\n  Three Novels: from 16-17 to ")
  expect printed.verdict == no_plan_does_better
}

test "a search that's cut short says so" with scenarios {
  printed = printout(winter, "--tries 0 issue.json")
  expect printed.old_plan.lists.contains("Contracted positions unmet: 4\n")
  expect printed.new_plan.lists == "{printed.old_plan.lists}\nArticles shifted: none"
  expect printed.verdict.starts_with("The search ran out of tries")
  expect run_with(winter, "--tries -1 issue.json").exit_code == 2
}

test "a missing or mistaken file is refused" with scenarios {
  source = `{"title": "Winter", "sheets": [{"pages": 6}]}`
  expect run_with(source, "x")
    == CommandResult { exit_code: 2, stderr: "flatplan: \"x\": no such file or folder\n" }
  expect_refusal(source, `"sheets[0].pages": a folded sheet has 4, 8, 16 or 32 pages`)
}

test "if the old module breaks a rule, no plan is printed and it exits with 1" with scenarios {
  source = `{"title": "T", "sheets": [{"pages": 4}], "ads": [{"advertiser": "A", "color": true}]}`
  OldModule.first_gaps.answer_next([:cover, :ad(0), :filler, :filler])
  expect run_with(source) == CommandResult {
    exit_code: 1,
    stderr: "flatplan: the old module failed: a color advertisement is on a black-and-white page\n",
  }
}
