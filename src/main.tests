// These tests run the real main on a simulated machine.
import server/scenarios { CommandResult, run_command }

fn with_issue(source: Str, scene: fn()) {
  scenarios.run(main, autostart: false, files: [("issue.json", source)], scene)
}

test "an issue is drawn" with scenarios {
  with_issue(`{"title": "Winter", "sheets": [{"pages": 4}, {"pages": 8}]}`, () => {
    expect run_command("issue.json").stdout.contains("─ 12 ─")
  })
}

test "a missing or mistaken file is refused" with scenarios {
  with_issue(`{"title": "Winter", "sheets": [{"pages": 6}]}`, () => {
    expect run_command("x")
      == CommandResult { exit_code: 2, stderr: "flatplan: \"x\": no such file or folder\n" }
    expect run_command("issue.json") == CommandResult {
      exit_code: 2,
      stderr: "flatplan: issue.json: \"sheets[0].pages\": a folded sheet has 4, 8, 16 or 32 pages\n",
    }
  })
}
