// These tests run the real main on a simulated machine.
import server/scenarios { CommandResult, run_command, write_file }

const forked = """
  task survey: 1 2/3, 5 1/3
  task road after survey: 2 50%, 3 50%
  task rail after survey: 2
  """

fn with_tool(scene: fn()) {
  scenarios.run(main, autostart: false, files: [("forked", forked)], scene)
}

test "the report, from a file or from standard input" with scenarios {
  expected = """
    Chance of finishing
      week  in that week  by that week
         3        33.33%        33.33%
         4        33.33%        66.67%
       5-6            0%        66.67%
         7        16.67%        83.33%
         8        16.67%          100%

    Chance of lying on a longest path
      survey    100%
      road      100%
      rail    50.00%

    """
  with_tool(() => {
    expect run_command("forked") == CommandResult { stdout: expected }
    expect run_command("", input: forked) == CommandResult { stdout: expected }
    expect run_command("-", input: forked) == CommandResult { stdout: expected }
    expect run_command("--exact forked").stdout.contains("   7           1/6           5/6\n")
  })
}

test "a plan that's refused prints only why" with scenarios {
  with_tool(() => {
    expect run_command("", input: "task a after b: 1\ntask b after a: 1") == CommandResult {
      exit_code: 1,
      stderr: "delays: line 1: circular dependency: a after b after a\n",
    }

    expect run_command("", input: "")
      == CommandResult { exit_code: 1, stderr: "delays: the plan has no tasks\n" }
    write_file("binary", [u8(0xff)])
    expect run_command("binary")
      == CommandResult { exit_code: 1, stderr: "delays: the plan isn't UTF-8 text\n" }
  })
}

test "a wrong command line" with scenarios {
  with_tool(() => {
    expect run_command("x")
      == CommandResult { exit_code: 2, stderr: "delays: \"x\": no such file or folder\n" }
    expect run_command("--fast forked").exit_code == 2
    expect run_command("--help").stdout.contains("task design")
  })
}
