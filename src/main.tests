// These tests run the real main on a simulated machine.
import server/scenarios { CommandResult, run_command, write_file }

const forked = """
  task survey: 1 2/3, 5 1/3
  task road after survey: 2 50%, 3 50%
  task rail after survey: 2
  """

fn with_tool(scene: fn()) {
  scenarios.run(main, autostart: false, files: [("forked", forked)], scene)
}

test "the report, from a file or from standard input" with scenarios {
  expected = """
    Chance of finishing
      week  in that week  by that week
         3        33.33%        33.33%
         4        33.33%        66.67%
       5-6            0%        66.67%
         7        16.67%        83.33%
         8        16.67%          100%

    Chance of lying on a longest path
      survey    100%
      road      100%
      rail    50.00%

    """
  with_tool(() => {
    expect run_command("forked") == CommandResult { stdout: expected }
    expect run_command("", input: forked) == CommandResult { stdout: expected }
    expect run_command("-", input: forked) == CommandResult { stdout: expected }
    expect run_command("--exact forked").stdout.contains("   7           1/6           5/6\n")
  })
}

test "a speedup is credited only with what it does for the whole project" with scenarios {
  // Rail's speedup halves its time, but the road is never quicker than the rail was.
  offers = """
    deadline 3
    speedup express on rail costs 10: 1
    speedup drones on survey costs 2500: 1
    speedup crew on road costs 1200.5: 2
    speedup gamble on road costs 0: 1 1/4, 9 3/4
    """
  expected = """
    Chance of finishing by the deadline, week 3: 33.33%

    Speedups, each bought alone
      speedup  task       price  on time   change
      express  rail       10.00   33.33%     none
      drones   survey  2,500.00   50.00%  +16.67%
      crew     road    1,200.50   66.67%  +33.33%
      gamble   road        0.00   16.67%  -16.67%

    Best speedup: crew, for 1,200.50, raises the deadline odds from 33.33% to 66.67%.

    """
  with_tool(() => {
    alone = run_command("forked").stdout
    expect run_command("", input: "{forked}\n{offers}")
      == CommandResult { stdout: "{alone}\n{expected}" }
  })
}

test "nothing is recommended for a deadline that's out of reach, or safe already" with scenarios {
  (deadline, odds) = each((0, "0%"), (1000, "100%"))
  with_tool(() => {
    output = run_command(
      "",
      input: "{forked}\ndeadline {deadline}\nspeedup crew on road costs 1: 2",
    ).stdout
    expect output.contains("deadline, week {deadline}: {odds}\n")
    expect output.ends_with("\nNo speedup improves the deadline odds.\n")
  })
}

test "a plan that's refused prints only why" with scenarios {
  with_tool(() => {
    expect run_command("", input: "task a after b: 1\ntask b after a: 1") == CommandResult {
      exit_code: 1,
      stderr: "delays: line 1: circular dependency: a after b after a\n",
    }

    expect run_command("", input: "")
      == CommandResult { exit_code: 1, stderr: "delays: the plan has no tasks\n" }
    write_file("binary", [u8(0xff)])
    expect run_command("binary")
      == CommandResult { exit_code: 1, stderr: "delays: the plan isn't UTF-8 text\n" }
  })
}

test "a wrong command line" with scenarios {
  with_tool(() => {
    expect run_command("x")
      == CommandResult { exit_code: 2, stderr: "delays: \"x\": no such file or folder\n" }
    expect run_command("--fast forked").exit_code == 2
    expect run_command("--help").stdout.contains("task design")
  })
}
