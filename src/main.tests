// These tests run the real main on a simulated machine.
import server/scenarios { CommandResult, run_command, write_file }

const forked = """
  task survey: 1 2/3, 5 1/3
  task road after survey: 2 50%, 3 50%
  task rail after survey: 2
  """

fn with_tool(scene: fn()) {
  scenarios.run(main, autostart: false, files: [("forked", forked)], scene)
}

fn expect_report(arguments: Str, text: Str, expected: Str) {
  with_tool(() => {
    expect run_command(arguments, input: text) == CommandResult { stdout: expected }
  })
}

// A plan that's refused gets exit code 1, no report, and one line that says why.
fn expect_refusal(text: [u8], why: Str) {
  with_tool(() => {
    write_file("plan", text)
    refused = CommandResult { exit_code: 1, stderr: "delays: {why}\n" }
    expect run_command("plan") == refused
    if text.utf8() is some(input) { expect run_command("", input) == refused }
  })
}

test "the report, from a file or from standard input" with scenarios {
  expected = """
    Chance of finishing
      week  in that week  by that week
         3        33.33%        33.33%
         4        33.33%        66.67%
       5-6            0%        66.67%
         7        16.67%        83.33%
         8        16.67%          100%

    Chance of lying on a longest path
      survey    100%
      road      100%
      rail    50.00%

    """
  with_tool(() => {
    expect run_command("forked") == CommandResult { stdout: expected }
    expect run_command("", input: forked) == CommandResult { stdout: expected }
    expect run_command("-", input: forked) == CommandResult { stdout: expected }
    expect run_command("--exact forked").stdout.contains("   7           1/6           5/6\n")
  })
}

test "a speedup is credited only with what it does for the whole project" with scenarios {
  // Rail's speedup halves its time, but the road is never quicker than the rail was.
  offers = """
    deadline 3
    speedup express on rail costs 10: 1
    speedup drones on survey costs 2500: 1
    speedup crew on road costs 1200.5: 2
    speedup gamble on road costs 0: 1 1/4, 9 3/4
    """
  expected = """
    Chance of finishing by the deadline, week 3: 33.33%

    Speedups, each bought alone
      speedup  task       price  on time   change
      express  rail       10.00   33.33%     none
      drones   survey  2,500.00   50.00%  +16.67%
      crew     road    1,200.50   66.67%  +33.33%
      gamble   road        0.00   16.67%  -16.67%

    Best speedup: crew, for 1,200.50, raises the deadline odds from 33.33% to 66.67%.

    """
  with_tool(() => {
    alone = run_command("forked").stdout
    expect run_command("", input: "{forked}\n{offers}")
      == CommandResult { stdout: "{alone}\n{expected}" }
  })
}

test "nothing is recommended for a deadline that's out of reach, or safe already" with scenarios {
  (deadline, odds) = each((0, "0%"), (1000, "100%"))
  with_tool(() => {
    output = run_command(
      "",
      input: "{forked}\ndeadline {deadline}\nspeedup crew on road costs 1: 2",
    ).stdout
    expect output.contains("deadline, week {deadline}: {odds}\n")
    expect output.ends_with("\nNo speedup improves the deadline odds.\n")
  })
}

test "a plan that's refused prints only why" with scenarios {
  expect_refusal(
    "task a after b: 1\ntask b after a: 1",
    "line 1: circular dependency: a after b after a",
  )
  expect_refusal("", "the plan has no tasks")
  expect_refusal([u8(0xff)], "the plan isn't UTF-8 text")
}

test "a wrong command line" with scenarios {
  with_tool(() => {
    name = each("x", "missing.plan")
    expect run_command(name)
      == CommandResult { exit_code: 2, stderr: "delays: \"{name}\": no such file or folder\n" }
    expect run_command("--fast forked").exit_code == 2
    expect run_command("--help").stdout.contains("task design")
    expect run_command("--help").stdout.contains("done design took 4")
  })
}

test "two speedups that only help together are bought together" with scenarios {
  text = """
    task road: 6
    task rail: 6
    deadline 4
    budget 1000
    speedup crew on road costs 400: 4
    speedup crane on rail costs 600: 4 75%, 6 25%
    """
  expected = """
    Chance of finishing
      week  in that week  by that week
         6          100%          100%

    Chance of lying on a longest path
      road  100%
      rail  100%

    Chance of finishing by the deadline, week 4: 0%

    Speedups, each bought alone
      speedup  task   price  on time  change
      crew     road  400.00       0%    none
      crane    rail  600.00       0%    none

    No speedup improves the deadline odds.

    What a budget of 1,000.00 can buy
         price  on time   change  speedups
      1,000.00   75.00%  +75.00%  crew, crane

    Best package: crew, crane, for 1,000.00, raises the deadline odds from 0% to 75.00%.

    Chance of finishing with the best package
      week  in that week  by that week
         4        75.00%        75.00%
         5            0%        75.00%
         6        25.00%          100%

    Chance of lying on a longest path with the best package
      rail    100%
      road  75.00%

    """
  expect_report("", text, expected)
}

test "a budget's table shows what less money would do" with scenarios {
  text = """
    budget 2000
    task survey: 1 50%, 2 50%
    task road after survey: 2 50%, 4 50%
    task rail after survey: 2 1/2, 4 1/2
    task opening after road, rail: 1
    deadline 5
    speedup drone on survey costs 300: 0 50%, 1 50%
    speedup crew on road costs 700: 2 90%, 3 10%
    speedup night-crew on road costs 1200: 2
    speedup crane on rail costs 799.50: 2
    speedup magic on survey costs 2000.01: 0
    """
  expected = """
    Chance of finishing
      week  in that week  by that week
         4        12.50%        12.50%
         5        12.50%        25.00%
         6        37.50%        62.50%
         7        37.50%          100%

    Chance of lying on a longest path
      survey     100%
      opening    100%
      road     75.00%
      rail     75.00%

    Chance of finishing by the deadline, week 5: 25.00%

    Speedups, each bought alone
      speedup     task       price  on time   change
      drone       survey    300.00   62.50%  +37.50%
      crew        road      700.00   47.50%  +22.50%
      night-crew  road    1,200.00   50.00%  +25.00%
      crane       rail      799.50   50.00%  +25.00%
      magic       survey  2,000.01     100%  +75.00%

    Best speedup: magic, for 2,000.01, raises the deadline odds from 25.00% to 100%.

    What a budget of 2,000.00 can buy
         price  on time   change  speedups
        300.00   62.50%  +37.50%  drone
      1,000.00   75.00%  +50.00%  drone, crew
      1,499.50   95.00%  +70.00%  crew, crane
      1,799.50     100%  +75.00%  drone, crew, crane

    Best package: drone, crew, crane, for 1,799.50, raises the deadline odds from 25.00% to 100%.

    Chance of finishing with the best package
      week  in that week  by that week
         3        45.00%        45.00%
         4        50.00%        95.00%
         5         5.00%          100%

    Chance of lying on a longest path with the best package
      survey     100%
      road       100%
      opening    100%
      rail     90.00%

    """
  expect_report("", text, expected)
}

test "a package has nothing that's idle, and ties go to fewer speedups and then the first listed"
    with scenarios {
  text = """
    task a: 3
    task b after a: 3
    task c after b: 3 2/3, 9 1/3
    task side: 1
    deadline 7
    budget 500
    speedup gift on side costs 0: 0
    speedup trim-a on a costs 100: 2
    speedup trim-b on b costs 100: 2
    speedup cut-b on b costs 200: 1
    speedup cut-a on a costs 200: 1
    speedup worse on c costs 0: 9
    """
  expected = """
    Chance of finishing
       week  in that week  by that week
          9           2/3           2/3
      10-14             0           2/3
         15           1/3             1

    Chance of lying on a longest path
      a     1
      b     1
      c     1
      side  0

    Chance of finishing by the deadline, week 7: 0

    Speedups, each bought alone
      speedup  task   price  on time  change
      gift     side    0.00        0    none
      trim-a   a     100.00        0    none
      trim-b   b     100.00        0    none
      cut-b    b     200.00      2/3    +2/3
      cut-a    a     200.00      2/3    +2/3
      worse    c       0.00        0    none

    Best speedup: cut-b, for 200.00, raises the deadline odds from 0 to 2/3.

    What a budget of 500.00 can buy
       price  on time  change  speedups
      200.00      2/3    +2/3  cut-b

    Best package: cut-b, for 200.00, raises the deadline odds from 0 to 2/3.

    Chance of finishing with the best package
      week  in that week  by that week
         7           2/3           2/3
      8-12             0           2/3
        13           1/3             1

    Chance of lying on a longest path with the best package
      a     1
      b     1
      c     1
      side  0

    """
  expect_report("--exact", text, expected)
}

test "one line says that nothing within the budget helps" with scenarios {
  text = """
    task a: 2 50%, 4 50%
    deadline 3
    budget 99.99
    speedup rush on a costs 100: 2
    """
  expected = """
    Chance of finishing
      week  in that week  by that week
         2        50.00%        50.00%
         3            0%        50.00%
         4        50.00%          100%

    Chance of lying on a longest path
      a  100%

    Chance of finishing by the deadline, week 3: 50.00%

    Speedups, each bought alone
      speedup  task   price  on time   change
      rush     a     100.00     100%  +50.00%

    Best speedup: rush, for 100.00, raises the deadline odds from 50.00% to 100%.

    No package within the budget of 99.99 improves the deadline odds.

    """
  expect_report("", text, expected)
}

test "a free speedup gets a row, and prices that are too large to add up don't fit" with scenarios {
  text = """
    task a: 2 50%, 4 50%
    task b: 2 50%, 4 50%
    task c: 2 50%, 4 50%
    deadline 3
    budget 90000000000000000
    speedup one on a costs 60000000000000000: 2
    speedup two on b costs 50000000000000000: 2
    speedup favor on c costs 0: 2
    """
  expected = """
    Chance of finishing
      week  in that week  by that week
         2        12.50%        12.50%
         3            0%        12.50%
         4        87.50%          100%

    Chance of lying on a longest path
      a  62.50%
      b  62.50%
      c  62.50%

    Chance of finishing by the deadline, week 3: 12.50%

    Speedups, each bought alone
      speedup  task                      price  on time   change
      one      a     60,000,000,000,000,000.00   25.00%  +12.50%
      two      b     50,000,000,000,000,000.00   25.00%  +12.50%
      favor    c                          0.00   25.00%  +12.50%

    Best speedup: favor, for 0.00, raises the deadline odds from 12.50% to 25.00%.

    What a budget of 90,000,000,000,000,000.00 can buy
                          price  on time   change  speedups
                           0.00   25.00%  +12.50%  favor
      50,000,000,000,000,000.00   50.00%  +37.50%  two, favor

    Best package: two, favor, for 50,000,000,000,000,000.00, raises the deadline odds from 12.50% to 50.00%.

    Chance of finishing with the best package
      week  in that week  by that week
         2        50.00%        50.00%
         3            0%        50.00%
         4        50.00%          100%

    Chance of lying on a longest path with the best package
      a    100%
      b  50.00%
      c  50.00%

    """
  expect_report("", text, expected)
}

test "a budget that's refused prints only why" with scenarios {
  var crowded = "deadline 1\nbudget 13\n"
  for n in 0..13 {
    crowded.add("task t{n}: 2\nspeedup s{n} on t{n} costs 1: 1\n")
  }

  expect_refusal(
    crowded,
    "line 2: more than 4,096 packages fit the budget; lower it or list fewer speedups",
  )
  expect_refusal(
    "task a: 2\nbudget 100\n",
    "line 2: a budget needs a `deadline WEEK` line to judge its packages by",
  )
  expect_refusal(
    "task a: 2\ndeadline 1\nbudget 15.000\n",
    "line 3: expected a budget such as 1200 or 99.50, but found 15.000",
  )
}

test "a budget with no speedups buys nothing" with scenarios {
  with_tool(() => {
    text = "{forked}\ndeadline 3"
    without = run_command("", input: text).stdout
    expect run_command("", input: "{text}\nbudget 1e3").stdout
      == "{without}\nNo package within the budget of 1,000.00 improves the deadline odds.\n"
  })
}

test "the odds follow from what a task really took" with scenarios {
  text = """
    task survey: 1 50%, 2 50%
    task road after survey: 2 50%, 4 50%
    task rail after survey: 2 75%, 4 25%
    task opening after road, rail: 1
    deadline 6
    speedup crew on road costs 1200: 2 90%, 3 10%
    done survey took 3
    """
  expected = """
    Chance of finishing
      week  in that week  by that week
         6        37.50%        37.50%
         7            0%        37.50%
         8        62.50%          100%

    Chance of lying on a longest path
      survey     100%
      opening    100%
      road     87.50%
      rail     62.50%

    Chance of finishing by the deadline, week 6: 37.50%

    Speedups, each bought alone
      speedup  task     price  on time   change
      crew     road  1,200.00   67.50%  +30.00%

    Best speedup: crew, for 1,200.00, raises the deadline odds from 37.50% to 67.50%.

    """
  expect_report("", text, expected)
}

test "a task may have taken no time, or longer than any estimate" with scenarios {
  text = """
    done permit took 4  # later than any estimate
    done mandate took 0
    task mandate: 1 1/2, 2 1/2
    task permit after mandate: 2 2/3, 3 1/3
    task design after mandate: 3 1/3, 4 1/3, 6 1/3
    task works after permit, design: 5
    deadline 9
    """
  expected = """
    Chance of finishing
      week  in that week  by that week
         9           2/3           2/3
        10             0           2/3
        11           1/3             1

    Chance of lying on a longest path
      mandate    1
      works      1
      permit   2/3
      design   2/3

    Chance of finishing by the deadline, week 9: 2/3

    """
  expect_report("--exact", text, expected)
}

test "if every task is done, one week is certain" with scenarios {
  text = """
    task road: 2 50%, 4 50%
    task rail: 2 50%, 4 50%
    task opening after road, rail: 1
    done opening took 2
    done road took 5
    done rail took 3
    deadline 6
    """
  expected = """
    Chance of finishing
      week  in that week  by that week
         7          100%          100%

    Chance of lying on a longest path
      road     100%
      opening  100%
      rail       0%

    Chance of finishing by the deadline, week 6: 0%

    """
  expect_report("", text, expected)
}

test "a budget is spent on what's left to do" with scenarios {
  text = """
    task survey: 1 50%, 3 50%
    task road after survey: 3 25%, 6 75%
    task rail after survey: 6
    deadline 6
    budget 1000
    speedup crew on road costs 400: 4
    speedup crane on rail costs 600: 4 75%, 6 25%
    done survey took 2
    """
  expected = """
    Chance of finishing
      week  in that week  by that week
         8          100%          100%

    Chance of lying on a longest path
      survey    100%
      rail      100%
      road    75.00%

    Chance of finishing by the deadline, week 6: 0%

    Speedups, each bought alone
      speedup  task   price  on time   change
      crew     road  400.00       0%     none
      crane    rail  600.00   18.75%  +18.75%

    Best speedup: crane, for 600.00, raises the deadline odds from 0% to 18.75%.

    What a budget of 1,000.00 can buy
         price  on time   change  speedups
        600.00   18.75%  +18.75%  crane
      1,000.00   75.00%  +75.00%  crew, crane

    Best package: crew, crane, for 1,000.00, raises the deadline odds from 0% to 75.00%.

    Chance of finishing with the best package
      week  in that week  by that week
         6        75.00%        75.00%
         7            0%        75.00%
         8        25.00%          100%

    Chance of lying on a longest path with the best package
      survey    100%
      rail      100%
      road    75.00%

    """
  expect_report("", text, expected)
}

test "a done line that's refused prints only why" with scenarios {
  refusals: List<(Text, Text)> = [
    ("done survey took 2.5\n", "line 2: expected a whole number of weeks, but found 2.5"),
    ("done Survey took 2\n", "line 2: there's no task named Survey"),
    ("done survey took 2\ndone survey took 2\n", "line 3: survey is already done on line 2"),
    (
      "task road after survey: 2 50%, 4 50%\ndone road took 2\n",
      "line 3: road is done, but it's after survey, which isn't",
    ),
  ]

  for (text, why) in refusals { expect_refusal("task survey: 1\n{text}", why) }
}

test "a speedup on a task that's done changes nothing, and isn't bought even if it's free"
    with scenarios {
  text = """
    task survey: 1 50%, 3 50%
    task road after survey: 2 50%, 4 50%
    deadline 5
    budget 1000
    speedup drone on survey costs 0: 1
    speedup slow on survey costs 10: 9
    speedup crew on road costs 700: 2 75%, 4 25%
    done survey took 3
    """
  expected = """
    Chance of finishing
      week  in that week  by that week
         5        50.00%        50.00%
         6            0%        50.00%
         7        50.00%          100%

    Chance of lying on a longest path
      survey  100%
      road    100%

    Chance of finishing by the deadline, week 5: 50.00%

    Speedups, each bought alone
      speedup  task     price  on time   change
      drone    survey    0.00   50.00%     none
      slow     survey   10.00   50.00%     none
      crew     road    700.00   75.00%  +25.00%

    Best speedup: crew, for 700.00, raises the deadline odds from 50.00% to 75.00%.

    What a budget of 1,000.00 can buy
       price  on time   change  speedups
      700.00   75.00%  +25.00%  crew

    Best package: crew, for 700.00, raises the deadline odds from 50.00% to 75.00%.

    Chance of finishing with the best package
      week  in that week  by that week
         5        75.00%        75.00%
         6            0%        75.00%
         7        25.00%          100%

    Chance of lying on a longest path with the best package
      survey  100%
      road    100%

    """
  expect_report("", text, expected)
}

test "a deadline that has lost a digit before its comma is refused" with scenarios {
  expect_refusal("task a: 2\ndeadline ,5\n", "line 2: expected `deadline WEEK`")
}

test "zero-width spaces around `after` get the plan refused" with scenarios {
  expect_refusal(
    "task a: 5\ntask b\u{200b}after\u{200b}a: 2\ndeadline 6\n",
    "line 2: this line has an invisible character, U+200B; retype it",
  )
}

test "a byte-order mark, a non-joiner in a name and anything in a comment are allowed"
    with scenarios {
  text = """
    \u{feff}task a: 5  # pasted\u{200b} text
    task b\u{200c}c after a: 2
    deadline 7  # week 7, at the latest
    """
  expected = """
    Chance of finishing
      week  in that week  by that week
         7          100%          100%

    Chance of lying on a longest path
      a   100%
      b\u{200c}c  100%

    Chance of finishing by the deadline, week 7: 100%

    """
  expect_report("", text, expected)
}

test "speedups on tasks that are done don't get a plan refused" with scenarios {
  var text = "deadline 3\nbudget 100\n"
  for n in 1..=13 {
    text.add("task t{n}: 2 50%, 4 50%\nspeedup s{n} on t{n} costs 1: 2\n")
    if n < 13 { text.add("done t{n} took 3\n") }
  }

  expected = """
    Chance of finishing
      week  in that week  by that week
         3        50.00%        50.00%
         4        50.00%          100%

    Chance of lying on a longest path
      t1   50.00%
      t2   50.00%
      t3   50.00%
      t4   50.00%
      t5   50.00%
      t6   50.00%
      t7   50.00%
      t8   50.00%
      t9   50.00%
      t10  50.00%
      t11  50.00%
      t12  50.00%
      t13  50.00%

    Chance of finishing by the deadline, week 3: 50.00%

    Speedups, each bought alone
      speedup  task  price  on time   change
      s1       t1     1.00   50.00%     none
      s2       t2     1.00   50.00%     none
      s3       t3     1.00   50.00%     none
      s4       t4     1.00   50.00%     none
      s5       t5     1.00   50.00%     none
      s6       t6     1.00   50.00%     none
      s7       t7     1.00   50.00%     none
      s8       t8     1.00   50.00%     none
      s9       t9     1.00   50.00%     none
      s10      t10    1.00   50.00%     none
      s11      t11    1.00   50.00%     none
      s12      t12    1.00   50.00%     none
      s13      t13    1.00     100%  +50.00%

    Best speedup: s13, for 1.00, raises the deadline odds from 50.00% to 100%.

    What a budget of 100.00 can buy
      price  on time   change  speedups
       1.00     100%  +50.00%  s13

    Best package: s13, for 1.00, raises the deadline odds from 50.00% to 100%.

    Chance of finishing with the best package
      week  in that week  by that week
         3          100%          100%

    Chance of lying on a longest path with the best package
      t1   100%
      t2   100%
      t3   100%
      t4   100%
      t5   100%
      t6   100%
      t7   100%
      t8   100%
      t9   100%
      t10  100%
      t11  100%
      t12  100%
      t13    0%

    """
  expect_report("", text, expected)
}

test "exact odds of a plan in a file, whose branches share only some of their needs"
    with scenarios {
  text = """
    task permit: 1 1/2, 3 1/2
    task design: 2
    task road after permit: 2 2/3, 3 1/3
    task bridge after permit, design: 1 75%, 2 25%
    """
  expected = """
    Chance of finishing
      week  in that week  by that week
         3           1/4           1/4
         4           1/4           1/2
         5           1/3           5/6
         6           1/6             1

    Chance of lying on a longest path
      permit  11/12
      road    11/12
      bridge  11/24
      design    3/8

    """
  with_tool(() => {
    write_file("works.plan", text)
    expect run_command("--exact works.plan") == CommandResult { stdout: expected }
  })
}

test "a circle is shown from its first task, without one that only waits for it" with scenarios {
  text = """
    task opening after deck: 1
    task deck after piers: 4
    task steel after deck: 6
    task piers after steel: 7
    """
  expect_refusal(text, "line 2: circular dependency: deck after piers after steel after deck")
}

test "a gain that's too small to show is recommended at any price" with scenarios {
  text = """
    task a: 1 99.999%, 9 0.001%
    task b: 1 99.9989%, 9 0.0011%
    deadline 5
    speedup cheap on a costs 10: 1
    speedup dear on b costs 1000000: 1
    """
  expected = """
    Chance of finishing
      week  in that week  by that week
         1       >99.99%       >99.99%
       2-8            0%       >99.99%
         9        <0.01%          100%

    Chance of lying on a longest path
      b  >99.99%
      a  >99.99%

    Chance of finishing by the deadline, week 5: >99.99%

    Speedups, each bought alone
      speedup  task         price  on time   change
      cheap    a            10.00  >99.99%  +<0.01%
      dear     b     1,000,000.00  >99.99%  +<0.01%

    Best speedup: dear, for 1,000,000.00, raises the deadline odds from >99.99% to >99.99%.

    """
  expect_report("", text, expected)
}

test "of speedups with the same gain, the cheapest wins, and then the first listed" with scenarios {
  text = """
    task road: 2 50%, 4 50%
    deadline 3
    speedup gamble on road costs 0: 1 25%, 9 75%
    speedup dear on road costs 900: 2
    speedup crew on road costs 500: 3
    speedup twin on road costs 500: 1
    """
  expected = """
    Chance of finishing
      week  in that week  by that week
         2        50.00%        50.00%
         3            0%        50.00%
         4        50.00%          100%

    Chance of lying on a longest path
      road  100%

    Chance of finishing by the deadline, week 3: 50.00%

    Speedups, each bought alone
      speedup  task   price  on time   change
      gamble   road    0.00   25.00%  -25.00%
      dear     road  900.00     100%  +50.00%
      crew     road  500.00     100%  +50.00%
      twin     road  500.00     100%  +50.00%

    Best speedup: crew, for 500.00, raises the deadline odds from 50.00% to 100%.

    """
  expect_report("-", text, expected)
}

test "three chances of 33.3% are refused, with their total" with scenarios {
  text = """
    task survey: 1
    task road after survey: 1 33.3%, 2 33.3%, 3 33.3%
    """
  expect_refusal(text, "line 2: the chances total 999/1000, but have to total exactly 1")
}

test "an unfinished task keeps a duration that the calendar has ruled out" with scenarios {
  text = """
    task survey: 10
    task permit: 2 90%, 20 10%
    task build after permit: 9
    done survey took 10
    deadline 12
    """
  expected = """
    Chance of finishing
       week  in that week  by that week
         11        90.00%        90.00%
      12-28            0%        90.00%
         29        10.00%          100%

    Chance of lying on a longest path
      permit  100%
      build   100%
      survey    0%

    Chance of finishing by the deadline, week 12: 90.00%

    """
  expect_report("", text, expected)
}

test "a comma that stands apart before an amount only parts words" with scenarios {
  text = """
    task a: 2
    deadline 1
    budget , 500
    speedup rush on a costs , 500: 1
    """
  expected = """
    Chance of finishing
      week  in that week  by that week
         2          100%          100%

    Chance of lying on a longest path
      a  100%

    Chance of finishing by the deadline, week 1: 0%

    Speedups, each bought alone
      speedup  task   price  on time  change
      rush     a     500.00     100%   +100%

    Best speedup: rush, for 500.00, raises the deadline odds from 0% to 100%.

    What a budget of 500.00 can buy
       price  on time  change  speedups
      500.00     100%   +100%  rush

    Best package: rush, for 500.00, raises the deadline odds from 0% to 100%.

    Chance of finishing with the best package
      week  in that week  by that week
         1          100%          100%

    Chance of lying on a longest path with the best package
      a  100%

    """
  expect_report("", text, expected)
}
