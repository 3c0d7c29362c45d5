// These tests run the real main on a simulated machine.
import server/scenarios { run_command }

fn with_tool(scene: fn()) { scenarios.run(main, autostart: false, scene) }

test "a run shows installs, rejections and the helpers' troubles" with scenarios {
  with_tool(() => {
    run = run_command("")
    expect run.exit_code == 0 and run.stderr == ""
    for text in ["installed merge 1 in level 1", "REJECTED", "crashed", "stalled"] {
      expect run.stdout.contains(text)
    }

    expect not run.stdout.contains("planned")
  })
}

test "--verbose adds the plans and who has each part" with scenarios {
  with_tool(() => {
    output = run_command("--ticks 300 --verbose").stdout
    expect output.contains(
      "   255  owner 1    planned merge 1 into level 1, in 2 parts: #1 #2 #3 #4\n"
    )
    expect output.contains("gave merge 1 part 2 to helper")
  })
}

test "too few helpers lead to pauses" with scenarios {
  with_tool(() => {
    output = run_command("--helpers 1 --writes 8").stdout
    expect output.contains("PAUSED writers") and output.contains("resumed writers after")
  })
}

test "a number that's out of range is refused" with scenarios {
  with_tool(() => {
    for arguments in [
      "--owners 0", "--keys 0", "--delay 0", "--loss 101", "--ticks -1", "--seed x",
    ] {
      run = run_command(arguments)
      expect run.exit_code == 2 and run.stdout == "" and run.stderr.contains(arguments.cut(' ').0)
    }
  })
}

// Returns the cells of each row below the heading of a table in the output.
fn table_rows(output: Str, heading: Str) -> List<List<Text>> {
  section =
    output.split_text("\n\n").first_where(text => text.contains(heading)) else panic("no {heading}")
  section.lines()[1..].map(line => line.words().map(word => copy word))
}

fn column(rows: [List<Text>], at: Int) -> List<Int> {
  rows.map(row => row[at].to_int() else panic("a cell isn't a whole number"))
}

test "the tables agree with the events and with each other" with scenarios {
  with_tool(() => {
    output = run_command(each("", "--helpers 1 --writes 8", "--helpers 0 --owners 3")).stdout
    timeline = table_rows(output, "backlog")
    totals = table_rows(output, "mean wait")

    expect column(timeline, 1).sum() == output.count("installed merge")
    expect column(totals, 7).sum() == output.count("installed merge")
    expect column(timeline, 2).sum() == output.count("REJECTED")
    expect column(totals, 8).sum()
      == output.lines().count(line => line.contains("REJECTED") and not line.contains(" part "))
    expect column(totals, 8).sum() + column(totals, 10).sum() == output.count("REJECTED")
    expect column(totals, 9).sum() == output.count("abandoned merge")
    expect column(totals, 4).sum() == output.count("PAUSED")

    pauses =
      output.lines().filter_map(line => (try line.cut_text("writers after ").1).cut(' ').0.to_int())
    expect column(timeline, 3).sum() == pauses.sum() and column(totals, 5).sum() == pauses.sum()

    changes = column(timeline, 7)
    expect changes.any(change => change > 0) and changes.sum() == 0
    expect column(timeline, 6).last() == 0 and column(timeline, 4).last() == 0
  })
}

test "the timeline is short and ends with the last tick, however long the run" with scenarios {
  with_tool(() => {
    ticks = each(1, 1600, 1601, 1650, 3200, 3299, 9000)
    rows = table_rows(run_command("-q --writes 0 --helpers 0 --ticks {ticks}").stdout, "backlog")
    expect rows.size <= 32 and column(rows, 0).last() == ticks
  })
}

test "--quiet prints just the tables" with scenarios {
  with_tool(() => {
    quiet = run_command("--quiet").stdout
    expect not quiet.contains("installed merge") and run_command("").stdout.ends_with("\n\n{quiet}")
    expect quiet.ends_with("Wrong answers: 0.\n")
    expect run_command("-q -v").exit_code == 2
  })
}

test "a run of no length has nothing to report" with scenarios {
  with_tool(() => {
    run = run_command("--ticks 0")
    expect run.exit_code == 0 and run.stdout.contains("The run ended at tick 0.")
  })
}
