// These tests run the real main on a simulated machine.
import server/scenarios { run_command }

fn with_tool(scene: fn()) { scenarios.run(main, autostart: false, scene) }

test "a run shows installs, rejections and the helpers' troubles" with scenarios {
  with_tool(() => {
    run = run_command("")
    expect run.exit_code == 0 and run.stderr == ""
    for text in ["installed merge 1 in level 1", "REJECTED", "crashed", "stalled"] {
      expect run.stdout.contains(text)
    }

    expect not run.stdout.contains("planned")
  })
}

test "--verbose adds the plans and who has each part" with scenarios {
  with_tool(() => {
    output = run_command("--ticks 300 --verbose").stdout
    expect output.contains(
      "   255  owner 1    planned merge 1 into level 1, in 2 parts: #1 #2 #3 #4\n"
    )
    expect output.contains("gave merge 1 part 2 to helper")
  })
}

test "too few helpers lead to pauses" with scenarios {
  with_tool(() => {
    output = run_command("--helpers 1 --writes 8").stdout
    expect output.contains("PAUSED writers") and output.contains("resumed writers after")
  })
}

test "a number that's out of range is refused" with scenarios {
  with_tool(() => {
    for arguments in [
      "--owners 0", "--keys 0", "--delay 0", "--loss 101", "--ticks -1", "--seed x",
    ] {
      run = run_command(arguments)
      expect run.exit_code == 2 and run.stdout == "" and run.stderr.contains(arguments.cut(' ').0)
    }
  })
}
