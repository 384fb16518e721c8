// These tests run the real main on a simulated machine. They cover the command line and its
// frequencies, and end_to_end/ has a file for each other part of the job.
import server/scenarios { CommandResult, run_command, start_command }

pub fn with_tool(scene: fn()) { scenarios.run(main, autostart: false, scene) }

test "each frequency is refined alone, and one that's unconverged sets the exit code"
    with scenarios {
  with_tool(() => {
    alone = ["7", "1e6", "14"].map(megahertz => run_command("-l 10 -r 0.001 {megahertz}"))
    expect alone.map(result => result.exit_code) == [0, 1, 0]
    expect run_command("-l 10 -r 0.001 7 1e6 14")
      == CommandResult { exit_code: 1, stdout: alone.map(result => result.stdout).join("\n") }
  })
}

test "a range prints just what its decimals do" with scenarios {
  (ranges, decimals) = each(
    ("0.1:0.3:0.1 0.25 0.31:0.335:0.02", "0.1 0.2 0.3 0.25 0.31 0.33"),
    ("0.3 3e-1:.3:1 1e6:2e6:1e6", "0.3 0.3 1e6 2e6"),
  )
  with_tool(() => {
    result = run_command("-l 477 -r 0.01 {ranges}")
    expect result.stdout.count(" MHz: ") == decimals.words().count()
    expect result == run_command("-l 477 -r 0.01 {decimals}")
  })
}

test "a bad command line is refused before anything is solved" with scenarios {
  (arguments, message) = each(
    ("-l 0 -r 0.001 14", "--length: has to be positive"),
    ("-l nan -r 0.001 14", "--length has to be a number"),
    ("-l 10 -r 1e-30 14", "--radius: has to be positive"),
    ("-l 10 14", "--radius is needed"),
    ("-l 10 -r 0.001", "too few arguments for MHZ"),
    ("-l 10 -r 0.001 14 -7", "MHZ: has to be positive"),
    ("-l 10.3 -r 0.001 14.1 2e20", "MHZ: has to be positive, from 1e-20 to 1e20"),
    ("-l 10 -r 0.001 14 x", "dipole: MHZ has to be a number, such as 0.5 or 1e-8 (see --help)\n"),
    ("-l 10.3 -r 0.001 14.1 10:20:0.001", "the range \"10:20:0.001\" gives more than 10,000"),
    ("-l 10 -r 0.001 14 15:14:1", "the range \"15:14:1\" has a FROM that's above its TO"),
    ("-l 10 -r 0.001 14 -1:+2:1", "the range \"-1:+2:1\" has to be FROM:TO:STEP"),
    ("-l 10 -r 0.001 -z 0 14", "--line: has to be positive"),
    ("-l 10.3 -r 0.001 -s 1.5 14:14.2:0.1", "--max-swr needs --line"),
    ("-l 10 -r 0.001 -s 2 14", "--max-swr needs --line"),
    ("-l 10 -r 0.001 -z 50 -s 1 14", "--max-swr: has to be over 1"),
    ("-l 10 -r 0.001 -z 50 -s -3 14", "--max-swr: has to be over 1"),
    ("-l 10 -r 0.001 -z 50 -s 2e20 14", "--max-swr: has to be over 1, and at most 1e20"),
    ("-l 10 -r 0.001 -z 50 -s nan 14", "--max-swr has to be a number"),
    ("-l 10.3 -r 0.001 -o 20m.s1p 14.1", "--touchstone needs --line"),
    ("-l 10 -r 0.001 -z 50 -o - 14", "--touchstone: - isn't accepted"),
    ("-l 10 -r 0.001 -m 0 14", "--min-segment: has to be positive"),
    ("-l 10 -r 0.001 -t 0.01 14", "--tolerance has to be a positive number and its unit"),
  )
  with_tool(() => {
    result = run_command(arguments)
    expect result.exit_code == 2 and result.stdout == ""
    expect result.stderr.contains(message)
  })
}

test "a reader that goes away ends the tool with 141" with scenarios {
  with_tool(() => {
    process = start_command("-l 10 -r 0.001 14")
    process.close_output()
    expect process.wait_for_exit(1m) == 141
  })
}
