// These tests run the real main on a simulated machine, as do those in command/.
import server/scenarios { CommandResult, run_command, start_command }

pub fn with_tool(scene: fn()) { scenarios.run(main, autostart: false, scene) }

test "the help covers both ways to set the threshold" with scenarios {
  with_tool(() => {
    help = run_command("--help").stdout
    expect help.contains("--as-good-as A") and help.contains("from 0 to 1 (0 by default)")
  })
}

test "if an option is given twice, the last value counts" with scenarios {
  with_tool(() => {
    (first, last) = each(
      ("-m 2^16", "-m 2^31"),
      ("-d 2", "-d 3"),
      ("-t 0.9", "-t 0.1"),
      ("--top 2", "--top 1"),
      ("--generator mcg", "--generator lcg"),
      ("--as-good-as 5", "--as-good-as 69069"),
    )

    expect run_command("-m 2^32 {first} {last} 69069 1664525")
      == run_command("-m 2^32 {last} 69069 1664525")
    expect run_command("-m 2^32 {first} {last} 69069 1664525")
      != run_command("-m 2^32 {first} 69069 1664525")
  })
}

test "the heading and the grading go by the last modulus, generator and dimensions" with scenarios {
  with_tool(() => {
    expected = """
      modulus 4294967296, dimensions up to 3, threshold 0
      generator mcg, period 1073741824, graded modulo 1073741824
      3 candidates: 1 accepted, 2 rejected
        2 rejected as unfit

      1. 69069 (0x10dcd): merit 0.313127, worst in dimension 3
        dim     merit       gap  squared length  shortest vector
          2  0.462490  2^-13.99       265200616  (4850, -15546)
          3  0.313127   2^-8.49          129534  (22, 13, -359)

      rejected 65539 (0x10003) as unfit: it isn't 5 modulo 8

      rejected 0 (0x0) as unfit: it isn't 5 modulo 8

      """

    command =
      "-m 2^16 -m 2^32 --generator lcg --generator mcg -d 8 -d 3 --show-rejected " + "65539 69069 0"
    expect run_command(command) == CommandResult { stdout: expected }
  })
}

test "a reader that goes away ends the tool with 141" with scenarios {
  with_tool(() => {
    process = start_command("-m 7 3")
    process.close_output()
    expect process.wait_for_exit(1m) == 141
  })
}
