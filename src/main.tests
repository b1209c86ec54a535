// These tests run the real main on a simulated machine.
import server/scenarios { CommandResult, run_command, start_command }

fn with_tool(scene: fn()) { scenarios.run(main, autostart: false, scene) }

fn refusal(message: Str) -> CommandResult {
  CommandResult { exit_code: 2, stderr: "spectral: {message}\n" }
}

const minimal_standards = """
  modulus 2147483647, dimensions up to 3, threshold 0.4
  3 candidates: 2 accepted, 1 rejected
    1 rejected in dimension 2

  1. 48271 (0xbc8f): merit 0.826878, worst in dimension 3
    dim     merit       gap  squared length  shortest vector
      2  0.895998  2^-15.45      1990735345  (3399, 44488)
      3  0.826878  2^-10.23         1433881  (451, 948, 576)

  2. 69621 (0x10ff5): merit 0.783629, worst in dimension 2
    dim     merit       gap  squared length  shortest vector
      2  0.783629  2^-15.25      1522719629  (23902, 30845)
      3  0.920460  2^-10.38         1776803  (633, -1045, 533)

  """

test "it ranks multipliers from the command line or from its input" with scenarios {
  with_tool(() => {
    expected = CommandResult { stdout: minimal_standards }
    expect run_command("-m 2^31-1 -t 0.4 -d 3 16807 69621 48271") == expected

    input = "# Park and Miller\n16807\r\n\n  0xbc8f  # their second choice\n69621"
    expect run_command("-m 2^31-1 -t 0.4 -d 3", input: input) == expected
  })
}

test "--top shortens the list but not the counts" with scenarios {
  with_tool(() => {
    expect run_command("-m 2^31-1 -t 0.4 -d 3 --top 1 16807 69621 48271")
      == CommandResult { stdout: minimal_standards.cut_text("\n2. ").0 }
  })
}

test "it shows why a multiplier was rejected, and exits with 1 if all were" with scenarios {
  with_tool(() => {
    expected = """
      modulus 2147483648, dimensions up to 8, threshold 0.5
      1 candidate: 0 accepted, 1 rejected
        1 rejected in dimension 3

      rejected 65539 (0x10003) in dimension 3
        dim     merit      gap  squared length  shortest vector
          3  0.007501  2^-3.44             118  (9, -6, 1)

      """

    expect run_command("-m 2^31 -t 0.5 --show-rejected 65539")
      == CommandResult { exit_code: 1, stdout: expected }
  })
}

test "it warns of a multiplier that shares a factor with the modulus" with scenarios {
  with_tool(() => {
    expect run_command("-m 2^32 1664526").stdout.contains("warning: it shares a factor")
    expect not run_command("-m 2^32 1664525").stdout.contains("warning")
  })
}

test "bad input gets a message and no ranking" with scenarios {
  with_tool(() => {
    forms = "a whole number such as 65539, 0x10003 or 2^16+3"
    for modulus in ["0", "1", "ten"] {
      expect run_command("-m {modulus} 3") == refusal("the modulus must be at least 2, and {forms}")
    }

    expect run_command("-m 7 -t 70 3")
      == refusal("the threshold must be a decimal from 0 to 1, such as 0.7")
    expect run_command("-m 7 3 -3") == refusal("the multiplier \"-3\" isn't {forms}")
    expect run_command("-m 7", input: "3\n\n4 5\n") == refusal("line 3 isn't {forms}")
    expect run_command("-m 7", input: "# nothing\n") == refusal("no multipliers were given")
    expect run_command("-m 7 -d 9 3") == refusal("--dimensions must be 2 to 8 (see --help)")
    expect run_command("-m 7 -d 1 3") == refusal("--dimensions must be 2 to 8 (see --help)")
    expect run_command("-m 7 --top 0 3") == refusal("--top must be at least 1 (see --help)")
    expect run_command("3").exit_code == 2
  })
}

test "a comment doesn't hide lines that end with carriage returns" with scenarios {
  with_tool(() => {
    expect run_command("-m 2^31-1", input: "16807 # Park and Miller\r48271\r69621\r")
      == refusal("line 1 isn't {number_forms}")
  })
}

test "a reader that goes away ends the tool with 141" with scenarios {
  with_tool(() => {
    process = start_command("-m 7 3")
    process.close_output()
    expect process.wait_for_exit(1m) == 141
  })
}

test "input that arrives in many pieces is read as operands are" with scenarios {
  with_tool(() => {
    numbers = List.filled_by(1000, at => "{u64(at) *% 0x9e37_79b9_7f4a_7c15}")
    input = "\u{feff}{numbers.join("\n")}\n#{"-".repeat(20_000)}\n"
    options = "-m 2^64 -d 3 --top 3"
    expect run_command(options, input: input) == run_command("{options} {numbers.join(" ")}")
    expect run_command(options, input: "{input}\u{feff}5").stderr.contains("line 1002 isn't")
  })
}

// The cores share a rising floor while they read, and a few writers while they print. With
// --show-rejected there's no sieve, floor or writer, and a threshold of 0 rejects nothing.
test "in whatever order the cores run, they print what exact grading does" with scenarios {
  with_tool(() => {
    numbers = List.filled_by(800, at => "{u64(at * at) *% 0x9e37_79b9_7f4a_7c15}")
    input = numbers.join("\n#{"-".repeat(30)}\n")
    options = "-m 2^64 -d 2 --top {each(3, 200)}"
    expected = run_command("{options} --show-rejected", input: input)
    expect expected.exit_code == 0
    expect simulate(only: [], () => run_command(options, input: input)) == expected
  })
}

test "an lcg's unfit multipliers are rejected whatever their merit" with scenarios {
  with_tool(() => {
    expected = """
      modulus 4294967296, dimensions up to 4, threshold 0.5
      generator lcg, period 4294967296, graded modulo 4294967296
      7 candidates: 4 accepted, 3 rejected
        3 rejected as unfit

      1. 1664525 (0x19660d): merit 0.829112, worst in dimension 4
        dim     merit       gap  squared length  shortest vector
          2  0.997933  2^-16.10      4938916874  (54907, 43865)
          3  0.835255  2^-10.57         2322494  (133, 1073, -1074)
          4  0.829112   2^-7.98           63712  (116, 32, 196, 104)

      2. 69069 (0x10dcd): merit 0.754807, worst in dimension 4
        dim     merit       gap  squared length  shortest vector
          2  0.924981  2^-15.99      4243209856  (19400, -62184)
          3  0.789030  2^-10.49         2072544  (88, 52, -1436)
          4  0.754807   2^-7.84           52804  (177, -87, 91, 75)

      3. 2891336453 (0xac564b05): merit 0.754659, worst in dimension 2
        dim     merit       gap  squared length  shortest vector
          2  0.754659  2^-15.70      2824432234  (52655, -7203)
          3  0.803301  2^-10.52         2148194  (1279, -183, 692)
          4  0.798201   2^-7.92           59050  (35, 180, 156, 33)

      4. 22695477 (0x15a4e35): merit 0.596401, worst in dimension 3
        dim     merit       gap  squared length  shortest vector
          2  0.857748  2^-15.88      3648788008  (59998, 7002)
          3  0.596401  2^-10.09         1184114  (828, 439, 553)
          4  0.667282   2^-7.67           41268  (127, 43, -147, 41)

      rejected 65539 (0x10003) as unfit: it doesn't give the full period

      rejected 4294898227 (0xfffef233) as unfit: it doesn't give the full period

      rejected 69070 (0x10dce) as unfit: it doesn't give the full period

      """

    command = "-m 2^32 --generator lcg -t 0.5 -d 4 --show-rejected 69069 65539 1664525 "
      + "2891336453 22695477 4294898227 69070"
    expect run_command(command) == CommandResult { stdout: expected }
  })
}

test "an lcg's modulus needn't be a power of two" with scenarios {
  with_tool(() => {
    expected = """
      modulus 10000000000, dimensions up to 3, threshold 0
      generator lcg, period 10000000000, graded modulo 10000000000
      5 candidates: 3 accepted, 2 rejected
        2 rejected as unfit

      1. 4219755981 (0xfb845dcd): merit 0.666211, worst in dimension 3
        dim     merit       gap  squared length  shortest vector
          2  0.963574  2^-16.66     10721093248  (24312, 100648)
          3  0.666211  2^-10.65         2595578  (173, -1225, 1032)

      2. 3141592621 (0xbb40e62d): merit 0.420636, worst in dimension 3
        dim     merit       gap  squared length  shortest vector
          2  0.629595  2^-16.05      4577114792  (67654, 226)
          3  0.420636   2^-9.99         1034718  (227, 983, 130)

      3. 13141592621 (0x30f4cca2d): merit 0.420636, worst in dimension 3
        dim     merit       gap  squared length  shortest vector
          2  0.629595  2^-16.05      4577114792  (67654, 226)
          3  0.420636   2^-9.99         1034718  (227, 983, 130)

      """

    command = "-m 10000000000 --generator lcg -d 3 3141592621 3141592611 3141592653 13141592621 "
      + "4219755981"
    expect run_command(command) == CommandResult { stdout: expected }
  })
}

test "there's no other kind of generator" with scenarios {
  with_tool(() => {
    expect run_command("-m 2^32 --generator xorshift 5")
      == refusal("--generator has to be one of lcg (see --help)")
  })
}
