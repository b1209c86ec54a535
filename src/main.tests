// These tests run the real main on a simulated machine.
import server/scenarios { CommandResult, run_command, start_command }

fn with_tool(scene: fn()) { scenarios.run(main, autostart: false, scene) }

fn refusal(message: Str) -> CommandResult {
  CommandResult { exit_code: 2, stderr: "spectral: {message}\n" }
}

const minimal_standards = """
  modulus 2147483647, dimensions up to 3, threshold 0.4
  3 candidates: 2 accepted, 1 rejected
    1 rejected in dimension 2

  1. 48271 (0xbc8f): merit 0.826878, worst in dimension 3
    dim     merit       gap  squared length  shortest vector
      2  0.895998  2^-15.45      1990735345  (3399, 44488)
      3  0.826878  2^-10.23         1433881  (451, 948, 576)

  2. 69621 (0x10ff5): merit 0.783629, worst in dimension 2
    dim     merit       gap  squared length  shortest vector
      2  0.783629  2^-15.25      1522719629  (23902, 30845)
      3  0.920460  2^-10.38         1776803  (633, -1045, 533)

  """

test "it ranks multipliers from the command line or from its input" with scenarios {
  with_tool(() => {
    expected = CommandResult { stdout: minimal_standards }
    expect run_command("-m 2^31-1 -t 0.4 -d 3 16807 69621 48271") == expected

    input = "# Park and Miller\n16807\r\n\n  0xbc8f  # their second choice\n69621"
    expect run_command("-m 2^31-1 -t 0.4 -d 3", input: input) == expected
  })
}

test "--top shortens the list but not the counts" with scenarios {
  with_tool(() => {
    expect run_command("-m 2^31-1 -t 0.4 -d 3 --top 1 16807 69621 48271")
      == CommandResult { stdout: minimal_standards.cut_text("\n2. ").0 }
  })
}

test "it shows why a multiplier was rejected, and exits with 1 if all were" with scenarios {
  with_tool(() => {
    expected = """
      modulus 2147483648, dimensions up to 8, threshold 0.5
      1 candidate: 0 accepted, 1 rejected
        1 rejected in dimension 3

      rejected 65539 (0x10003) in dimension 3
        dim     merit      gap  squared length  shortest vector
          3  0.007501  2^-3.44             118  (9, -6, 1)

      """

    expect run_command("-m 2^31 -t 0.5 --show-rejected 65539")
      == CommandResult { exit_code: 1, stdout: expected }
  })
}

test "it warns of a multiplier that shares a factor with the modulus" with scenarios {
  with_tool(() => {
    expect run_command("-m 2^32 1664526").stdout.contains("warning: it shares a factor")
    expect not run_command("-m 2^32 1664525").stdout.contains("warning")
  })
}

test "bad input gets a message and no ranking" with scenarios {
  with_tool(() => {
    forms = "a whole number such as 65539, 0x10003 or 2^16+3"
    for modulus in ["0", "1", "ten"] {
      expect run_command("-m {modulus} 3") == refusal("the modulus must be at least 2, and {forms}")
    }

    expect run_command("-m 7 -t 70 3")
      == refusal("the threshold must be a decimal from 0 to 1, such as 0.7")
    expect run_command("-m 7 3 -3") == refusal("the multiplier \"-3\" isn't {forms}")
    expect run_command("-m 7", input: "3\n\n4 5\n") == refusal("line 3 isn't {forms}")
    expect run_command("-m 7", input: "# nothing\n") == refusal("no multipliers were given")
    expect run_command("-m 7 -d 9 3") == refusal("--dimensions must be 2 to 8 (see --help)")
    expect run_command("-m 7 -d 1 3") == refusal("--dimensions must be 2 to 8 (see --help)")
    expect run_command("-m 7 --top 0 3") == refusal("--top must be at least 1 (see --help)")
    expect run_command("3").exit_code == 2
  })
}

test "a comment doesn't hide lines that end with carriage returns" with scenarios {
  with_tool(() => {
    expect run_command("-m 2^31-1", input: "16807 # Park and Miller\r48271\r69621\r")
      == refusal("line 1 isn't {number_forms}")
  })
}

test "a reader that goes away ends the tool with 141" with scenarios {
  with_tool(() => {
    process = start_command("-m 7 3")
    process.close_output()
    expect process.wait_for_exit(1m) == 141
  })
}

test "input that arrives in many pieces is read as operands are" with scenarios {
  with_tool(() => {
    numbers = List.filled_by(1000, at => "{u64(at) *% 0x9e37_79b9_7f4a_7c15}")
    input = "\u{feff}{numbers.join("\n")}\n#{"-".repeat(20_000)}\n"
    options = "-m 2^64 -d 3 --top 3"
    expect run_command(options, input: input) == run_command("{options} {numbers.join(" ")}")
    expect run_command(options, input: "{input}\u{feff}5").stderr.contains("line 1002 isn't")
  })
}

// The cores share a rising floor while they read, and a few writers while they print. With
// --show-rejected there's no sieve, floor or writer, and a threshold of 0 rejects nothing.
test "in whatever order the cores run, they print what exact grading does" with scenarios {
  with_tool(() => {
    numbers = List.filled_by(800, at => "{u64(at * at) *% 0x9e37_79b9_7f4a_7c15}")
    input = numbers.join("\n#{"-".repeat(30)}\n")
    options = "-m 2^64 -d 2 --top {each(3, 200)}"
    expected = run_command("{options} --show-rejected", input: input)
    expect expected.exit_code == 0
    expect simulate(only: [], () => run_command(options, input: input)) == expected
  })
}
