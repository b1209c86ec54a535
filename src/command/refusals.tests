// Bad input gets one line on standard error, no report, and an exit code of 2.
import server/scenarios { CommandResult, run_command }
import ../main { with_tool }

const number_forms = "a whole number such as 65539, 0x10003 or 2^16+3"

fn refusal(message: Str) -> CommandResult {
  CommandResult { exit_code: 2, stderr: "spectral: {message}\n" }
}

test "the modulus has to be given, as a whole number from 2" with scenarios {
  with_tool(() => {
    for modulus in ["0", "1", "ten"] {
      expect run_command("-m {modulus} 3")
        == refusal("the modulus must be at least 2, and {number_forms}")
    }

    expect run_command("3").exit_code == 2
  })
}

test "a threshold above 1 is refused" with scenarios {
  with_tool(() => {
    expect run_command("-m 7 -t 70 3")
      == refusal("the threshold must be a decimal from 0 to 1, such as 0.7")
  })
}

test "a multiplier that can't be read is named, or its line is" with scenarios {
  with_tool(() => {
    expect run_command("-m 7 3 -3") == refusal("the multiplier \"-3\" isn't {number_forms}")
    expect run_command("-m 7", input: "3\n\n4 5\n") == refusal("line 3 isn't {number_forms}")
  })
}

test "input with no multipliers is refused" with scenarios {
  with_tool(() => {
    expect run_command("-m 7", input: "# nothing\n") == refusal("no multipliers were given")
    expect run_command("-m 2^31-1", input: "# nothing yet\n\n")
      == refusal("no multipliers were given")
  })
}

test "--dimensions and --top have to be in range" with scenarios {
  with_tool(() => {
    expect run_command("-m 7 -d 9 3") == refusal("--dimensions must be 2 to 8 (see --help)")
    expect run_command("-m 7 -d 1 3") == refusal("--dimensions must be 2 to 8 (see --help)")
    expect run_command("-m 7 --top 0 3") == refusal("--top must be at least 1 (see --help)")
  })
}

test "a comment doesn't hide lines that end with carriage returns" with scenarios {
  with_tool(() => {
    expect run_command("-m 2^31-1", input: "16807 # Park and Miller\r48271\r69621\r")
      == refusal("line 1 isn't {number_forms}")
    expect run_command("-m 2^31-1", input: "48271\n16807 # Park and Miller\r69621\r")
      == refusal("line 2 isn't {number_forms}")
  })
}

test "--generator refuses any kind but lcg and mcg" with scenarios {
  with_tool(() => {
    expect run_command("-m 2^32 --generator xorshift 5")
      == refusal("--generator has to be one of lcg, mcg (see --help)")
  })
}

test "an mcg can't have just any modulus" with scenarios {
  with_tool(() => {
    for modulus in ["2", "4", "9", "24", "2^64+1", "2^64-1", "3317044064679887385961981"] {
      expect run_command("-m {modulus} --generator mcg 48271")
        == refusal("the modulus of an mcg must be a power of two from 8, or an odd prime")
    }

    for modulus in [3, 8] {
      expect run_command("-m {modulus} --generator mcg 5").exit_code == 0
    }
  })
}

test "--factors is only for an mcg with a prime modulus" with scenarios {
  with_tool(() => {
    for rest in ["7", "7 --generator lcg", "8 --generator mcg", "9 --generator mcg"] {
      expect run_command("--factors 2 -m {rest} 5")
        == refusal("--factors is only for --generator mcg with an odd prime modulus")
    }
  })
}

test "a factor has to be a prime of M-1" with scenarios {
  with_tool(() => {
    command = "-m 2^31-1 --generator mcg --factors"
    for factor in ["77", "5", "9", "0", "1", "2^31-1", "2^100000+1"] {
      expect run_command("{command} 331,{factor} 48271")
        == refusal("in --factors, {factor} isn't a prime that divides M-1")
    }

    for factor in ["", "-3", "seven"] {
      expect run_command("{command} 331,{factor} 48271")
        == refusal("in --factors, \"{factor}\" isn't {number_forms}")
    }
  })
}

test "--factors is asked for if it's needed, and is taken in any order and form" with scenarios {
  with_tool(() => {
    // This is 20 * (2^61 - 1) * (2^64 - 59) + 1.
    command =
      "-m 850705917302346155568606886233070634141 --generator mcg -d 2 --show-rejected 2 3 5 7"
    expect run_command(command) == refusal(
      "--factors needs more primes of M-1, since this couldn't be factored: "
        + "42535295865117307778430344311653531707"
    )

    expected = run_command("{command} --factors 2^61-1")
    expect expected.exit_code == 0
    for factors in ["0xffffffffffffffc5", "2^64-59,2,2^61-1,2", "2^61-1 --factors 2"] {
      expect run_command("{command} --factors {factors}") == expected
    }
  })
}

test "bad input to --as-good-as gets a message that names it" with scenarios {
  with_tool(() => {
    for threshold in ["-t 0", "--threshold 0.5", "-t high"] {
      expect run_command("-m 2^31-1 --as-good-as 69621 {threshold} 48271")
        == refusal("--as-good-as sets the threshold, so it can't be used with --threshold")
    }

    for named in ["0.7", "-3", "2^3-9"] {
      expect run_command("-m 2^31-1 --as-good-as {named} 48271")
        == refusal("in --as-good-as, \"{named}\" isn't {number_forms}")
    }

    expect run_command("-m 2^31 --generator mcg --as-good-as 65539 69069")
      == refusal("in --as-good-as, 65539 is unfit: it isn't 5 modulo 8")
    expect run_command("-m 2^31 --generator lcg --as-good-as 65539 69069")
      == refusal("in --as-good-as, 65539 is unfit: it doesn't give the full period")
    expect run_command("-m 2^31-1 --generator mcg --as-good-as 1513477735", input: "bad\n")
      == refusal("in --as-good-as, 1513477735 is unfit: its period is 3")
    expect run_command("-m 2^31-1 --as-good-as 69621") == refusal("no multipliers were given")
  })
}
