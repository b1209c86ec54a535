// The warnings of a shared factor, and the notice of a search.
import big { Integer }
import server/scenarios { CommandResult, run_command }
import ../generator { Kind }
import ../main { with_tool }

test "an entry warns if its multiplier shares a factor with the modulus" with scenarios {
  with_tool(() => {
    expect run_command("-m 2^32 1664526").stdout.contains("warning: it shares a factor")
    expect not run_command("-m 2^32 1664525").stdout.contains("warning")
  })
}

test "the heading warns if the named multiplier shares a factor with the modulus" with scenarios {
  with_tool(() => {
    expected = """
      modulus 2147483648, dimensions up to 3, threshold 0.489712 (merit of 69070)
        warning: 69070 shares a factor with the modulus
      2 candidates: 1 accepted, 1 rejected
        1 rejected in dimension 3

      1. 69069 (0x10dcd): merit 0.497058, worst in dimension 3
        dim     merit       gap  squared length  shortest vector
          2  0.654060  2^-14.99      1060802464  (9700, -31092)
          3  0.497058   2^-9.49          518136  (44, 26, -718)

      """

    command = "-m 2^31 -d 3 --as-good-as 69070 69069 65539"
    expect run_command(command) == CommandResult { stdout: expected }
  })
}

test "the heading's warning has the multiplier unreduced, and an entry keeps its own"
    with scenarios {
  with_tool(() => {
    expected = """
      modulus 10000000000, dimensions up to 3, threshold 0.621182 (merit of 13141592625)
        warning: 13141592625 shares a factor with the modulus
      2 candidates: 1 accepted, 1 rejected
        1 rejected in dimension 3

      1. 3141592625 (0xbb40e631): merit 0.621182, worst in dimension 2
        warning: it shares a factor with the modulus
        dim     merit       gap  squared length  shortest vector
          2  0.621182  2^-16.03      4455613576  (66750, 226)
          3  0.674526  2^-10.67         2660774  (1625, 57, -130)

      """

    command = "-m 10000000000 -d 3 --as-good-as 13141592625 3141592621 3141592625"
    expect run_command(command) == CommandResult { stdout: expected }
  })
}

test "the heading warns of a shared factor even if no candidate is accepted" with scenarios {
  with_tool(() => {
    modulus = Integer.from_int(1).shl(1024)
    expected = """
      modulus {modulus}, dimensions up to 8, threshold 0.000000 (merit of 365375409332725729550921208179070754913983134554)
        warning: 365375409332725729550921208179070754913983134554 shares a factor with the modulus
      1 candidate: 0 accepted, 1 rejected
        1 rejected in dimension 2

      """

    command = "-m 2^1024 --as-good-as 2^158-1190 2^134-135"
    expect run_command(command) == CommandResult { exit_code: 1, stdout: expected }
  })
}

type SmallModulus = Int where 2 <= it <= 64

test "no multiplier that shares a factor sets the threshold or is ranked without a warning" (
  modulus: SmallModulus,
  named: u8,
  other: u8,
  is_supplied: Bool,
  kind: Kind?,
) with scenarios {
  with_tool(() => {
    generator = kind.map(chosen => " --generator {chosen.name}") else ""
    candidates = if is_supplied { "{other} {named}" } else { "{other}" }
    result = run_command("-m {modulus}{generator} -d 3 --as-good-as {named} {candidates}")
    is_shared = modulus.gcd(named) > 1
    if kind is not none {
      expect not result.stdout.contains("warning")
      if is_shared { expect result.exit_code == 2 and result.stdout == "" }
      return
    }

    parts = result.stdout.split_text("\n\n").list()
    (heading, entries) = (parts[0], parts[1..])
    expect result.stderr == "" and result.exit_code == Int(entries.is_empty())
    expect heading.count("warning") == Int(is_shared)
    if is_shared {
      expect heading.lines()[1] == "  warning: {named} shares a factor with the modulus"
    }

    for entry in entries {
      listed = entry.words().get(1)?.to_int() else panic("no multiplier")
      has_warning = entry.contains("  warning: it shares a factor with the modulus\n")
      expect has_warning == (modulus.gcd(listed) > 1)
    }
  })
}

const search_notice = "spectral: searching for large primes of M-1, which may take minutes. "
  + "--factors can shorten the search\n"

test "above 2^1024, a search for the primes of M-1 is announced" with scenarios {
  with_tool(() => {
    modulus = Integer.from_int(1).shl(1279).sub_int(1).mul_int(2 * 1073748059).add_int(1)
    expected = """
      modulus {modulus}, dimensions up to 2, threshold 0
      generator mcg, period {modulus.sub_int(1)}, graded modulo {modulus}
      1 candidate: 0 accepted, 1 rejected
        1 rejected as unfit

      """

    command = "-m 0x{modulus.to_radix(16)} --generator mcg -d 2 4"
    expect run_command(command)
      == CommandResult { exit_code: 1, stdout: expected, stderr: search_notice }
    expect run_command("{command} --factors 1073748059,2^1279-1")
      == CommandResult { exit_code: 1, stdout: expected }
  })
}
