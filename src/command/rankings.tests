// Rankings of candidates from the command line and from standard input.
import server/scenarios { CommandResult, run_command }
import ../main { with_tool }

const minimal_standards = """
  modulus 2147483647, dimensions up to 3, threshold 0.4
  3 candidates: 2 accepted, 1 rejected
    1 rejected in dimension 2

  1. 48271 (0xbc8f): merit 0.826878, worst in dimension 3
    dim     merit       gap  squared length  shortest vector
      2  0.895998  2^-15.45      1990735345  (3399, 44488)
      3  0.826878  2^-10.23         1433881  (451, 948, 576)

  2. 69621 (0x10ff5): merit 0.783629, worst in dimension 2
    dim     merit       gap  squared length  shortest vector
      2  0.783629  2^-15.25      1522719629  (23902, 30845)
      3  0.920460  2^-10.38         1776803  (633, -1045, 533)

  """

test "multipliers are ranked alike from the command line and from standard input" with scenarios {
  with_tool(() => {
    expected = CommandResult { stdout: minimal_standards }
    expect run_command("-m 2^31-1 -t 0.4 -d 3 16807 69621 48271") == expected

    input = "# Park and Miller\n16807\r\n\n  0xbc8f  # their second choice\n69621"
    expect run_command("-m 2^31-1 -t 0.4 -d 3", input: input) == expected
  })
}

test "--top shortens the list but not the counts" with scenarios {
  with_tool(() => {
    expect run_command("-m 2^31-1 -t 0.4 -d 3 --top 1 16807 69621 48271")
      == CommandResult { stdout: minimal_standards.cut_text("\n2. ").0 }
  })
}

test "a multiplier that's supplied twice is listed twice, however it's written" with scenarios {
  with_tool(() => {
    expected = """
      modulus 2147483647, dimensions up to 3, threshold 0
      5 candidates: 5 accepted, 0 rejected

      1. 48271 (0xbc8f): merit 0.826878, worst in dimension 3
        dim     merit       gap  squared length  shortest vector
          2  0.895998  2^-15.45      1990735345  (3399, 44488)
          3  0.826878  2^-10.23         1433881  (451, 948, 576)

      2. 48271 (0xbc8f): merit 0.826878, worst in dimension 3
        dim     merit       gap  squared length  shortest vector
          2  0.895998  2^-15.45      1990735345  (3399, 44488)
          3  0.826878  2^-10.23         1433881  (451, 948, 576)

      3. 69621 (0x10ff5): merit 0.783629, worst in dimension 2
        dim     merit       gap  squared length  shortest vector
          2  0.783629  2^-15.25      1522719629  (23902, 30845)
          3  0.920460  2^-10.38         1776803  (633, -1045, 533)

      """

    input =
      "# Park and Miller\r\n16807\r\n\r\n  0xBC8F  # their second choice\n69621\n48271\n2^16+3"
    expect run_command("-m 2^31-1 -d 3 --top 3", input: input) == CommandResult { stdout: expected }
  })
}

test "input that arrives in many pieces is read as operands are" with scenarios {
  with_tool(() => {
    numbers = List.filled_by(1000, at => "{u64(at) *% 0x9e37_79b9_7f4a_7c15}")
    input = "\u{feff}{numbers.join("\n")}\n#{"-".repeat(20_000)}\n"
    options = "-m 2^64 -d 3 --top 3"
    expect run_command(options, input: input) == run_command("{options} {numbers.join(" ")}")
    expect run_command(options, input: "{input}\u{feff}5").stderr.contains("line 1002 isn't")
  })
}

// The cores share a rising floor while they read, and a few writers while they print. With
// --show-rejected there's no sieve, floor or writer, and a threshold of 0 rejects nothing.
test "in whatever order the cores run, they print what exact grading does" with scenarios {
  with_tool(() => {
    numbers = List.filled_by(800, at => "{u64(at * at) *% 0x9e37_79b9_7f4a_7c15}")
    input = numbers.join("\n#{"-".repeat(30)}\n")
    options = "-m 2^64 -d 2 --top {each(3, 200)}"
    expected = run_command("{options} --show-rejected", input: input)
    expect expected.exit_code == 0
    expect simulate(only: [], () => run_command(options, input: input)) == expected
  })
}

test "a screening lists places beyond the ten that are confirmed" with scenarios {
  with_tool(() => {
    candidates = """
      0x137c56ac628c3e0d 0x993955bac44379cd 0x9b11bf0ec241496d 0x1634106a4f0c2cfd
      0xed60f364152fc59d 0x64961c02c021b335 0x4c6634352ee7bbd 0x847b35fca767b45
      0xd8f089c0d471cd05 0xa6f6626b8ec098b5 0xcd9645c9cc67e885 0x15e4afdacbe98e25
      0x7f75b7e7fd6b745d 0xeade4842a2677e9d 0x8ad21774dcba99c5 0xd609577b5b601675
      0x33080f0dd7f8110d 0xfa22727393e188fd 0x382db6915d0d7085 0xc8bcdbfb78a73715
      0xac9d32b343b5068d 0xaf0c94b6577c5115 0x860408948037cf4d 0x8b2b5909923ad5f5
      0x6c24691d6408f57d 0x473d0aba6312a605 0xc01ff32c185a3565 0xd1999ef1c243ff0d
      0xf568863b4939a6b5 0x78f588be49f5af25 0x24c83164202954ad 0x4e9d2c5604c1db6d
      0x4c9f5e6e0dcd767d 0xb53d4564b25e0e85 0x78adc6ed2949d2dd 0xd22a8a632da4ac4d
      0xd933a5ccf190d285 0xe530818637c8c5e5 0xbb26d5d8cb20cf25 0xe3c041bf80441825
      0xdb8271a2f01a2e4d 0x439aff791ce6abfd 0xb045f6d9333350e5 0xcd4cd58ab9b450c5
      0x8d56e0508ddb48f5 0x29cee26b2ed141dd 0xa00bf9535219f655 0x6d0e7b7d3e264e0d
      0x48014943bb9262b5 0x9e12e81f7b772e3d 0x27dba32546665675 0xbed7ca1291732e85
      0xd82d50feffc99c4d 0xf92af21d97a78d25 0xa29119e7bd111efd 0xbb175c8ddfef7ab5
      0xaca19e47b99937dd 0xabf04ac9a4496425 0x3e527ea3a14a3c5 0xc14aa21fc748f95d
      0x6605bc182ccd93dd 0x6a12de8f63d9f5b5 0x8c6d758f487f8d95 0x6fba26b9165306d5
      0x4a4bd6b134c93785 0x26db6cf53dd367d 0xdf350cdfad7d7915 0xc5ea43ef50d3ded
      0xa1a0a8dcbc98fcd 0xa561559e1409592d 0x1eda33d2767b5b8d 0xf0e1eb880f261a4d
      0x84ad88bd05e7b6ed 0xefbee9f0ecab53d 0x9dee497976fd9bd 0xc3cef8141e5801ad
      0x26bccdb0111fa1bd 0xb73f192165164235 0x5e9dc7b397c32c5d 0x10d75ca1d847db25
      0xbb1142f838b0977d 0x41d3a4a18aa2e585 0x5b719cbffbe3c05 0x31e92aa903d66345
      0xbde972e8e6efc835 0xd810258952dc2dad 0xa5d0e24044fd7f8d 0x60dae1e644a7be95
      0x392d4736eccd0f05 0x340ef6199d356d9d 0xde4b37ad126979e5 0x8843740f0295b34d
      0xf17cb3a9f2ec029d 0x3a19830aaad774c5 0xd30192670d228f2d 0x47905e185d6f7d
      0x1d83a86cf825bbe5 0xb47386c659ed084d 0x409b5cf4957d51a5 0x3b36995284d0c5fd
      0x6a2fbb657b53ca25 0xf8db584e4574d3a5 0xe4990d50719d754d 0x697cdcaa93a5e41d
      0x935c9eaa5ac50b85 0x29cef4171753a2b5 0x685343724e0fe5a5 0x1dbd13c563b5948d
      0xd789f2b7a97fe3d 0x6924b65b06c6ae25 0xc96faf43ffec6cd5 0x6eedfa728eb42bd
      0x532f3b4543ed369d 0x2308a5eb1d73552d 0x2b9cf1a1340e2035 0x9ef65faac15ff025
      0x675ec223c454155d 0x837a7bfd2b1973d5 0x160c8797fd04043d 0x32ca439a9967194d
      """

    expected = """
      modulus 18446744073709551616, dimensions up to 4, threshold 0.6
      120 candidates: 16 accepted, 104 rejected
        51 rejected in dimension 2
        30 rejected in dimension 3
        23 rejected in dimension 4

      1. 711257130903001533 (0x9dee497976fd9bd): merit 0.791825, worst in dimension 2
        dim     merit       gap        squared length  shortest vector
          2  0.791825  2^-31.77  13355106534531136922  (1545484409, 3311583379)
          3  0.805419  2^-21.19         5706029358910  (1966906, -664293, 1181535)
          4  0.836917  2^-15.99            4254410170  (47557, 25691, 27026, -24542)

      2. 16472211751238989133 (0xe4990d50719d754d): merit 0.770014, worst in dimension 4
        dim     merit       gap        squared length  shortest vector
          2  0.795157  2^-31.77  13467759599829101194  (737661765, -3594942937)
          3  0.780324  2^-21.14         5355986407318  (1682641, 1573206, -222999)
          4  0.770014  2^-15.87            3601408094  (38006, 30708, 13887, 31955)

      3. 4743315846273885573 (0x41d3a4a18aa2e585): merit 0.686319, worst in dimension 3
        dim     merit       gap        squared length  shortest vector
          2  0.913218  2^-31.97  17763902337206438218  (896759607, 4118218613)
          3  0.686319  2^-20.96         4143260152134  (656066, 1327457, 1396673)
          4  0.781860  2^-15.89            3713070230  (48429, 1194, 36728, -4163)

      4. 17932023434501739429 (0xf8db584e4574d3a5): merit 0.684401, worst in dimension 3
        dim     merit       gap        squared length  shortest vector
          2  0.761139  2^-31.71  12340047720748834490  (1265690147, -3276900391)
          3  0.684401  2^-20.95         4120128590826  (1978301, -111404, 440503)
          4  0.765941  2^-15.87            3563403262  (31367, 38131, -3304, 33386)

      5. 4655416845367333285 (0x409b5cf4957d51a5): merit 0.662382, worst in dimension 3
        dim     merit       gap        squared length  shortest vector
          2  0.886886  2^-31.93  16754242651071101818  (933882483, -3985236023)
          3  0.662382  2^-20.91         3859288430450  (1600233, 548000, 999119)
          4  0.666833  2^-15.67            2700899518  (13949, 7553, 3418, -49372)

      6. 1404092482220473869 (0x137c56ac628c3e0d): merit 0.661986, worst in dimension 2
        dim     merit       gap       squared length  shortest vector
          2  0.661986  2^-31.51  9334415551282947098  (2838651487, 1129811173)
          3  0.734588  2^-21.06        4746546793554  (433739, 1000733, -1885988)
          4  0.722301  2^-15.78           3168917798  (19617, 42972, 26585, -15190)

      7. 3677205647880360205 (0x33080f0dd7f8110d): merit 0.654786, worst in dimension 3
        dim     merit       gap        squared length  shortest vector
          2  0.890119  2^-31.94  16876625235589231402  (853180371, 4018545569)
          3  0.654786  2^-20.89         3771283102850  (1025899, 1464432, -757795)
          4  0.694493  2^-15.72            2929617046  (11309, 11165, 47512, -20486)

      8. 5188508800966091445 (0x48014943bb9262b5): merit 0.645699, worst in dimension 3
        dim     merit       gap        squared length  shortest vector
          2  0.907853  2^-31.96  17555787253901274410  (907525433, 4090499339)
          3  0.645699  2^-20.87         3667328456064  (858064, 1582792, 652552)
          4  0.877494  2^-16.06            4676954806  (32881, 55145, -20456, -11678)

      9. 1599921816402144509 (0x1634106a4f0c2cfd): merit 0.641939, worst in dimension 2
        dim     merit       gap       squared length  shortest vector
          2  0.641939  2^-31.46  8777621445525736378  (2962680673, 12028107)
          3  0.676086  2^-20.94        4020630746490  (219424, -1782305, 892117)
          4  0.673714  2^-15.68           2756931492  (32809, 38039, -14739, -4037)

      10. 11714172588867526397 (0xa29119e7bd111efd): merit 0.616865, worst in dimension 4
        dim     merit       gap        squared length  shortest vector
          2  0.822526  2^-31.82  14410807527111485594  (383742425, -3776711437)
          3  0.794282  2^-21.17         5549312823038  (364171, -2074881, 1054306)
          4  0.616865  2^-15.55            2311296366  (1512, -21499, -26135, -34114)

      11. 2872068567869052533 (0x27dba32546665675): merit 0.616548, worst in dimension 2
        dim     merit       gap       squared length  shortest vector
          2  0.616548  2^-31.41  8096983780616542090  (1268918641, -2546925453)
          3  0.909446  2^-21.36        7275183542194  (1829163, -1750035, 930980)
          4  0.882260  2^-16.07           4727894894  (18309, -66079, -4126, -3036)

      """

    input = candidates.replace(" ", "\n") + "\n"
    expect run_command("-m 2^64 -t 0.6 -d 4 --top 11", input: input)
      == CommandResult { stdout: expected }
  })
}
