// These tests run the real main on a simulated machine, as do those in command/.
import server/scenarios { CommandResult, run_command, start_command }

pub fn with_tool(scene: fn()) { scenarios.run(main, autostart: false, scene) }

const minimal_standards = """
  modulus 2147483647, dimensions up to 3, threshold 0.4
  3 candidates: 2 accepted, 1 rejected
    1 rejected in dimension 2

  1. 48271 (0xbc8f): merit 0.826878, worst in dimension 3
    dim     merit       gap  squared length  shortest vector
      2  0.895998  2^-15.45      1990735345  (3399, 44488)
      3  0.826878  2^-10.23         1433881  (451, 948, 576)

  2. 69621 (0x10ff5): merit 0.783629, worst in dimension 2
    dim     merit       gap  squared length  shortest vector
      2  0.783629  2^-15.25      1522719629  (23902, 30845)
      3  0.920460  2^-10.38         1776803  (633, -1045, 533)

  """

test "it ranks multipliers from the command line or from its input" with scenarios {
  with_tool(() => {
    expected = CommandResult { stdout: minimal_standards }
    expect run_command("-m 2^31-1 -t 0.4 -d 3 16807 69621 48271") == expected

    input = "# Park and Miller\n16807\r\n\n  0xbc8f  # their second choice\n69621"
    expect run_command("-m 2^31-1 -t 0.4 -d 3", input: input) == expected
  })
}

test "--top shortens the list but not the counts" with scenarios {
  with_tool(() => {
    expect run_command("-m 2^31-1 -t 0.4 -d 3 --top 1 16807 69621 48271")
      == CommandResult { stdout: minimal_standards.cut_text("\n2. ").0 }
  })
}

test "a reader that goes away ends the tool with 141" with scenarios {
  with_tool(() => {
    process = start_command("-m 7 3")
    process.close_output()
    expect process.wait_for_exit(1m) == 141
  })
}

test "input that arrives in many pieces is read as operands are" with scenarios {
  with_tool(() => {
    numbers = List.filled_by(1000, at => "{u64(at) *% 0x9e37_79b9_7f4a_7c15}")
    input = "\u{feff}{numbers.join("\n")}\n#{"-".repeat(20_000)}\n"
    options = "-m 2^64 -d 3 --top 3"
    expect run_command(options, input: input) == run_command("{options} {numbers.join(" ")}")
    expect run_command(options, input: "{input}\u{feff}5").stderr.contains("line 1002 isn't")
  })
}

// The cores share a rising floor while they read, and a few writers while they print. With
// --show-rejected there's no sieve, floor or writer, and a threshold of 0 rejects nothing.
test "in whatever order the cores run, they print what exact grading does" with scenarios {
  with_tool(() => {
    numbers = List.filled_by(800, at => "{u64(at * at) *% 0x9e37_79b9_7f4a_7c15}")
    input = numbers.join("\n#{"-".repeat(30)}\n")
    options = "-m 2^64 -d 2 --top {each(3, 200)}"
    expected = run_command("{options} --show-rejected", input: input)
    expect expected.exit_code == 0
    expect simulate(only: [], () => run_command(options, input: input)) == expected
  })
}

test "if an option is given twice, the last value counts" with scenarios {
  with_tool(() => {
    (first, last) = each(
      ("-m 2^16", "-m 2^31"),
      ("-d 2", "-d 3"),
      ("-t 0.9", "-t 0.1"),
      ("--top 2", "--top 1"),
      ("--generator mcg", "--generator lcg"),
      ("--as-good-as 5", "--as-good-as 69069"),
    )

    expect run_command("-m 2^32 {first} {last} 69069 1664525")
      == run_command("-m 2^32 {last} 69069 1664525")
    expect run_command("-m 2^32 {first} {last} 69069 1664525")
      != run_command("-m 2^32 {first} 69069 1664525")
  })
}

test "the help covers both ways to set the threshold" with scenarios {
  with_tool(() => {
    help = run_command("--help").stdout
    expect help.contains("--as-good-as A") and help.contains("from 0 to 1 (0 by default)")
  })
}

test "a multiplier that's made for shifts and adds is graded like any other" with scenarios {
  with_tool(() => {
    expected = """
      modulus 6277101735386680763835789423207666416102355444464034512896, dimensions up to 8, threshold 0
      1 candidate: 1 accepted, 0 rejected

      1. 37778931862957162233853 (0x800000000000007fffd): merit 0.000000, worst in dimension 2
        dim     merit       gap                                  squared length  shortest vector
          2  0.000000  2^-75.00  1427247692705959920672140552990486465059225610  (37778931862957162233853, -1)
          3  0.018902  2^-58.44            153172668196983523936111922845843574  (324259035734081527, 216172782114570234, 36028797018963967)
          4  0.015030  2^-42.19                      25311953523228582167446566  (3161103794149, 3710854365166, 1236950581245, 137438953472)
          5  0.001487  2^-29.31                              441137055339068544  (461371448, 452982224, 150993648, 16776928, -24)
          6  0.025612  2^-27.08                               20151667886838496  (115342862, -2097306, -75497144, -33554180, -4194238, 6)
          7  0.244359  2^-25.82                                3529616163913322  (37219456, -36711415, 13095774, 5236474, -21497848, -11534681, -1572888)
          8  0.352143  2^-22.99                                  69808336113280  (8354216, -80800, -81216, -45264, -15112, -3024, -336, -16)

      """

    command = "-m 2^192 2^75+524285"
    expect run_command(command) == CommandResult { stdout: expected }
  })
}

test "it doesn't hold up a screening" with scenarios {
  with_tool(() => {
    input = """
      2993155353253689176481225765565461888592943391965181
      12259964326927110872183688200342136960565141218590195709
      2535301200456458803130845364221
      182687704666362864775460604089535395049177612285
      1569275433846670190958947355801916604173162813705685041149
      37778931862957162233853
      18889465931478581379069
      37778931862957161185277
      10384593717069655833521744961863677
      75557863725914323943421
      37778931862957161971709
      1361129467683753856214681671161895452669
      713623846352979940538814391281664601589022717
      37778931862957162758141

      """

    expected = """
      modulus 6277101735386680763835789423207666416102355444464034512896, dimensions up to 8, threshold 0
      generator lcg, period 6277101735386680763835789423207666416102355444464034512896, graded modulo 6277101735386680763835789423207666416102355444464034512896
      14 candidates: 14 accepted, 0 rejected

      1. 2535301200456458803130845364221 (0x20000000000000001ffffffffd): merit 0.000009, worst in dimension 7
        dim     merit       gap                                            squared length  shortest vector
          2  0.091963  2^-92.66  61299821908667111667514405176361877106663783889503256576  (7427640254159025722701643776, 2475880078570760549664030720)
          3  0.449372  2^-63.01                    86575546519071855141442150312175468544  (9304436829946118144, 54043195461337088, 9007199254740992)
          4  0.001312  2^-38.68                                  192906898199229570744438  (415940739063, 141062832122, 1207959551, 134217728)
          5  0.310212  2^-37.01                                   19188377490927735799818  (191102976, 254803968, -138519511037, -776994815, -131858432)
          6  0.000013  2^-16.11                                                4985651200  (31104, 51840, 34560, 11520, 1920, 128)
          7  0.000009  2^-11.04                                                   4443580  (729, 1458, 1215, 540, 135, 18, 1)
          8  0.000056  2^-10.37                                                   1755560  (729, 729, -243, -675, -405, -117, -17, -1)

      2. 75557863725914323943421 (0x1000000000000007fffd): merit 0.000001, worst in dimension 2
        dim     merit       gap                                  squared length  shortest vector
          2  0.000001  2^-76.00  5708990770823839603460853044879962928009183242  (75557863725914323943421, -1)
          3  0.037803  2^-59.44            612690851047502989138101338274005110  (648518208904757239, 432345564228354042, 72057594037927935)
          4  0.016713  2^-42.35                      31297180778655943407232200  (5314263908366, 1649227945312, -549768396798, -183253336064)
          5  0.000370  2^-27.30                               27330275781104232  (114294292, 113245558, 37748412, 4194232, -6)
          6  0.012728  2^-26.07                                4976894677200604  (57147146, -524367, -37748573, -16777090, -2097119, 3)
          7  0.270418  2^-25.97                                4322566920642416  (14673500, -43006680, 5227650, -18882790, -39848524, -16777654, -2097182)
          8  0.043543  2^-19.98                                   1067327384584  (1031236, -40610, -40716, -22656, -7558, -1512, -168, -8)

      """

    command = "-m 2^192 --generator lcg --top 2"
    expect run_command(command, input: input) == CommandResult { stdout: expected }
  })
}

test "nor does the inverse of one, when --as-good-as names it" with scenarios {
  with_tool(() => {
    expected = """
      modulus 1461501637330902918203684832716283019655932542976, dimensions up to 8, threshold 0.000000 (merit of 1120334131990127811380382201443231112980297436715)
      3 candidates: 2 accepted, 1 rejected
        1 rejected in dimension 2

      1. 1162176696971508421203584733918035311768519303725 (0xcb91ce32de47dde5ef2e04ca0b26c1ccfbb3e22d): merit 0.473208, worst in dimension 6
        dim     merit       gap                                    squared length  shortest vector
          2  0.708689  2^-79.61  847579612475067312277074658781813065695718530490  (281536693894171055865753, 876536766180522024078691)
          3  0.864087  2^-53.29                 121150232435077341903972769134590  (9547932303610951, -563392998545210, 5447000044972467)
          4  0.623498  2^-39.57                          664636592461318871880564  (149598269569, 263346043083, 370811796017, -659851819525)
          5  0.638345  2^-31.65                              11393268934247158626  (1052331557, 1929276306, 1616173439, 252606258, 1971784384)
          6  0.473208  2^-25.96                                  4232016666682024  (50519276, 32418849, -14798615, 3490970, -8141031, 18203719)
          7  0.748645  2^-22.87                                    58606900110900  (969014, 4200187, -2528796, -4826698, 1912607, 2243479, 1281895)
          8  0.589653  2^-19.74                                      764579328808  (228488, 133493, -56073, 157505, -496480, -269236, -396499, -436358)

      """

    command = "-m 2^160 --top 1 --as-good-as 1120334131990127811380382201443231112980297436715 "
      + "5 2^132+131 0xcb91ce32de47dde5ef2e04ca0b26c1ccfbb3e22d"
    expect run_command(command) == CommandResult { stdout: expected }
  })
}

test "a multiplier that's supplied twice is listed twice, however it's written" with scenarios {
  with_tool(() => {
    expected = """
      modulus 2147483647, dimensions up to 3, threshold 0
      5 candidates: 5 accepted, 0 rejected

      1. 48271 (0xbc8f): merit 0.826878, worst in dimension 3
        dim     merit       gap  squared length  shortest vector
          2  0.895998  2^-15.45      1990735345  (3399, 44488)
          3  0.826878  2^-10.23         1433881  (451, 948, 576)

      2. 48271 (0xbc8f): merit 0.826878, worst in dimension 3
        dim     merit       gap  squared length  shortest vector
          2  0.895998  2^-15.45      1990735345  (3399, 44488)
          3  0.826878  2^-10.23         1433881  (451, 948, 576)

      3. 69621 (0x10ff5): merit 0.783629, worst in dimension 2
        dim     merit       gap  squared length  shortest vector
          2  0.783629  2^-15.25      1522719629  (23902, 30845)
          3  0.920460  2^-10.38         1776803  (633, -1045, 533)

      """

    input =
      "# Park and Miller\r\n16807\r\n\r\n  0xBC8F  # their second choice\n69621\n48271\n2^16+3"
    expect run_command("-m 2^31-1 -d 3 --top 3", input: input) == CommandResult { stdout: expected }
  })
}

test "the heading and the grading go by the last modulus, generator and dimensions" with scenarios {
  with_tool(() => {
    expected = """
      modulus 4294967296, dimensions up to 3, threshold 0
      generator mcg, period 1073741824, graded modulo 1073741824
      3 candidates: 1 accepted, 2 rejected
        2 rejected as unfit

      1. 69069 (0x10dcd): merit 0.313127, worst in dimension 3
        dim     merit       gap  squared length  shortest vector
          2  0.462490  2^-13.99       265200616  (4850, -15546)
          3  0.313127   2^-8.49          129534  (22, 13, -359)

      rejected 65539 (0x10003) as unfit: it isn't 5 modulo 8

      rejected 0 (0x0) as unfit: it isn't 5 modulo 8

      """

    command =
      "-m 2^16 -m 2^32 --generator lcg --generator mcg -d 8 -d 3 --show-rejected " + "65539 69069 0"
    expect run_command(command) == CommandResult { stdout: expected }
  })
}

test "a screening lists places beyond the ten that are confirmed" with scenarios {
  with_tool(() => {
    candidates = """
      0x137c56ac628c3e0d 0x993955bac44379cd 0x9b11bf0ec241496d 0x1634106a4f0c2cfd
      0xed60f364152fc59d 0x64961c02c021b335 0x4c6634352ee7bbd 0x847b35fca767b45
      0xd8f089c0d471cd05 0xa6f6626b8ec098b5 0xcd9645c9cc67e885 0x15e4afdacbe98e25
      0x7f75b7e7fd6b745d 0xeade4842a2677e9d 0x8ad21774dcba99c5 0xd609577b5b601675
      0x33080f0dd7f8110d 0xfa22727393e188fd 0x382db6915d0d7085 0xc8bcdbfb78a73715
      0xac9d32b343b5068d 0xaf0c94b6577c5115 0x860408948037cf4d 0x8b2b5909923ad5f5
      0x6c24691d6408f57d 0x473d0aba6312a605 0xc01ff32c185a3565 0xd1999ef1c243ff0d
      0xf568863b4939a6b5 0x78f588be49f5af25 0x24c83164202954ad 0x4e9d2c5604c1db6d
      0x4c9f5e6e0dcd767d 0xb53d4564b25e0e85 0x78adc6ed2949d2dd 0xd22a8a632da4ac4d
      0xd933a5ccf190d285 0xe530818637c8c5e5 0xbb26d5d8cb20cf25 0xe3c041bf80441825
      0xdb8271a2f01a2e4d 0x439aff791ce6abfd 0xb045f6d9333350e5 0xcd4cd58ab9b450c5
      0x8d56e0508ddb48f5 0x29cee26b2ed141dd 0xa00bf9535219f655 0x6d0e7b7d3e264e0d
      0x48014943bb9262b5 0x9e12e81f7b772e3d 0x27dba32546665675 0xbed7ca1291732e85
      0xd82d50feffc99c4d 0xf92af21d97a78d25 0xa29119e7bd111efd 0xbb175c8ddfef7ab5
      0xaca19e47b99937dd 0xabf04ac9a4496425 0x3e527ea3a14a3c5 0xc14aa21fc748f95d
      0x6605bc182ccd93dd 0x6a12de8f63d9f5b5 0x8c6d758f487f8d95 0x6fba26b9165306d5
      0x4a4bd6b134c93785 0x26db6cf53dd367d 0xdf350cdfad7d7915 0xc5ea43ef50d3ded
      0xa1a0a8dcbc98fcd 0xa561559e1409592d 0x1eda33d2767b5b8d 0xf0e1eb880f261a4d
      0x84ad88bd05e7b6ed 0xefbee9f0ecab53d 0x9dee497976fd9bd 0xc3cef8141e5801ad
      0x26bccdb0111fa1bd 0xb73f192165164235 0x5e9dc7b397c32c5d 0x10d75ca1d847db25
      0xbb1142f838b0977d 0x41d3a4a18aa2e585 0x5b719cbffbe3c05 0x31e92aa903d66345
      0xbde972e8e6efc835 0xd810258952dc2dad 0xa5d0e24044fd7f8d 0x60dae1e644a7be95
      0x392d4736eccd0f05 0x340ef6199d356d9d 0xde4b37ad126979e5 0x8843740f0295b34d
      0xf17cb3a9f2ec029d 0x3a19830aaad774c5 0xd30192670d228f2d 0x47905e185d6f7d
      0x1d83a86cf825bbe5 0xb47386c659ed084d 0x409b5cf4957d51a5 0x3b36995284d0c5fd
      0x6a2fbb657b53ca25 0xf8db584e4574d3a5 0xe4990d50719d754d 0x697cdcaa93a5e41d
      0x935c9eaa5ac50b85 0x29cef4171753a2b5 0x685343724e0fe5a5 0x1dbd13c563b5948d
      0xd789f2b7a97fe3d 0x6924b65b06c6ae25 0xc96faf43ffec6cd5 0x6eedfa728eb42bd
      0x532f3b4543ed369d 0x2308a5eb1d73552d 0x2b9cf1a1340e2035 0x9ef65faac15ff025
      0x675ec223c454155d 0x837a7bfd2b1973d5 0x160c8797fd04043d 0x32ca439a9967194d
      """

    expected = """
      modulus 18446744073709551616, dimensions up to 4, threshold 0.6
      120 candidates: 16 accepted, 104 rejected
        51 rejected in dimension 2
        30 rejected in dimension 3
        23 rejected in dimension 4

      1. 711257130903001533 (0x9dee497976fd9bd): merit 0.791825, worst in dimension 2
        dim     merit       gap        squared length  shortest vector
          2  0.791825  2^-31.77  13355106534531136922  (1545484409, 3311583379)
          3  0.805419  2^-21.19         5706029358910  (1966906, -664293, 1181535)
          4  0.836917  2^-15.99            4254410170  (47557, 25691, 27026, -24542)

      2. 16472211751238989133 (0xe4990d50719d754d): merit 0.770014, worst in dimension 4
        dim     merit       gap        squared length  shortest vector
          2  0.795157  2^-31.77  13467759599829101194  (737661765, -3594942937)
          3  0.780324  2^-21.14         5355986407318  (1682641, 1573206, -222999)
          4  0.770014  2^-15.87            3601408094  (38006, 30708, 13887, 31955)

      3. 4743315846273885573 (0x41d3a4a18aa2e585): merit 0.686319, worst in dimension 3
        dim     merit       gap        squared length  shortest vector
          2  0.913218  2^-31.97  17763902337206438218  (896759607, 4118218613)
          3  0.686319  2^-20.96         4143260152134  (656066, 1327457, 1396673)
          4  0.781860  2^-15.89            3713070230  (48429, 1194, 36728, -4163)

      4. 17932023434501739429 (0xf8db584e4574d3a5): merit 0.684401, worst in dimension 3
        dim     merit       gap        squared length  shortest vector
          2  0.761139  2^-31.71  12340047720748834490  (1265690147, -3276900391)
          3  0.684401  2^-20.95         4120128590826  (1978301, -111404, 440503)
          4  0.765941  2^-15.87            3563403262  (31367, 38131, -3304, 33386)

      5. 4655416845367333285 (0x409b5cf4957d51a5): merit 0.662382, worst in dimension 3
        dim     merit       gap        squared length  shortest vector
          2  0.886886  2^-31.93  16754242651071101818  (933882483, -3985236023)
          3  0.662382  2^-20.91         3859288430450  (1600233, 548000, 999119)
          4  0.666833  2^-15.67            2700899518  (13949, 7553, 3418, -49372)

      6. 1404092482220473869 (0x137c56ac628c3e0d): merit 0.661986, worst in dimension 2
        dim     merit       gap       squared length  shortest vector
          2  0.661986  2^-31.51  9334415551282947098  (2838651487, 1129811173)
          3  0.734588  2^-21.06        4746546793554  (433739, 1000733, -1885988)
          4  0.722301  2^-15.78           3168917798  (19617, 42972, 26585, -15190)

      7. 3677205647880360205 (0x33080f0dd7f8110d): merit 0.654786, worst in dimension 3
        dim     merit       gap        squared length  shortest vector
          2  0.890119  2^-31.94  16876625235589231402  (853180371, 4018545569)
          3  0.654786  2^-20.89         3771283102850  (1025899, 1464432, -757795)
          4  0.694493  2^-15.72            2929617046  (11309, 11165, 47512, -20486)

      8. 5188508800966091445 (0x48014943bb9262b5): merit 0.645699, worst in dimension 3
        dim     merit       gap        squared length  shortest vector
          2  0.907853  2^-31.96  17555787253901274410  (907525433, 4090499339)
          3  0.645699  2^-20.87         3667328456064  (858064, 1582792, 652552)
          4  0.877494  2^-16.06            4676954806  (32881, 55145, -20456, -11678)

      9. 1599921816402144509 (0x1634106a4f0c2cfd): merit 0.641939, worst in dimension 2
        dim     merit       gap       squared length  shortest vector
          2  0.641939  2^-31.46  8777621445525736378  (2962680673, 12028107)
          3  0.676086  2^-20.94        4020630746490  (219424, -1782305, 892117)
          4  0.673714  2^-15.68           2756931492  (32809, 38039, -14739, -4037)

      10. 11714172588867526397 (0xa29119e7bd111efd): merit 0.616865, worst in dimension 4
        dim     merit       gap        squared length  shortest vector
          2  0.822526  2^-31.82  14410807527111485594  (383742425, -3776711437)
          3  0.794282  2^-21.17         5549312823038  (364171, -2074881, 1054306)
          4  0.616865  2^-15.55            2311296366  (1512, -21499, -26135, -34114)

      11. 2872068567869052533 (0x27dba32546665675): merit 0.616548, worst in dimension 2
        dim     merit       gap       squared length  shortest vector
          2  0.616548  2^-31.41  8096983780616542090  (1268918641, -2546925453)
          3  0.909446  2^-21.36        7275183542194  (1829163, -1750035, 930980)
          4  0.882260  2^-16.07           4727894894  (18309, -66079, -4126, -3036)

      """

    input = candidates.replace(" ", "\n") + "\n"
    expect run_command("-m 2^64 -t 0.6 -d 4 --top 11", input: input)
      == CommandResult { stdout: expected }
  })
}
