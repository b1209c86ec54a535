// These tests run the real main on a simulated machine, as do those in command/.
import server/scenarios { CommandResult, run_command, start_command }

pub fn with_tool(scene: fn()) { scenarios.run(main, autostart: false, scene) }

const minimal_standards = """
  modulus 2147483647, dimensions up to 3, threshold 0.4
  3 candidates: 2 accepted, 1 rejected
    1 rejected in dimension 2

  1. 48271 (0xbc8f): merit 0.826878, worst in dimension 3
    dim     merit       gap  squared length  shortest vector
      2  0.895998  2^-15.45      1990735345  (3399, 44488)
      3  0.826878  2^-10.23         1433881  (451, 948, 576)

  2. 69621 (0x10ff5): merit 0.783629, worst in dimension 2
    dim     merit       gap  squared length  shortest vector
      2  0.783629  2^-15.25      1522719629  (23902, 30845)
      3  0.920460  2^-10.38         1776803  (633, -1045, 533)

  """

test "it ranks multipliers from the command line or from its input" with scenarios {
  with_tool(() => {
    expected = CommandResult { stdout: minimal_standards }
    expect run_command("-m 2^31-1 -t 0.4 -d 3 16807 69621 48271") == expected

    input = "# Park and Miller\n16807\r\n\n  0xbc8f  # their second choice\n69621"
    expect run_command("-m 2^31-1 -t 0.4 -d 3", input: input) == expected
  })
}

test "--top shortens the list but not the counts" with scenarios {
  with_tool(() => {
    expect run_command("-m 2^31-1 -t 0.4 -d 3 --top 1 16807 69621 48271")
      == CommandResult { stdout: minimal_standards.cut_text("\n2. ").0 }
  })
}

test "it shows why a multiplier was rejected, and exits with 1 if all were" with scenarios {
  with_tool(() => {
    expected = """
      modulus 2147483648, dimensions up to 8, threshold 0.5
      1 candidate: 0 accepted, 1 rejected
        1 rejected in dimension 3

      rejected 65539 (0x10003) in dimension 3
        dim     merit      gap  squared length  shortest vector
          3  0.007501  2^-3.44             118  (9, -6, 1)

      """

    expect run_command("-m 2^31 -t 0.5 --show-rejected 65539")
      == CommandResult { exit_code: 1, stdout: expected }
  })
}

test "a reader that goes away ends the tool with 141" with scenarios {
  with_tool(() => {
    process = start_command("-m 7 3")
    process.close_output()
    expect process.wait_for_exit(1m) == 141
  })
}

test "input that arrives in many pieces is read as operands are" with scenarios {
  with_tool(() => {
    numbers = List.filled_by(1000, at => "{u64(at) *% 0x9e37_79b9_7f4a_7c15}")
    input = "\u{feff}{numbers.join("\n")}\n#{"-".repeat(20_000)}\n"
    options = "-m 2^64 -d 3 --top 3"
    expect run_command(options, input: input) == run_command("{options} {numbers.join(" ")}")
    expect run_command(options, input: "{input}\u{feff}5").stderr.contains("line 1002 isn't")
  })
}

// The cores share a rising floor while they read, and a few writers while they print. With
// --show-rejected there's no sieve, floor or writer, and a threshold of 0 rejects nothing.
test "in whatever order the cores run, they print what exact grading does" with scenarios {
  with_tool(() => {
    numbers = List.filled_by(800, at => "{u64(at * at) *% 0x9e37_79b9_7f4a_7c15}")
    input = numbers.join("\n#{"-".repeat(30)}\n")
    options = "-m 2^64 -d 2 --top {each(3, 200)}"
    expected = run_command("{options} --show-rejected", input: input)
    expect expected.exit_code == 0
    expect simulate(only: [], () => run_command(options, input: input)) == expected
  })
}

test "an lcg's unfit multipliers are rejected whatever their merit" with scenarios {
  with_tool(() => {
    expected = """
      modulus 4294967296, dimensions up to 4, threshold 0.5
      generator lcg, period 4294967296, graded modulo 4294967296
      7 candidates: 4 accepted, 3 rejected
        3 rejected as unfit

      1. 1664525 (0x19660d): merit 0.829112, worst in dimension 4
        dim     merit       gap  squared length  shortest vector
          2  0.997933  2^-16.10      4938916874  (54907, 43865)
          3  0.835255  2^-10.57         2322494  (133, 1073, -1074)
          4  0.829112   2^-7.98           63712  (116, 32, 196, 104)

      2. 69069 (0x10dcd): merit 0.754807, worst in dimension 4
        dim     merit       gap  squared length  shortest vector
          2  0.924981  2^-15.99      4243209856  (19400, -62184)
          3  0.789030  2^-10.49         2072544  (88, 52, -1436)
          4  0.754807   2^-7.84           52804  (177, -87, 91, 75)

      3. 2891336453 (0xac564b05): merit 0.754659, worst in dimension 2
        dim     merit       gap  squared length  shortest vector
          2  0.754659  2^-15.70      2824432234  (52655, -7203)
          3  0.803301  2^-10.52         2148194  (1279, -183, 692)
          4  0.798201   2^-7.92           59050  (35, 180, 156, 33)

      4. 22695477 (0x15a4e35): merit 0.596401, worst in dimension 3
        dim     merit       gap  squared length  shortest vector
          2  0.857748  2^-15.88      3648788008  (59998, 7002)
          3  0.596401  2^-10.09         1184114  (828, 439, 553)
          4  0.667282   2^-7.67           41268  (127, 43, -147, 41)

      rejected 65539 (0x10003) as unfit: it doesn't give the full period

      rejected 4294898227 (0xfffef233) as unfit: it doesn't give the full period

      rejected 69070 (0x10dce) as unfit: it doesn't give the full period

      """

    command = "-m 2^32 --generator lcg -t 0.5 -d 4 --show-rejected 69069 65539 1664525 "
      + "2891336453 22695477 4294898227 69070"
    expect run_command(command) == CommandResult { stdout: expected }
  })
}

test "an lcg's modulus needn't be a power of two" with scenarios {
  with_tool(() => {
    expected = """
      modulus 10000000000, dimensions up to 3, threshold 0
      generator lcg, period 10000000000, graded modulo 10000000000
      5 candidates: 3 accepted, 2 rejected
        2 rejected as unfit

      1. 4219755981 (0xfb845dcd): merit 0.666211, worst in dimension 3
        dim     merit       gap  squared length  shortest vector
          2  0.963574  2^-16.66     10721093248  (24312, 100648)
          3  0.666211  2^-10.65         2595578  (173, -1225, 1032)

      2. 3141592621 (0xbb40e62d): merit 0.420636, worst in dimension 3
        dim     merit       gap  squared length  shortest vector
          2  0.629595  2^-16.05      4577114792  (67654, 226)
          3  0.420636   2^-9.99         1034718  (227, 983, 130)

      3. 13141592621 (0x30f4cca2d): merit 0.420636, worst in dimension 3
        dim     merit       gap  squared length  shortest vector
          2  0.629595  2^-16.05      4577114792  (67654, 226)
          3  0.420636   2^-9.99         1034718  (227, 983, 130)

      """

    command = "-m 10000000000 --generator lcg -d 3 3141592621 3141592611 3141592653 13141592621 "
      + "4219755981"
    expect run_command(command) == CommandResult { stdout: expected }
  })
}

test "an mcg with a power of two is graded modulo a quarter of it" with scenarios {
  with_tool(() => {
    input = """
      0x52e15e35b500f16e2e714eb2b37916a5
      0xda942042e4dd58b5
      0xed1ea1ca4aff0e91d18eb14d4c86e95b
      0x12e15e35b500f16e2e714eb2b37916a5
      0x2360ed051fc65da44385df649fccf645
      0x12e15e35b500f16e2e714eb2b37916a9
      0x5bc8fbbcbde5c0994164d8399f767c45
      0xd76d4330f1446beab0c11fdecb91ce37
      0x87b0b125ec1d7da0a6eb8c9ebd69fe29
      0xc6a5387777330bdbd7210dff076ce2ef
      0xd464138a62332553fc1ea36f17fd375
      0x5f2dd97f1cfb10f62827688de6a16a3b
      0x617959ce3f1f65a8de5271007814e8a3
      0x3fd4235992edcf451a1afe878b33e969
      0x687c966c377b9aa2bb2edb20035b7399
      0xde11cc9dea959c212e9c82b1478c281d

      """

    expected = """
      modulus 340282366920938463463374607431768211456, dimensions up to 8, threshold 0
      generator mcg, period 85070591730234615865843651857942052864, graded modulo 85070591730234615865843651857942052864
      16 candidates: 7 accepted, 9 rejected
        9 rejected as unfit

      1. 25096281518912105342191851917838718629 (0x12e15e35b500f16e2e714eb2b37916a5): merit 0.765983, worst in dimension 8
        dim     merit       gap                          squared length  shortest vector
          2  0.835721  2^-62.84  68607420395038444615778557657519987114  (4252272847311545265, -7108135903811589917)
          3  0.872680  2^-41.97              18559780393917387547687742  (3306857630889, -2471219637539, -1231887375530)
          4  0.844558  2^-31.51                     9303864671242913616  (2526706294, -993515470, 561574954, 1271684142)
          5  0.837489  2^-25.24                        1579383752086718  (9216888, -25698612, -17890590, -21628903, -6792011)
          6  0.786829  2^-21.02                           4534513995822  (323993, 646266, -447080, 1628256, -465300, 971741)
          7  0.792379  2^-18.09                             78157573272  (34451, 194908, -99979, -86252, 66311, -53905, -119346)
          8  0.765983  2^-15.87                              3563794624  (5207, -49, -39607, -1766, 14487, 34310, -17018, 16976)

      2. 110166873249146721208035503775780771493 (0x52e15e35b500f16e2e714eb2b37916a5): merit 0.765983, worst in dimension 8
        dim     merit       gap                          squared length  shortest vector
          2  0.835721  2^-62.84  68607420395038444615778557657519987114  (4252272847311545265, -7108135903811589917)
          3  0.872680  2^-41.97              18559780393917387547687742  (3306857630889, -2471219637539, -1231887375530)
          4  0.844558  2^-31.51                     9303864671242913616  (2526706294, -993515470, 561574954, 1271684142)
          5  0.837489  2^-25.24                        1579383752086718  (9216888, -25698612, -17890590, -21628903, -6792011)
          6  0.786829  2^-21.02                           4534513995822  (323993, 646266, -447080, 1628256, -465300, 971741)
          7  0.792379  2^-18.09                             78157573272  (34451, 194908, -99979, -86252, 66311, -53905, -119346)
          8  0.765983  2^-15.87                              3563794624  (5207, -49, -39607, -1766, 14487, 34310, -17018, 16976)

      3. 47026247687942121848144207491837523525 (0x2360ed051fc65da44385df649fccf645): merit 0.647871, worst in dimension 4
        dim     merit       gap                          squared length  shortest vector
          2  0.827893  2^-62.83  67328196238967660415947728022709418298  (8079509043366215437, -1431687765237659177)
          3  0.705818  2^-41.66              12140843412323952690979002  (1344786993296, 3106879003819, 824435692225)
          4  0.647871  2^-31.12                     5474975187975434946  (200470022, 52688941, 2101977191, 1006828050)
          5  0.752554  2^-25.09                        1275277898181850  (8947724, 20307078, 16998539, 22088830, -2443763)
          6  0.662337  2^-20.77                           3213124597136  (1332694, -854199, -538160, -522823, -379901, 10513)
          7  0.659183  2^-17.83                             54090089192  (169399, 76603, 21996, 474, 42197, -23984, 129175)
          8  0.756107  2^-15.85                              3472490838  (8245, -37595, 6545, 1549, 38450, -20697, -2127, 5882)

      """

    command = "-m 2^128 --generator mcg --top 3"
    expect run_command(command, input: input) == CommandResult { stdout: expected }
  })
}

test "a multiplier that's 3 modulo 8 is unfit, though it has the period" with scenarios {
  with_tool(() => {
    expected = """
      modulus 2147483648, dimensions up to 8, threshold 0
      generator mcg, period 536870912, graded modulo 536870912
      1 candidate: 0 accepted, 1 rejected
        1 rejected as unfit

      rejected 65539 (0x10003) as unfit: it isn't 5 modulo 8

      """

    expect run_command("-m 2^31 --generator mcg --show-rejected 65539")
      == CommandResult { exit_code: 1, stdout: expected }
  })
}

test "with a prime modulus, an unfit multiplier is listed with its period" with scenarios {
  with_tool(() => {
    expected = """
      modulus 2147483647, dimensions up to 3, threshold 0.4
      generator mcg, period 2147483646, graded modulo 2147483647
      7 candidates: 2 accepted, 5 rejected
        4 rejected as unfit
        1 rejected in dimension 2

      1. 48271 (0xbc8f): merit 0.826878, worst in dimension 3
        dim     merit       gap  squared length  shortest vector
          2  0.895998  2^-15.45      1990735345  (3399, 44488)
          3  0.826878  2^-10.23         1433881  (451, 948, 576)

      2. 69621 (0x10ff5): merit 0.783629, worst in dimension 2
        dim     merit       gap  squared length  shortest vector
          2  0.783629  2^-15.25      1522719629  (23902, 30845)
          3  0.920460  2^-10.38         1776803  (633, -1045, 533)

      rejected 16807 (0x41a7) in dimension 2
        dim     merit       gap  squared length  shortest vector
          2  0.337513  2^-14.04       282475250  (16807, -1)

      rejected 2147435376 (0x7fff4370) as unfit: its period is 1073741823

      rejected 2147483647 (0x7fffffff) as unfit: its period is 1

      rejected 1513477735 (0x5a35d667) as unfit: its period is 3

      rejected 182605794 (0xae257e2) as unfit: its period is 1073741823

      """

    command = "-m 2^31-1 --generator mcg -t 0.4 -d 3 --show-rejected 16807 48271 2147435376 "
      + "69621 2147483647 1513477735 182605794"
    expect run_command(command) == CommandResult { stdout: expected }
  })
}

test "it finds the primes that a period depends on" with scenarios {
  with_tool(() => {
    expected = """
      modulus 340282366920938463463374607431768211297, dimensions up to 8, threshold 0
      generator mcg, period 340282366920938463463374607431768211296, graded modulo 340282366920938463463374607431768211297
      2 candidates: 0 accepted, 2 rejected
        2 rejected as unfit

      rejected 178605552957541622557702543104228293937 (0x865e2da2eff780c6d5d1e199c9417d31) as unfit: its period is 76391093033130143777456838913248

      rejected 338519812209716931072499079457853181956 (0xfeac8b57eb898c4c0eeb80ffd0089004) as unfit: its period is 5416191582795677395123296

      """

    command = "-m 2^128-159 --generator mcg --show-rejected "
      + "178605552957541622557702543104228293937 338519812209716931072499079457853181956"
    expect run_command(command) == CommandResult { exit_code: 1, stdout: expected }
  })
}

test "--factors supplies a prime that's too large to find" with scenarios {
  with_tool(() => {
    expected = """
      modulus 1807805299791364059984707350963129803451284258534763662409747, dimensions up to 3, threshold 0
      generator mcg, period 1807805299791364059984707350963129803451284258534763662409746, graded modulo 1807805299791364059984707350963129803451284258534763662409747
      2 candidates: 1 accepted, 1 rejected
        1 rejected as unfit

      1. 843445131852301402404725425650805665525959714404965064804338 (0x865e5a0f505b19d5238e631c133f77f8109049ccceb73287f2): merit 0.526676, worst in dimension 3
        dim     merit       gap                                                squared length  shortest vector
          2  0.552658  2^-99.33  637579243027441591261008401725445626084195521656813240320690  (798367129861321514347043369799, -13753871616289735048335248767)
          3  0.526676  2^-65.96                      5186379350288446960645331318983454370318  (25016564419767166813, -33758314608507926818, -58488691639607452385)

      rejected 1386637803915568539462782836754924251551111316654248586137012 (0xdce7762bfc3ae0516511b35c5dee3f392165d0136efd544db4) as unfit: its period is 2920666982925840541048404185186286

      """

    command = "-m 1807805299791364059984707350963129803451284258534763662409747 --generator mcg "
      + "--factors 2^89-1 -d 3 --show-rejected "
      + "1386637803915568539462782836754924251551111316654248586137012 "
      + "843445131852301402404725425650805665525959714404965064804338"
    expect run_command(command) == CommandResult { stdout: expected }
  })
}

test "--as-good-as makes a multiplier's merit the threshold, but doesn't make it a candidate"
    with scenarios {
  with_tool(() => {
    expected = """
      modulus 2147483647, dimensions up to 3, threshold 0.783629 (merit of 69621)
      2 candidates: 1 accepted, 1 rejected
        1 rejected in dimension 2

      1. 48271 (0xbc8f): merit 0.826878, worst in dimension 3
        dim     merit       gap  squared length  shortest vector
          2  0.895998  2^-15.45      1990735345  (3399, 44488)
          3  0.826878  2^-10.23         1433881  (451, 948, 576)

      """

    command = "-m 2^31-1 -d 3 --as-good-as 69621 16807 48271"
    expect run_command(command) == CommandResult { stdout: expected }
  })
}

test "the named multiplier is shown in decimal and unreduced, with --top and --show-rejected"
    with scenarios {
  with_tool(() => {
    expected = """
      modulus 2147483647, dimensions up to 6, threshold 0.731794 (merit of 2147553268)
      5 candidates: 4 accepted, 1 rejected
        1 rejected in dimension 2

      1. 742938285 (0x2c4856ad): merit 0.831949, worst in dimension 5
        dim     merit       gap  squared length  shortest vector
          2  0.867252  2^-15.40      1865046914  (40883, 13915)
          3  0.860684  2^-10.28         1553522  (169, -156, 1225)
          4  0.862698   2^-7.79           48775  (2, -1, 149, -163)
          5  0.831949   2^-6.23            5670  (38, 55, 6, -18, 29)
          6  0.834150   2^-5.27            1495  (9, 8, 5, 20, 22, 21)

      rejected 16807 (0x41a7) in dimension 2
        dim     merit       gap  squared length  shortest vector
          2  0.337513  2^-14.04       282475250  (16807, -1)

      """

    command = "-m 2^31-1 -d 6 --top 1 --show-rejected --as-good-as 0x80010ff4 16807 742938285 "
      + "48271 39373 950706376"
    expect run_command(command) == CommandResult { stdout: expected }
  })
}

test "the named multiplier is graded on the generator's own lattice" with scenarios {
  with_tool(() => {
    input = """
      0x2163636c5a94da54bdba8491e759ffed
      0x795b929cd4d407ef53dadfaaf5ab0d25
      0x9b0892388633fecca595c7ed0179a535
      0x781f9c5eb322fd4f454294f81af7d12d
      0x92f3277b16410c2eaaf60d2c0ed56883
      0x31162421dfe8e99c6801c76213283225
      0x8a7d43b3c31983a5bcb81c37f714a3b5
      0x65aa9c83cf92458465a506beb112b3ad
      0x3b5f3d813476622ee35f8f0d1ccfc155
      0xed038db6f1c1bc213685ca251431d3fd
      0x3e0a815ee1574cb1e9724842f79a185
      0x28ce6f208322ea8e37c6d1f55f0cfac5
      0xaf438d4ba926b57a8f4391610db0495
      0xd2d584403f8316763d98beca68ff04fd
      0x98418113c830acb227cbca66ec998b05
      0x6856e45cae3b55a445d7d6caceaa2829
      0x633a50ef07cf01c75c7b127dc026c105
      0x6d4b9adf5e68faf64e0c0385b689844d
      0x93b05a066842db8dd333b59b28e2929d
      0x2257989f7c14e447b676c8538e957b95
      0x92fddd8c79620e2ec95921f07eb3eed
      0x420b0eb9bc63a6e3f5856fa11676d7dd
      0xc76abf437d426e5560572717b94da645
      0x6bd0638a68806c7ed78082dd03602d0d
      0xaadec8c3186345282b4e141f3a1232d5
      0xdefba91144f2b375

      """

    expected = """
      modulus 340282366920938463463374607431768211456, dimensions up to 4, threshold 0.647871 (merit of 47026247687942121848144207491837523525)
      generator mcg, period 85070591730234615865843651857942052864, graded modulo 85070591730234615865843651857942052864
      26 candidates: 3 accepted, 23 rejected
        2 rejected as unfit
        11 rejected in dimension 2
        6 rejected in dimension 3
        4 rejected in dimension 4

      1. 227125521124990501218943255231830569685 (0xaadec8c3186345282b4e141f3a1232d5): merit 0.805648, worst in dimension 4
        dim     merit       gap                          squared length  shortest vector
          2  0.986934  2^-63.08  95680851746557793426024264081842089370  (7445402408861364621, -6344039306047778777)
          3  0.870603  2^-41.97              18471541708621079631965694  (3306120683938, -2566863784585, 975867841075)
          4  0.805648  2^-31.44                     8466326998176094344  (2511821434, 903179214, 302158964, 1118055164)

      2. 16067621987210670965 (0xdefba91144f2b375): merit 0.797295, worst in dimension 4
        dim     merit       gap                          squared length  shortest vector
          2  0.950245  2^-63.03  88699351231305967172040263909765381146  (7788918232543302589, 5294535295761138135)
          3  0.937033  2^-42.07              21397992704865151771297730  (1309290153225, -2110139045681, -3902699733188)
          4  0.797295  2^-31.42                     8291679677986984170  (2591095744, -594396843, -851754268, -706476881)

      """

    command =
      "-m 2^128 --generator mcg -d 4 --top 2 --as-good-as " + "0x2360ed051fc65da44385df649fccf645"
    expect run_command(command, input: input) == CommandResult { stdout: expected }
  })
}

test "it exits with 1 if none is as good as the named multiplier" with scenarios {
  with_tool(() => {
    expected = """
      modulus 18446744073709551616, dimensions up to 8, threshold 0.760215 (merit of 15074714826142052245)
      generator lcg, period 18446744073709551616, graded modulo 18446744073709551616
      3 candidates: 0 accepted, 3 rejected
        2 rejected in dimension 2
        1 rejected in dimension 5

      """

    command = "-m 2^64 --generator lcg --as-good-as 0xd1342543de82ef95 6364136223846793005 "
      + "2862933555777941757 3202034522624059733"
    expect run_command(command) == CommandResult { exit_code: 1, stdout: expected }
  })
}

// The merit of 69621 is printed rounded up, as 0.783629. The others are its negative, its inverse
// and a multiplier with the same remainder.
test "multipliers that tie with the named one are accepted" with scenarios {
  with_tool(() => {
    ties = "69621 2147414026 739517106 2147553268"
    expect run_command("-m 2^31-1 -d 2 -t 0.783629 {ties}").exit_code == 1
    expect run_command("-m 2^31-1 -d 2 --as-good-as 69621 {ties}").stdout
      .contains("threshold 0.783629 (merit of 69621)\n4 candidates: 4 accepted, 0 rejected\n")
  })
}

test "if an option is given twice, the last value counts" with scenarios {
  with_tool(() => {
    (first, last) = each(
      ("-m 2^16", "-m 2^31"),
      ("-d 2", "-d 3"),
      ("-t 0.9", "-t 0.1"),
      ("--top 2", "--top 1"),
      ("--generator mcg", "--generator lcg"),
      ("--as-good-as 5", "--as-good-as 69069"),
    )

    expect run_command("-m 2^32 {first} {last} 69069 1664525")
      == run_command("-m 2^32 {last} 69069 1664525")
    expect run_command("-m 2^32 {first} {last} 69069 1664525")
      != run_command("-m 2^32 {first} 69069 1664525")
  })
}

test "the help covers both ways to set the threshold" with scenarios {
  with_tool(() => {
    help = run_command("--help").stdout
    expect help.contains("--as-good-as A") and help.contains("from 0 to 1 (0 by default)")
  })
}

test "a multiplier that's made for shifts and adds is graded like any other" with scenarios {
  with_tool(() => {
    expected = """
      modulus 6277101735386680763835789423207666416102355444464034512896, dimensions up to 8, threshold 0
      1 candidate: 1 accepted, 0 rejected

      1. 37778931862957162233853 (0x800000000000007fffd): merit 0.000000, worst in dimension 2
        dim     merit       gap                                  squared length  shortest vector
          2  0.000000  2^-75.00  1427247692705959920672140552990486465059225610  (37778931862957162233853, -1)
          3  0.018902  2^-58.44            153172668196983523936111922845843574  (324259035734081527, 216172782114570234, 36028797018963967)
          4  0.015030  2^-42.19                      25311953523228582167446566  (3161103794149, 3710854365166, 1236950581245, 137438953472)
          5  0.001487  2^-29.31                              441137055339068544  (461371448, 452982224, 150993648, 16776928, -24)
          6  0.025612  2^-27.08                               20151667886838496  (115342862, -2097306, -75497144, -33554180, -4194238, 6)
          7  0.244359  2^-25.82                                3529616163913322  (37219456, -36711415, 13095774, 5236474, -21497848, -11534681, -1572888)
          8  0.352143  2^-22.99                                  69808336113280  (8354216, -80800, -81216, -45264, -15112, -3024, -336, -16)

      """

    command = "-m 2^192 2^75+524285"
    expect run_command(command) == CommandResult { stdout: expected }
  })
}

test "it doesn't hold up a screening" with scenarios {
  with_tool(() => {
    input = """
      2993155353253689176481225765565461888592943391965181
      12259964326927110872183688200342136960565141218590195709
      2535301200456458803130845364221
      182687704666362864775460604089535395049177612285
      1569275433846670190958947355801916604173162813705685041149
      37778931862957162233853
      18889465931478581379069
      37778931862957161185277
      10384593717069655833521744961863677
      75557863725914323943421
      37778931862957161971709
      1361129467683753856214681671161895452669
      713623846352979940538814391281664601589022717
      37778931862957162758141

      """

    expected = """
      modulus 6277101735386680763835789423207666416102355444464034512896, dimensions up to 8, threshold 0
      generator lcg, period 6277101735386680763835789423207666416102355444464034512896, graded modulo 6277101735386680763835789423207666416102355444464034512896
      14 candidates: 14 accepted, 0 rejected

      1. 2535301200456458803130845364221 (0x20000000000000001ffffffffd): merit 0.000009, worst in dimension 7
        dim     merit       gap                                            squared length  shortest vector
          2  0.091963  2^-92.66  61299821908667111667514405176361877106663783889503256576  (7427640254159025722701643776, 2475880078570760549664030720)
          3  0.449372  2^-63.01                    86575546519071855141442150312175468544  (9304436829946118144, 54043195461337088, 9007199254740992)
          4  0.001312  2^-38.68                                  192906898199229570744438  (415940739063, 141062832122, 1207959551, 134217728)
          5  0.310212  2^-37.01                                   19188377490927735799818  (191102976, 254803968, -138519511037, -776994815, -131858432)
          6  0.000013  2^-16.11                                                4985651200  (31104, 51840, 34560, 11520, 1920, 128)
          7  0.000009  2^-11.04                                                   4443580  (729, 1458, 1215, 540, 135, 18, 1)
          8  0.000056  2^-10.37                                                   1755560  (729, 729, -243, -675, -405, -117, -17, -1)

      2. 75557863725914323943421 (0x1000000000000007fffd): merit 0.000001, worst in dimension 2
        dim     merit       gap                                  squared length  shortest vector
          2  0.000001  2^-76.00  5708990770823839603460853044879962928009183242  (75557863725914323943421, -1)
          3  0.037803  2^-59.44            612690851047502989138101338274005110  (648518208904757239, 432345564228354042, 72057594037927935)
          4  0.016713  2^-42.35                      31297180778655943407232200  (5314263908366, 1649227945312, -549768396798, -183253336064)
          5  0.000370  2^-27.30                               27330275781104232  (114294292, 113245558, 37748412, 4194232, -6)
          6  0.012728  2^-26.07                                4976894677200604  (57147146, -524367, -37748573, -16777090, -2097119, 3)
          7  0.270418  2^-25.97                                4322566920642416  (14673500, -43006680, 5227650, -18882790, -39848524, -16777654, -2097182)
          8  0.043543  2^-19.98                                   1067327384584  (1031236, -40610, -40716, -22656, -7558, -1512, -168, -8)

      """

    command = "-m 2^192 --generator lcg --top 2"
    expect run_command(command, input: input) == CommandResult { stdout: expected }
  })
}

test "nor does the inverse of one, when --as-good-as names it" with scenarios {
  with_tool(() => {
    expected = """
      modulus 1461501637330902918203684832716283019655932542976, dimensions up to 8, threshold 0.000000 (merit of 1120334131990127811380382201443231112980297436715)
      3 candidates: 2 accepted, 1 rejected
        1 rejected in dimension 2

      1. 1162176696971508421203584733918035311768519303725 (0xcb91ce32de47dde5ef2e04ca0b26c1ccfbb3e22d): merit 0.473208, worst in dimension 6
        dim     merit       gap                                    squared length  shortest vector
          2  0.708689  2^-79.61  847579612475067312277074658781813065695718530490  (281536693894171055865753, 876536766180522024078691)
          3  0.864087  2^-53.29                 121150232435077341903972769134590  (9547932303610951, -563392998545210, 5447000044972467)
          4  0.623498  2^-39.57                          664636592461318871880564  (149598269569, 263346043083, 370811796017, -659851819525)
          5  0.638345  2^-31.65                              11393268934247158626  (1052331557, 1929276306, 1616173439, 252606258, 1971784384)
          6  0.473208  2^-25.96                                  4232016666682024  (50519276, 32418849, -14798615, 3490970, -8141031, 18203719)
          7  0.748645  2^-22.87                                    58606900110900  (969014, 4200187, -2528796, -4826698, 1912607, 2243479, 1281895)
          8  0.589653  2^-19.74                                      764579328808  (228488, 133493, -56073, 157505, -496480, -269236, -396499, -436358)

      """

    command = "-m 2^160 --top 1 --as-good-as 1120334131990127811380382201443231112980297436715 "
      + "5 2^132+131 0xcb91ce32de47dde5ef2e04ca0b26c1ccfbb3e22d"
    expect run_command(command) == CommandResult { stdout: expected }
  })
}

test "a multiplier that's supplied twice is listed twice, however it's written" with scenarios {
  with_tool(() => {
    expected = """
      modulus 2147483647, dimensions up to 3, threshold 0
      5 candidates: 5 accepted, 0 rejected

      1. 48271 (0xbc8f): merit 0.826878, worst in dimension 3
        dim     merit       gap  squared length  shortest vector
          2  0.895998  2^-15.45      1990735345  (3399, 44488)
          3  0.826878  2^-10.23         1433881  (451, 948, 576)

      2. 48271 (0xbc8f): merit 0.826878, worst in dimension 3
        dim     merit       gap  squared length  shortest vector
          2  0.895998  2^-15.45      1990735345  (3399, 44488)
          3  0.826878  2^-10.23         1433881  (451, 948, 576)

      3. 69621 (0x10ff5): merit 0.783629, worst in dimension 2
        dim     merit       gap  squared length  shortest vector
          2  0.783629  2^-15.25      1522719629  (23902, 30845)
          3  0.920460  2^-10.38         1776803  (633, -1045, 533)

      """

    input =
      "# Park and Miller\r\n16807\r\n\r\n  0xBC8F  # their second choice\n69621\n48271\n2^16+3"
    expect run_command("-m 2^31-1 -d 3 --top 3", input: input) == CommandResult { stdout: expected }
  })
}

test "a multiplier whose merit equals the threshold is accepted" with scenarios {
  with_tool(() => {
    expected = """
      modulus 7200, dimensions up to 4, threshold 0.5
      1 candidate: 1 accepted, 0 rejected

      1. 247 (0xf7): merit 0.500000, worst in dimension 4
        dim     merit      gap  squared length  shortest vector
          2  0.515579  2^-5.55            2210  (37, 29)
          3  0.758111  2^-4.04             270  (6, -3, 15)
          4  0.500000  2^-2.45              30  (5, 0, 2, -1)

      """

    expect run_command("-m 7200 -d 4 -t 0.5 247") == CommandResult { stdout: expected }
  })
}

test "a multiplier that misses the threshold in its thirtieth decimal place is rejected"
    with scenarios {
  with_tool(() => {
    expected = """
      modulus 7200, dimensions up to 4, threshold 0.500000000000000000000000000001
      1 candidate: 0 accepted, 1 rejected
        1 rejected in dimension 4

      rejected 247 (0xf7) in dimension 4
        dim     merit      gap  squared length  shortest vector
          4  0.500000  2^-2.45              30  (5, 0, 2, -1)

      """

    command = "-m 7200 -d 4 -t 0.500000000000000000000000000001 --show-rejected 247"
    expect run_command(command) == CommandResult { exit_code: 1, stdout: expected }
  })
}

test "the heading and the grading go by the last modulus, generator and dimensions" with scenarios {
  with_tool(() => {
    expected = """
      modulus 4294967296, dimensions up to 3, threshold 0
      generator mcg, period 1073741824, graded modulo 1073741824
      3 candidates: 1 accepted, 2 rejected
        2 rejected as unfit

      1. 69069 (0x10dcd): merit 0.313127, worst in dimension 3
        dim     merit       gap  squared length  shortest vector
          2  0.462490  2^-13.99       265200616  (4850, -15546)
          3  0.313127   2^-8.49          129534  (22, 13, -359)

      rejected 65539 (0x10003) as unfit: it isn't 5 modulo 8

      rejected 0 (0x0) as unfit: it isn't 5 modulo 8

      """

    command =
      "-m 2^16 -m 2^32 --generator lcg --generator mcg -d 8 -d 3 --show-rejected " + "65539 69069 0"
    expect run_command(command) == CommandResult { stdout: expected }
  })
}

test "every list that's given to --factors counts" with scenarios {
  with_tool(() => {
    expected = """
      modulus 850705917302346155568606886233070634141, dimensions up to 2, threshold 0
      generator mcg, period 850705917302346155568606886233070634140, graded modulo 850705917302346155568606886233070634141
      4 candidates: 1 accepted, 3 rejected
        3 rejected as unfit

      1. 3 (0x3): merit 0.000000, worst in dimension 2
        dim     merit      gap  squared length  shortest vector
          2  0.000000  2^-1.66              10  (3, -1)

      rejected 2 (0x2) as unfit: its period is 170141183460469231113721377246614126828

      rejected 5 (0x5) as unfit: its period is 425352958651173077784303443116535317070

      rejected 7 (0x7) as unfit: its period is 425352958651173077784303443116535317070

      """

    command = "-m 850705917302346155568606886233070634141 --generator mcg --factors 2,5 "
      + "--factors 2^61-1 -d 2 --show-rejected 2 3 5 7"
    expect run_command(command) == CommandResult { stdout: expected }
  })
}

test "a screening lists places beyond the ten that are confirmed" with scenarios {
  with_tool(() => {
    candidates = """
      0x137c56ac628c3e0d 0x993955bac44379cd 0x9b11bf0ec241496d 0x1634106a4f0c2cfd
      0xed60f364152fc59d 0x64961c02c021b335 0x4c6634352ee7bbd 0x847b35fca767b45
      0xd8f089c0d471cd05 0xa6f6626b8ec098b5 0xcd9645c9cc67e885 0x15e4afdacbe98e25
      0x7f75b7e7fd6b745d 0xeade4842a2677e9d 0x8ad21774dcba99c5 0xd609577b5b601675
      0x33080f0dd7f8110d 0xfa22727393e188fd 0x382db6915d0d7085 0xc8bcdbfb78a73715
      0xac9d32b343b5068d 0xaf0c94b6577c5115 0x860408948037cf4d 0x8b2b5909923ad5f5
      0x6c24691d6408f57d 0x473d0aba6312a605 0xc01ff32c185a3565 0xd1999ef1c243ff0d
      0xf568863b4939a6b5 0x78f588be49f5af25 0x24c83164202954ad 0x4e9d2c5604c1db6d
      0x4c9f5e6e0dcd767d 0xb53d4564b25e0e85 0x78adc6ed2949d2dd 0xd22a8a632da4ac4d
      0xd933a5ccf190d285 0xe530818637c8c5e5 0xbb26d5d8cb20cf25 0xe3c041bf80441825
      0xdb8271a2f01a2e4d 0x439aff791ce6abfd 0xb045f6d9333350e5 0xcd4cd58ab9b450c5
      0x8d56e0508ddb48f5 0x29cee26b2ed141dd 0xa00bf9535219f655 0x6d0e7b7d3e264e0d
      0x48014943bb9262b5 0x9e12e81f7b772e3d 0x27dba32546665675 0xbed7ca1291732e85
      0xd82d50feffc99c4d 0xf92af21d97a78d25 0xa29119e7bd111efd 0xbb175c8ddfef7ab5
      0xaca19e47b99937dd 0xabf04ac9a4496425 0x3e527ea3a14a3c5 0xc14aa21fc748f95d
      0x6605bc182ccd93dd 0x6a12de8f63d9f5b5 0x8c6d758f487f8d95 0x6fba26b9165306d5
      0x4a4bd6b134c93785 0x26db6cf53dd367d 0xdf350cdfad7d7915 0xc5ea43ef50d3ded
      0xa1a0a8dcbc98fcd 0xa561559e1409592d 0x1eda33d2767b5b8d 0xf0e1eb880f261a4d
      0x84ad88bd05e7b6ed 0xefbee9f0ecab53d 0x9dee497976fd9bd 0xc3cef8141e5801ad
      0x26bccdb0111fa1bd 0xb73f192165164235 0x5e9dc7b397c32c5d 0x10d75ca1d847db25
      0xbb1142f838b0977d 0x41d3a4a18aa2e585 0x5b719cbffbe3c05 0x31e92aa903d66345
      0xbde972e8e6efc835 0xd810258952dc2dad 0xa5d0e24044fd7f8d 0x60dae1e644a7be95
      0x392d4736eccd0f05 0x340ef6199d356d9d 0xde4b37ad126979e5 0x8843740f0295b34d
      0xf17cb3a9f2ec029d 0x3a19830aaad774c5 0xd30192670d228f2d 0x47905e185d6f7d
      0x1d83a86cf825bbe5 0xb47386c659ed084d 0x409b5cf4957d51a5 0x3b36995284d0c5fd
      0x6a2fbb657b53ca25 0xf8db584e4574d3a5 0xe4990d50719d754d 0x697cdcaa93a5e41d
      0x935c9eaa5ac50b85 0x29cef4171753a2b5 0x685343724e0fe5a5 0x1dbd13c563b5948d
      0xd789f2b7a97fe3d 0x6924b65b06c6ae25 0xc96faf43ffec6cd5 0x6eedfa728eb42bd
      0x532f3b4543ed369d 0x2308a5eb1d73552d 0x2b9cf1a1340e2035 0x9ef65faac15ff025
      0x675ec223c454155d 0x837a7bfd2b1973d5 0x160c8797fd04043d 0x32ca439a9967194d
      """

    expected = """
      modulus 18446744073709551616, dimensions up to 4, threshold 0.6
      120 candidates: 16 accepted, 104 rejected
        51 rejected in dimension 2
        30 rejected in dimension 3
        23 rejected in dimension 4

      1. 711257130903001533 (0x9dee497976fd9bd): merit 0.791825, worst in dimension 2
        dim     merit       gap        squared length  shortest vector
          2  0.791825  2^-31.77  13355106534531136922  (1545484409, 3311583379)
          3  0.805419  2^-21.19         5706029358910  (1966906, -664293, 1181535)
          4  0.836917  2^-15.99            4254410170  (47557, 25691, 27026, -24542)

      2. 16472211751238989133 (0xe4990d50719d754d): merit 0.770014, worst in dimension 4
        dim     merit       gap        squared length  shortest vector
          2  0.795157  2^-31.77  13467759599829101194  (737661765, -3594942937)
          3  0.780324  2^-21.14         5355986407318  (1682641, 1573206, -222999)
          4  0.770014  2^-15.87            3601408094  (38006, 30708, 13887, 31955)

      3. 4743315846273885573 (0x41d3a4a18aa2e585): merit 0.686319, worst in dimension 3
        dim     merit       gap        squared length  shortest vector
          2  0.913218  2^-31.97  17763902337206438218  (896759607, 4118218613)
          3  0.686319  2^-20.96         4143260152134  (656066, 1327457, 1396673)
          4  0.781860  2^-15.89            3713070230  (48429, 1194, 36728, -4163)

      4. 17932023434501739429 (0xf8db584e4574d3a5): merit 0.684401, worst in dimension 3
        dim     merit       gap        squared length  shortest vector
          2  0.761139  2^-31.71  12340047720748834490  (1265690147, -3276900391)
          3  0.684401  2^-20.95         4120128590826  (1978301, -111404, 440503)
          4  0.765941  2^-15.87            3563403262  (31367, 38131, -3304, 33386)

      5. 4655416845367333285 (0x409b5cf4957d51a5): merit 0.662382, worst in dimension 3
        dim     merit       gap        squared length  shortest vector
          2  0.886886  2^-31.93  16754242651071101818  (933882483, -3985236023)
          3  0.662382  2^-20.91         3859288430450  (1600233, 548000, 999119)
          4  0.666833  2^-15.67            2700899518  (13949, 7553, 3418, -49372)

      6. 1404092482220473869 (0x137c56ac628c3e0d): merit 0.661986, worst in dimension 2
        dim     merit       gap       squared length  shortest vector
          2  0.661986  2^-31.51  9334415551282947098  (2838651487, 1129811173)
          3  0.734588  2^-21.06        4746546793554  (433739, 1000733, -1885988)
          4  0.722301  2^-15.78           3168917798  (19617, 42972, 26585, -15190)

      7. 3677205647880360205 (0x33080f0dd7f8110d): merit 0.654786, worst in dimension 3
        dim     merit       gap        squared length  shortest vector
          2  0.890119  2^-31.94  16876625235589231402  (853180371, 4018545569)
          3  0.654786  2^-20.89         3771283102850  (1025899, 1464432, -757795)
          4  0.694493  2^-15.72            2929617046  (11309, 11165, 47512, -20486)

      8. 5188508800966091445 (0x48014943bb9262b5): merit 0.645699, worst in dimension 3
        dim     merit       gap        squared length  shortest vector
          2  0.907853  2^-31.96  17555787253901274410  (907525433, 4090499339)
          3  0.645699  2^-20.87         3667328456064  (858064, 1582792, 652552)
          4  0.877494  2^-16.06            4676954806  (32881, 55145, -20456, -11678)

      9. 1599921816402144509 (0x1634106a4f0c2cfd): merit 0.641939, worst in dimension 2
        dim     merit       gap       squared length  shortest vector
          2  0.641939  2^-31.46  8777621445525736378  (2962680673, 12028107)
          3  0.676086  2^-20.94        4020630746490  (219424, -1782305, 892117)
          4  0.673714  2^-15.68           2756931492  (32809, 38039, -14739, -4037)

      10. 11714172588867526397 (0xa29119e7bd111efd): merit 0.616865, worst in dimension 4
        dim     merit       gap        squared length  shortest vector
          2  0.822526  2^-31.82  14410807527111485594  (383742425, -3776711437)
          3  0.794282  2^-21.17         5549312823038  (364171, -2074881, 1054306)
          4  0.616865  2^-15.55            2311296366  (1512, -21499, -26135, -34114)

      11. 2872068567869052533 (0x27dba32546665675): merit 0.616548, worst in dimension 2
        dim     merit       gap       squared length  shortest vector
          2  0.616548  2^-31.41  8096983780616542090  (1268918641, -2546925453)
          3  0.909446  2^-21.36        7275183542194  (1829163, -1750035, 930980)
          4  0.882260  2^-16.07           4727894894  (18309, -66079, -4126, -3036)

      """

    input = candidates.replace(" ", "\n") + "\n"
    expect run_command("-m 2^64 -t 0.6 -d 4 --top 11", input: input)
      == CommandResult { stdout: expected }
  })
}
