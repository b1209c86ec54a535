// Reports for each kind of --generator.
import server/scenarios { CommandResult, run_command }
import ../main { with_tool }

test "an lcg's unfit multipliers are rejected whatever their merit" with scenarios {
  with_tool(() => {
    expected = """
      modulus 4294967296, dimensions up to 4, threshold 0.5
      generator lcg, period 4294967296, graded modulo 4294967296
      7 candidates: 4 accepted, 3 rejected
        3 rejected as unfit

      1. 1664525 (0x19660d): merit 0.829112, worst in dimension 4
        dim     merit       gap  squared length  shortest vector
          2  0.997933  2^-16.10      4938916874  (54907, 43865)
          3  0.835255  2^-10.57         2322494  (133, 1073, -1074)
          4  0.829112   2^-7.98           63712  (116, 32, 196, 104)

      2. 69069 (0x10dcd): merit 0.754807, worst in dimension 4
        dim     merit       gap  squared length  shortest vector
          2  0.924981  2^-15.99      4243209856  (19400, -62184)
          3  0.789030  2^-10.49         2072544  (88, 52, -1436)
          4  0.754807   2^-7.84           52804  (177, -87, 91, 75)

      3. 2891336453 (0xac564b05): merit 0.754659, worst in dimension 2
        dim     merit       gap  squared length  shortest vector
          2  0.754659  2^-15.70      2824432234  (52655, -7203)
          3  0.803301  2^-10.52         2148194  (1279, -183, 692)
          4  0.798201   2^-7.92           59050  (35, 180, 156, 33)

      4. 22695477 (0x15a4e35): merit 0.596401, worst in dimension 3
        dim     merit       gap  squared length  shortest vector
          2  0.857748  2^-15.88      3648788008  (59998, 7002)
          3  0.596401  2^-10.09         1184114  (828, 439, 553)
          4  0.667282   2^-7.67           41268  (127, 43, -147, 41)

      rejected 65539 (0x10003) as unfit: it doesn't give the full period

      rejected 4294898227 (0xfffef233) as unfit: it doesn't give the full period

      rejected 69070 (0x10dce) as unfit: it doesn't give the full period

      """

    command = "-m 2^32 --generator lcg -t 0.5 -d 4 --show-rejected 69069 65539 1664525 "
      + "2891336453 22695477 4294898227 69070"
    expect run_command(command) == CommandResult { stdout: expected }
  })
}

test "an lcg's modulus needn't be a power of two" with scenarios {
  with_tool(() => {
    expected = """
      modulus 10000000000, dimensions up to 3, threshold 0
      generator lcg, period 10000000000, graded modulo 10000000000
      5 candidates: 3 accepted, 2 rejected
        2 rejected as unfit

      1. 4219755981 (0xfb845dcd): merit 0.666211, worst in dimension 3
        dim     merit       gap  squared length  shortest vector
          2  0.963574  2^-16.66     10721093248  (24312, 100648)
          3  0.666211  2^-10.65         2595578  (173, -1225, 1032)

      2. 3141592621 (0xbb40e62d): merit 0.420636, worst in dimension 3
        dim     merit       gap  squared length  shortest vector
          2  0.629595  2^-16.05      4577114792  (67654, 226)
          3  0.420636   2^-9.99         1034718  (227, 983, 130)

      3. 13141592621 (0x30f4cca2d): merit 0.420636, worst in dimension 3
        dim     merit       gap  squared length  shortest vector
          2  0.629595  2^-16.05      4577114792  (67654, 226)
          3  0.420636   2^-9.99         1034718  (227, 983, 130)

      """

    command = "-m 10000000000 --generator lcg -d 3 3141592621 3141592611 3141592653 13141592621 "
      + "4219755981"
    expect run_command(command) == CommandResult { stdout: expected }
  })
}

test "an mcg with a power of two is graded modulo a quarter of it" with scenarios {
  with_tool(() => {
    input = """
      0x52e15e35b500f16e2e714eb2b37916a5
      0xda942042e4dd58b5
      0xed1ea1ca4aff0e91d18eb14d4c86e95b
      0x12e15e35b500f16e2e714eb2b37916a5
      0x2360ed051fc65da44385df649fccf645
      0x12e15e35b500f16e2e714eb2b37916a9
      0x5bc8fbbcbde5c0994164d8399f767c45
      0xd76d4330f1446beab0c11fdecb91ce37
      0x87b0b125ec1d7da0a6eb8c9ebd69fe29
      0xc6a5387777330bdbd7210dff076ce2ef
      0xd464138a62332553fc1ea36f17fd375
      0x5f2dd97f1cfb10f62827688de6a16a3b
      0x617959ce3f1f65a8de5271007814e8a3
      0x3fd4235992edcf451a1afe878b33e969
      0x687c966c377b9aa2bb2edb20035b7399
      0xde11cc9dea959c212e9c82b1478c281d

      """

    expected = """
      modulus 340282366920938463463374607431768211456, dimensions up to 8, threshold 0
      generator mcg, period 85070591730234615865843651857942052864, graded modulo 85070591730234615865843651857942052864
      16 candidates: 7 accepted, 9 rejected
        9 rejected as unfit

      1. 25096281518912105342191851917838718629 (0x12e15e35b500f16e2e714eb2b37916a5): merit 0.765983, worst in dimension 8
        dim     merit       gap                          squared length  shortest vector
          2  0.835721  2^-62.84  68607420395038444615778557657519987114  (4252272847311545265, -7108135903811589917)
          3  0.872680  2^-41.97              18559780393917387547687742  (3306857630889, -2471219637539, -1231887375530)
          4  0.844558  2^-31.51                     9303864671242913616  (2526706294, -993515470, 561574954, 1271684142)
          5  0.837489  2^-25.24                        1579383752086718  (9216888, -25698612, -17890590, -21628903, -6792011)
          6  0.786829  2^-21.02                           4534513995822  (323993, 646266, -447080, 1628256, -465300, 971741)
          7  0.792379  2^-18.09                             78157573272  (34451, 194908, -99979, -86252, 66311, -53905, -119346)
          8  0.765983  2^-15.87                              3563794624  (5207, -49, -39607, -1766, 14487, 34310, -17018, 16976)

      2. 110166873249146721208035503775780771493 (0x52e15e35b500f16e2e714eb2b37916a5): merit 0.765983, worst in dimension 8
        dim     merit       gap                          squared length  shortest vector
          2  0.835721  2^-62.84  68607420395038444615778557657519987114  (4252272847311545265, -7108135903811589917)
          3  0.872680  2^-41.97              18559780393917387547687742  (3306857630889, -2471219637539, -1231887375530)
          4  0.844558  2^-31.51                     9303864671242913616  (2526706294, -993515470, 561574954, 1271684142)
          5  0.837489  2^-25.24                        1579383752086718  (9216888, -25698612, -17890590, -21628903, -6792011)
          6  0.786829  2^-21.02                           4534513995822  (323993, 646266, -447080, 1628256, -465300, 971741)
          7  0.792379  2^-18.09                             78157573272  (34451, 194908, -99979, -86252, 66311, -53905, -119346)
          8  0.765983  2^-15.87                              3563794624  (5207, -49, -39607, -1766, 14487, 34310, -17018, 16976)

      3. 47026247687942121848144207491837523525 (0x2360ed051fc65da44385df649fccf645): merit 0.647871, worst in dimension 4
        dim     merit       gap                          squared length  shortest vector
          2  0.827893  2^-62.83  67328196238967660415947728022709418298  (8079509043366215437, -1431687765237659177)
          3  0.705818  2^-41.66              12140843412323952690979002  (1344786993296, 3106879003819, 824435692225)
          4  0.647871  2^-31.12                     5474975187975434946  (200470022, 52688941, 2101977191, 1006828050)
          5  0.752554  2^-25.09                        1275277898181850  (8947724, 20307078, 16998539, 22088830, -2443763)
          6  0.662337  2^-20.77                           3213124597136  (1332694, -854199, -538160, -522823, -379901, 10513)
          7  0.659183  2^-17.83                             54090089192  (169399, 76603, 21996, 474, 42197, -23984, 129175)
          8  0.756107  2^-15.85                              3472490838  (8245, -37595, 6545, 1549, 38450, -20697, -2127, 5882)

      """

    command = "-m 2^128 --generator mcg --top 3"
    expect run_command(command, input: input) == CommandResult { stdout: expected }
  })
}

test "an mcg's multiplier that's 3 modulo 8 is unfit, though it has the period" with scenarios {
  with_tool(() => {
    expected = """
      modulus 2147483648, dimensions up to 8, threshold 0
      generator mcg, period 536870912, graded modulo 536870912
      1 candidate: 0 accepted, 1 rejected
        1 rejected as unfit

      rejected 65539 (0x10003) as unfit: it isn't 5 modulo 8

      """

    expect run_command("-m 2^31 --generator mcg --show-rejected 65539")
      == CommandResult { exit_code: 1, stdout: expected }
  })
}

test "with a prime modulus, an unfit multiplier is listed with its period" with scenarios {
  with_tool(() => {
    expected = """
      modulus 2147483647, dimensions up to 3, threshold 0.4
      generator mcg, period 2147483646, graded modulo 2147483647
      7 candidates: 2 accepted, 5 rejected
        4 rejected as unfit
        1 rejected in dimension 2

      1. 48271 (0xbc8f): merit 0.826878, worst in dimension 3
        dim     merit       gap  squared length  shortest vector
          2  0.895998  2^-15.45      1990735345  (3399, 44488)
          3  0.826878  2^-10.23         1433881  (451, 948, 576)

      2. 69621 (0x10ff5): merit 0.783629, worst in dimension 2
        dim     merit       gap  squared length  shortest vector
          2  0.783629  2^-15.25      1522719629  (23902, 30845)
          3  0.920460  2^-10.38         1776803  (633, -1045, 533)

      rejected 16807 (0x41a7) in dimension 2
        dim     merit       gap  squared length  shortest vector
          2  0.337513  2^-14.04       282475250  (16807, -1)

      rejected 2147435376 (0x7fff4370) as unfit: its period is 1073741823

      rejected 2147483647 (0x7fffffff) as unfit: its period is 1

      rejected 1513477735 (0x5a35d667) as unfit: its period is 3

      rejected 182605794 (0xae257e2) as unfit: its period is 1073741823

      """

    command = "-m 2^31-1 --generator mcg -t 0.4 -d 3 --show-rejected 16807 48271 2147435376 "
      + "69621 2147483647 1513477735 182605794"
    expect run_command(command) == CommandResult { stdout: expected }
  })
}

test "the primes that a period depends on are found without --factors" with scenarios {
  with_tool(() => {
    expected = """
      modulus 340282366920938463463374607431768211297, dimensions up to 8, threshold 0
      generator mcg, period 340282366920938463463374607431768211296, graded modulo 340282366920938463463374607431768211297
      2 candidates: 0 accepted, 2 rejected
        2 rejected as unfit

      rejected 178605552957541622557702543104228293937 (0x865e2da2eff780c6d5d1e199c9417d31) as unfit: its period is 76391093033130143777456838913248

      rejected 338519812209716931072499079457853181956 (0xfeac8b57eb898c4c0eeb80ffd0089004) as unfit: its period is 5416191582795677395123296

      """

    command = "-m 2^128-159 --generator mcg --show-rejected "
      + "178605552957541622557702543104228293937 338519812209716931072499079457853181956"
    expect run_command(command) == CommandResult { exit_code: 1, stdout: expected }
  })
}

test "--factors supplies a prime that's too large to find" with scenarios {
  with_tool(() => {
    expected = """
      modulus 1807805299791364059984707350963129803451284258534763662409747, dimensions up to 3, threshold 0
      generator mcg, period 1807805299791364059984707350963129803451284258534763662409746, graded modulo 1807805299791364059984707350963129803451284258534763662409747
      2 candidates: 1 accepted, 1 rejected
        1 rejected as unfit

      1. 843445131852301402404725425650805665525959714404965064804338 (0x865e5a0f505b19d5238e631c133f77f8109049ccceb73287f2): merit 0.526676, worst in dimension 3
        dim     merit       gap                                                squared length  shortest vector
          2  0.552658  2^-99.33  637579243027441591261008401725445626084195521656813240320690  (798367129861321514347043369799, -13753871616289735048335248767)
          3  0.526676  2^-65.96                      5186379350288446960645331318983454370318  (25016564419767166813, -33758314608507926818, -58488691639607452385)

      rejected 1386637803915568539462782836754924251551111316654248586137012 (0xdce7762bfc3ae0516511b35c5dee3f392165d0136efd544db4) as unfit: its period is 2920666982925840541048404185186286

      """

    command = "-m 1807805299791364059984707350963129803451284258534763662409747 --generator mcg "
      + "--factors 2^89-1 -d 3 --show-rejected "
      + "1386637803915568539462782836754924251551111316654248586137012 "
      + "843445131852301402404725425650805665525959714404965064804338"
    expect run_command(command) == CommandResult { stdout: expected }
  })
}

test "every list that's given to --factors counts" with scenarios {
  with_tool(() => {
    expected = """
      modulus 850705917302346155568606886233070634141, dimensions up to 2, threshold 0
      generator mcg, period 850705917302346155568606886233070634140, graded modulo 850705917302346155568606886233070634141
      4 candidates: 1 accepted, 3 rejected
        3 rejected as unfit

      1. 3 (0x3): merit 0.000000, worst in dimension 2
        dim     merit      gap  squared length  shortest vector
          2  0.000000  2^-1.66              10  (3, -1)

      rejected 2 (0x2) as unfit: its period is 170141183460469231113721377246614126828

      rejected 5 (0x5) as unfit: its period is 425352958651173077784303443116535317070

      rejected 7 (0x7) as unfit: its period is 425352958651173077784303443116535317070

      """

    command = "-m 850705917302346155568606886233070634141 --generator mcg --factors 2,5 "
      + "--factors 2^61-1 -d 2 --show-rejected 2 3 5 7"
    expect run_command(command) == CommandResult { stdout: expected }
  })
}
