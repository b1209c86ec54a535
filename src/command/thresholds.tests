// Reports with --threshold and --as-good-as.
import server/scenarios { CommandResult, run_command }
import ../main { with_tool }

test "--show-rejected gives the vector, and the exit code is 1 if all are rejected" with scenarios {
  with_tool(() => {
    expected = """
      modulus 2147483648, dimensions up to 8, threshold 0.5
      1 candidate: 0 accepted, 1 rejected
        1 rejected in dimension 3

      rejected 65539 (0x10003) in dimension 3
        dim     merit      gap  squared length  shortest vector
          3  0.007501  2^-3.44             118  (9, -6, 1)

      """

    expect run_command("-m 2^31 -t 0.5 --show-rejected 65539")
      == CommandResult { exit_code: 1, stdout: expected }
  })
}

test "a multiplier whose merit equals the threshold is accepted" with scenarios {
  with_tool(() => {
    expected = """
      modulus 7200, dimensions up to 4, threshold 0.5
      1 candidate: 1 accepted, 0 rejected

      1. 247 (0xf7): merit 0.500000, worst in dimension 4
        dim     merit      gap  squared length  shortest vector
          2  0.515579  2^-5.55            2210  (37, 29)
          3  0.758111  2^-4.04             270  (6, -3, 15)
          4  0.500000  2^-2.45              30  (5, 0, 2, -1)

      """

    expect run_command("-m 7200 -d 4 -t 0.5 247") == CommandResult { stdout: expected }
  })
}

test "a multiplier that misses the threshold in its thirtieth decimal place is rejected"
    with scenarios {
  with_tool(() => {
    expected = """
      modulus 7200, dimensions up to 4, threshold 0.500000000000000000000000000001
      1 candidate: 0 accepted, 1 rejected
        1 rejected in dimension 4

      rejected 247 (0xf7) in dimension 4
        dim     merit      gap  squared length  shortest vector
          4  0.500000  2^-2.45              30  (5, 0, 2, -1)

      """

    command = "-m 7200 -d 4 -t 0.500000000000000000000000000001 --show-rejected 247"
    expect run_command(command) == CommandResult { exit_code: 1, stdout: expected }
  })
}

test "--as-good-as makes a multiplier's merit the threshold, but doesn't make it a candidate"
    with scenarios {
  with_tool(() => {
    expected = """
      modulus 2147483647, dimensions up to 3, threshold 0.783629 (merit of 69621)
      2 candidates: 1 accepted, 1 rejected
        1 rejected in dimension 2

      1. 48271 (0xbc8f): merit 0.826878, worst in dimension 3
        dim     merit       gap  squared length  shortest vector
          2  0.895998  2^-15.45      1990735345  (3399, 44488)
          3  0.826878  2^-10.23         1433881  (451, 948, 576)

      """

    command = "-m 2^31-1 -d 3 --as-good-as 69621 16807 48271"
    expect run_command(command) == CommandResult { stdout: expected }
  })
}

test "the named multiplier is shown in decimal and unreduced, with --top and --show-rejected"
    with scenarios {
  with_tool(() => {
    expected = """
      modulus 2147483647, dimensions up to 6, threshold 0.731794 (merit of 2147553268)
      5 candidates: 4 accepted, 1 rejected
        1 rejected in dimension 2

      1. 742938285 (0x2c4856ad): merit 0.831949, worst in dimension 5
        dim     merit       gap  squared length  shortest vector
          2  0.867252  2^-15.40      1865046914  (40883, 13915)
          3  0.860684  2^-10.28         1553522  (169, -156, 1225)
          4  0.862698   2^-7.79           48775  (2, -1, 149, -163)
          5  0.831949   2^-6.23            5670  (38, 55, 6, -18, 29)
          6  0.834150   2^-5.27            1495  (9, 8, 5, 20, 22, 21)

      rejected 16807 (0x41a7) in dimension 2
        dim     merit       gap  squared length  shortest vector
          2  0.337513  2^-14.04       282475250  (16807, -1)

      """

    command = "-m 2^31-1 -d 6 --top 1 --show-rejected --as-good-as 0x80010ff4 16807 742938285 "
      + "48271 39373 950706376"
    expect run_command(command) == CommandResult { stdout: expected }
  })
}

test "the named multiplier is graded on the generator's own lattice" with scenarios {
  with_tool(() => {
    input = """
      0x2163636c5a94da54bdba8491e759ffed
      0x795b929cd4d407ef53dadfaaf5ab0d25
      0x9b0892388633fecca595c7ed0179a535
      0x781f9c5eb322fd4f454294f81af7d12d
      0x92f3277b16410c2eaaf60d2c0ed56883
      0x31162421dfe8e99c6801c76213283225
      0x8a7d43b3c31983a5bcb81c37f714a3b5
      0x65aa9c83cf92458465a506beb112b3ad
      0x3b5f3d813476622ee35f8f0d1ccfc155
      0xed038db6f1c1bc213685ca251431d3fd
      0x3e0a815ee1574cb1e9724842f79a185
      0x28ce6f208322ea8e37c6d1f55f0cfac5
      0xaf438d4ba926b57a8f4391610db0495
      0xd2d584403f8316763d98beca68ff04fd
      0x98418113c830acb227cbca66ec998b05
      0x6856e45cae3b55a445d7d6caceaa2829
      0x633a50ef07cf01c75c7b127dc026c105
      0x6d4b9adf5e68faf64e0c0385b689844d
      0x93b05a066842db8dd333b59b28e2929d
      0x2257989f7c14e447b676c8538e957b95
      0x92fddd8c79620e2ec95921f07eb3eed
      0x420b0eb9bc63a6e3f5856fa11676d7dd
      0xc76abf437d426e5560572717b94da645
      0x6bd0638a68806c7ed78082dd03602d0d
      0xaadec8c3186345282b4e141f3a1232d5
      0xdefba91144f2b375

      """

    expected = """
      modulus 340282366920938463463374607431768211456, dimensions up to 4, threshold 0.647871 (merit of 47026247687942121848144207491837523525)
      generator mcg, period 85070591730234615865843651857942052864, graded modulo 85070591730234615865843651857942052864
      26 candidates: 3 accepted, 23 rejected
        2 rejected as unfit
        11 rejected in dimension 2
        6 rejected in dimension 3
        4 rejected in dimension 4

      1. 227125521124990501218943255231830569685 (0xaadec8c3186345282b4e141f3a1232d5): merit 0.805648, worst in dimension 4
        dim     merit       gap                          squared length  shortest vector
          2  0.986934  2^-63.08  95680851746557793426024264081842089370  (7445402408861364621, -6344039306047778777)
          3  0.870603  2^-41.97              18471541708621079631965694  (3306120683938, -2566863784585, 975867841075)
          4  0.805648  2^-31.44                     8466326998176094344  (2511821434, 903179214, 302158964, 1118055164)

      2. 16067621987210670965 (0xdefba91144f2b375): merit 0.797295, worst in dimension 4
        dim     merit       gap                          squared length  shortest vector
          2  0.950245  2^-63.03  88699351231305967172040263909765381146  (7788918232543302589, 5294535295761138135)
          3  0.937033  2^-42.07              21397992704865151771297730  (1309290153225, -2110139045681, -3902699733188)
          4  0.797295  2^-31.42                     8291679677986984170  (2591095744, -594396843, -851754268, -706476881)

      """

    command =
      "-m 2^128 --generator mcg -d 4 --top 2 --as-good-as " + "0x2360ed051fc65da44385df649fccf645"
    expect run_command(command, input: input) == CommandResult { stdout: expected }
  })
}

test "the exit code is 1 if no candidate is as good as the named multiplier" with scenarios {
  with_tool(() => {
    expected = """
      modulus 18446744073709551616, dimensions up to 8, threshold 0.760215 (merit of 15074714826142052245)
      generator lcg, period 18446744073709551616, graded modulo 18446744073709551616
      3 candidates: 0 accepted, 3 rejected
        2 rejected in dimension 2
        1 rejected in dimension 5

      """

    command = "-m 2^64 --generator lcg --as-good-as 0xd1342543de82ef95 6364136223846793005 "
      + "2862933555777941757 3202034522624059733"
    expect run_command(command) == CommandResult { exit_code: 1, stdout: expected }
  })
}

// The merit of 69621 is printed rounded up, as 0.783629. The others are its negative, its inverse
// and a multiplier with the same remainder.
test "multipliers that tie with the named one are accepted" with scenarios {
  with_tool(() => {
    ties = "69621 2147414026 739517106 2147553268"
    expect run_command("-m 2^31-1 -d 2 -t 0.783629 {ties}").exit_code == 1
    expect run_command("-m 2^31-1 -d 2 --as-good-as 69621 {ties}").stdout
      .contains("threshold 0.783629 (merit of 69621)\n4 candidates: 4 accepted, 0 rejected\n")
  })
}
