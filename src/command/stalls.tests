// Reports on multipliers that once took minutes to grade.
import server/scenarios { CommandResult, run_command }
import ../main { with_tool }

test "a multiplier that's made for shifts and adds is graded like any other" with scenarios {
  with_tool(() => {
    expected = """
      modulus 6277101735386680763835789423207666416102355444464034512896, dimensions up to 8, threshold 0
      1 candidate: 1 accepted, 0 rejected

      1. 37778931862957162233853 (0x800000000000007fffd): merit 0.000000, worst in dimension 2
        dim     merit       gap                                  squared length  shortest vector
          2  0.000000  2^-75.00  1427247692705959920672140552990486465059225610  (37778931862957162233853, -1)
          3  0.018902  2^-58.44            153172668196983523936111922845843574  (324259035734081527, 216172782114570234, 36028797018963967)
          4  0.015030  2^-42.19                      25311953523228582167446566  (3161103794149, 3710854365166, 1236950581245, 137438953472)
          5  0.001487  2^-29.31                              441137055339068544  (461371448, 452982224, 150993648, 16776928, -24)
          6  0.025612  2^-27.08                               20151667886838496  (115342862, -2097306, -75497144, -33554180, -4194238, 6)
          7  0.244359  2^-25.82                                3529616163913322  (37219456, -36711415, 13095774, 5236474, -21497848, -11534681, -1572888)
          8  0.352143  2^-22.99                                  69808336113280  (8354216, -80800, -81216, -45264, -15112, -3024, -336, -16)

      """

    command = "-m 2^192 2^75+524285"
    expect run_command(command) == CommandResult { stdout: expected }
  })
}

test "multipliers that are made for shifts and adds don't hold up a screening" with scenarios {
  with_tool(() => {
    input = """
      2993155353253689176481225765565461888592943391965181
      12259964326927110872183688200342136960565141218590195709
      2535301200456458803130845364221
      182687704666362864775460604089535395049177612285
      1569275433846670190958947355801916604173162813705685041149
      37778931862957162233853
      18889465931478581379069
      37778931862957161185277
      10384593717069655833521744961863677
      75557863725914323943421
      37778931862957161971709
      1361129467683753856214681671161895452669
      713623846352979940538814391281664601589022717
      37778931862957162758141

      """

    expected = """
      modulus 6277101735386680763835789423207666416102355444464034512896, dimensions up to 8, threshold 0
      generator lcg, period 6277101735386680763835789423207666416102355444464034512896, graded modulo 6277101735386680763835789423207666416102355444464034512896
      14 candidates: 14 accepted, 0 rejected

      1. 2535301200456458803130845364221 (0x20000000000000001ffffffffd): merit 0.000009, worst in dimension 7
        dim     merit       gap                                            squared length  shortest vector
          2  0.091963  2^-92.66  61299821908667111667514405176361877106663783889503256576  (7427640254159025722701643776, 2475880078570760549664030720)
          3  0.449372  2^-63.01                    86575546519071855141442150312175468544  (9304436829946118144, 54043195461337088, 9007199254740992)
          4  0.001312  2^-38.68                                  192906898199229570744438  (415940739063, 141062832122, 1207959551, 134217728)
          5  0.310212  2^-37.01                                   19188377490927735799818  (191102976, 254803968, -138519511037, -776994815, -131858432)
          6  0.000013  2^-16.11                                                4985651200  (31104, 51840, 34560, 11520, 1920, 128)
          7  0.000009  2^-11.04                                                   4443580  (729, 1458, 1215, 540, 135, 18, 1)
          8  0.000056  2^-10.37                                                   1755560  (729, 729, -243, -675, -405, -117, -17, -1)

      2. 75557863725914323943421 (0x1000000000000007fffd): merit 0.000001, worst in dimension 2
        dim     merit       gap                                  squared length  shortest vector
          2  0.000001  2^-76.00  5708990770823839603460853044879962928009183242  (75557863725914323943421, -1)
          3  0.037803  2^-59.44            612690851047502989138101338274005110  (648518208904757239, 432345564228354042, 72057594037927935)
          4  0.016713  2^-42.35                      31297180778655943407232200  (5314263908366, 1649227945312, -549768396798, -183253336064)
          5  0.000370  2^-27.30                               27330275781104232  (114294292, 113245558, 37748412, 4194232, -6)
          6  0.012728  2^-26.07                                4976894677200604  (57147146, -524367, -37748573, -16777090, -2097119, 3)
          7  0.270418  2^-25.97                                4322566920642416  (14673500, -43006680, 5227650, -18882790, -39848524, -16777654, -2097182)
          8  0.043543  2^-19.98                                   1067327384584  (1031236, -40610, -40716, -22656, -7558, -1512, -168, -8)

      """

    command = "-m 2^192 --generator lcg --top 2"
    expect run_command(command, input: input) == CommandResult { stdout: expected }
  })
}

test "the inverse of a sparse multiplier doesn't stall when --as-good-as names it" with scenarios {
  with_tool(() => {
    expected = """
      modulus 1461501637330902918203684832716283019655932542976, dimensions up to 8, threshold 0.000000 (merit of 1120334131990127811380382201443231112980297436715)
      3 candidates: 2 accepted, 1 rejected
        1 rejected in dimension 2

      1. 1162176696971508421203584733918035311768519303725 (0xcb91ce32de47dde5ef2e04ca0b26c1ccfbb3e22d): merit 0.473208, worst in dimension 6
        dim     merit       gap                                    squared length  shortest vector
          2  0.708689  2^-79.61  847579612475067312277074658781813065695718530490  (281536693894171055865753, 876536766180522024078691)
          3  0.864087  2^-53.29                 121150232435077341903972769134590  (9547932303610951, -563392998545210, 5447000044972467)
          4  0.623498  2^-39.57                          664636592461318871880564  (149598269569, 263346043083, 370811796017, -659851819525)
          5  0.638345  2^-31.65                              11393268934247158626  (1052331557, 1929276306, 1616173439, 252606258, 1971784384)
          6  0.473208  2^-25.96                                  4232016666682024  (50519276, 32418849, -14798615, 3490970, -8141031, 18203719)
          7  0.748645  2^-22.87                                    58606900110900  (969014, 4200187, -2528796, -4826698, 1912607, 2243479, 1281895)
          8  0.589653  2^-19.74                                      764579328808  (228488, 133493, -56073, 157505, -496480, -269236, -396499, -436358)

      """

    command = "-m 2^160 --top 1 --as-good-as 1120334131990127811380382201443231112980297436715 "
      + "5 2^132+131 0xcb91ce32de47dde5ef2e04ca0b26c1ccfbb3e22d"
    expect run_command(command) == CommandResult { stdout: expected }
  })
}
