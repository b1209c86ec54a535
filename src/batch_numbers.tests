import big { Integer }
import ./digits { integer_of }
import ./numbers { parse_whole }

fn plan_for(bits: Int) -> Plan {
  Plan.of(Integer.from_int(1).shl(bits), 8) else panic("too large")
}

// Whatever it reads, it reads as `parse_whole` does.
fn read_lines(lines: [List<u8>], plan: Plan) -> List<Bool> {
  var text = List.filled(padding, u8('7')), breaks: List<Size> = [padding - 1]
  for line in lines {
    text.extend(line)
    breaks.push(text.size)
    text.push('\n')
  }

  var reader = NumberReader(plan)
  readable = reader.read(text, breaks)
  expect lines.size == 64 or readable >> lines.size == 0
  List.filled_by(lines.size, at => {
    if (readable >> at) & 1 == 0 { return false }

    number = integer_of(List.filled_by(plan.digits.size, place => { reader.digits[place][at] }))

    expect parse_whole((lines[at].strip_suffix("\r") else lines[at]).utf8_lossy()) == number
    true
  })
}

test "the number reader reads just the numbers that fit" (
  bits: u8,
  limbs: [u64; 5],
  is_hex: Bool,
  has_cr: Bool,
) {
  plan = plan_for(Int(bits) + 1)
  limit = Nat.from_u64(1).shl(plan.width)
  var numbers: List<Nat> = [Nat.zero(), limit, limit.checked_sub(Nat.from_u64(1)) else limit]
  for at in 0..61 { numbers.push(Nat.from_limbs(limbs).shr(5 * at)) }
  lines = numbers.map(number => {
    concat([
      if is_hex { "0x{number.to_radix(16)}" } else { number.decimal() },
      if has_cr { "\r" } else { "" },
    ])
  })

  expect read_lines(lines, plan) == numbers.map(number => number.compare(limit) < 0)
}

test "the number reader notices any wrong byte in any position" {
  good = each("0x0123456789abcdefABCDEF", "12345678901234567", "0X1", "7", "0x12\r", "345\r")
  is_hex = good.size > 2 and good[1].is_letter()
  for at in 0..good.size {
    for bytes in List.filled_by(256, n => u8(n)).chunks(32) {
      var lines: List<List<u8>> = [copy good.bytes]
      for byte in bytes {
        var line = copy good.bytes
        line[at] = byte
        lines.push(line)
      }

      expected = lines.map(line => {
        has_return = good.ends_with("\r") and line.ends_with("\r")
        trimmed = line[..line.size - Int(has_return)].utf8_lossy()
        parse_whole(trimmed) is not none
          and not trimmed.has('^')
          and is_hex == trimmed.lower_ascii().has('x')
      })

      expect read_lines(lines, plan_for(128)) == expected
    }
  }
}

test "a line with no digits isn't read" {
  lines = [each("0x1", "1"), "", "0x", "\r", "0x\r", ""].map(line => copy line.bytes)
  expect read_lines(lines, plan_for(64)) == [true, false, false, false, false, false]
}
