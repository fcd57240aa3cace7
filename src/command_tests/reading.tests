// Reading a log: its records, a truncated tail, and what's refused.
import server/scenarios { CommandResult, run_command, start_command, write_file }
import ../listing
import ../main { with_log }
import ../sample_logs { crystal }
import ../sample_sweeps { sweep_with_dips }

const not_a_log = "fclog: not a counter log: it doesn't start with FCL1\n"

type MagicBytes = Int where 0 <= it <= 4

test "each record is listed with its offset, and the tail isn't" with scenarios {
  bytes = sample_logs.of_words([
    (0x2e66, 0xd100, 0x0001),
    (0x7e00, 0x4e40, 0xbeef),
    (0xfc00, 0x0001, 0x0000),
    (0x8401, 0x8000, 0xffff),
  ])

  with_log(bytes + [0x00, 0x3c, 0x00, 0x3c, 0x00], () => {
    result = run_command("log")
    expect result.exit_code == 1 and result.stderr == "fclog: the log has a truncated tail\n"
    expect result.stdout == """
      crystal 1042, nominal 10000000 Hz
      4 records: 2 kept, 2 rejected
      dropout: 2 rejected records from offset 18, after -40 C, before -0 C
      truncated tail: 5 bytes at offset 36, not decoded
      no fit: a cubic needs kept samples at four or more temperatures

        offset  temperature_C        deviation_ppm        flags residual_ppm  status
            12     -40                    0.0999755859375 0001             -  kept
            18      25               nan:7e00             beef             -  rejected
            24  subnormal:0001       infinite:fc00        0000             -  rejected
            30      -0                   -0.000061094760894775390625 ffff             -  kept

      """
  })
}

test "a log with no records has no fit" with scenarios {
  summary = """
    crystal 7, nominal 4194304 Hz
    0 records: 0 kept, 0 rejected
    no fit: a cubic needs kept samples at four or more temperatures

    """
  stderr = "fclog: there are too few kept samples to fit a curve\n"
  with_log(crystal(7, []), () => {
    expect run_command("log --summary") == CommandResult { exit_code: 1, stdout: summary, stderr }
    expect run_command("log")
      == CommandResult { exit_code: 1, stdout: "{summary}\n{listing.heading}", stderr }
  })
}

test "a tail changes nothing in a report but its own line, and the exit code" with scenarios {
  // Five bytes of this record hold both of its floats, which would be a dip.
  tail = sample_logs.record(20.0, 99.0)[..each(1..=5)]
  whole = sample_logs.of_numbers(sweep_with_dips())
  with_log(whole, () => {
    write_file("cut", whole + tail)
    line = "truncated tail: {tail.size.with_noun("byte", "bytes")} at offset 774, not decoded\n"
    expect run_command("cut") == CommandResult {
      exit_code: 1,
      stdout: run_command("log").stdout.replace(" 1 rejected\n", " 1 rejected\n{line}"),
      stderr: "fclog: the log has a truncated tail\n",
    }
  })
}

test "what can't be read as a log is refused with 2" with scenarios {
  with_log(crystal(7, [])[..each(4, 11)], () => {
    expect run_command("log") == CommandResult {
      exit_code: 2,
      stderr: "fclog: the log ends before the end of its 12-byte header\n",
    }

    expect run_command("-", input: "temperature,ppm\n-40,-10.9\n")
      == CommandResult { exit_code: 2, stderr: not_a_log }

    expect run_command("x")
      == CommandResult { exit_code: 2, stderr: "fclog: \"x\": no such file or folder\n" }
  })
}

test "a stream of zero bytes is refused before it ends" with scenarios {
  with_log([], () => {
    process = start_command("-")
    process.type_bytes(List.filled(100_000, u8(0)))
    expect process.wait_for_exit(1m) == 2
    expect process.stdout() == "" and process.stderr() == not_a_log
  })
}

test "a stream is refused at its first wrong byte, and otherwise read to its end" (
  right: MagicBytes,
  rest: List<u8>,
) with scenarios {
  bytes = concat(["FCL1"[..right], rest.first_items(20)])
  with_log(bytes, () => {
    process = start_command("-")
    for at, byte in bytes {
      expect process.wait_for_exit(1s) is none
      process.type_bytes([byte])
      if at < 4 and byte != "FCL1"[at] {
        expect process.wait_for_exit(1s) == 2 and process.stderr() == not_a_log
        return
      }
    }

    process.close_input()
    whole = run_command("log")
    expect process.wait_for_exit(1m) == whole.exit_code
    expect process.stdout() == whole.stdout and process.stderr() == whole.stderr
  })
}

test "a reader that goes away ends the tool with 141" with scenarios {
  with_log(sample_logs.header(), () => {
    process = start_command("log")
    process.close_output()
    expect process.wait_for_exit(1m) == 141
  })
}
