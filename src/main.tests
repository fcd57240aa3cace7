// These tests run the real main on a simulated machine.
import server/scenarios { CommandResult, run_command, start_command, write_file }
import ./sample_logs

// Runs a test's commands on a machine where the file "log" has these bytes.
fn with_log(bytes: [u8], scene: fn()) {
  scenarios.run(main, autostart: false, () => {
    write_file("log", bytes)
    scene()
  })
}

test "each record is listed with its offset, and the tail isn't" with scenarios {
  bytes = sample_logs.of_words([
    (0x2e66, 0xd100, 0x0001),
    (0x7e00, 0x4e40, 0xbeef),
    (0xfc00, 0x0001, 0x0000),
    (0x8401, 0x8000, 0xffff),
  ])

  with_log(bytes + [0x00, 0x3c, 0x00, 0x3c, 0x00], () => {
    result = run_command("log")
    expect result.exit_code == 1 and result.stderr == "fclog: the log has a truncated tail\n"
    expect result.stdout == """
      crystal 1042, nominal 10000000 Hz
      4 records: 2 kept, 2 rejected
      truncated tail: 5 bytes at offset 36, not decoded

        offset  temperature_C        deviation_ppm        flags  status
            12     -40                    0.0999755859375 0001   kept
            18      25               nan:7e00             beef   rejected
            24  subnormal:0001       infinite:fc00        0000   rejected
            30      -0                   -0.000061094760894775390625 ffff   kept

      """
  })
}

test "a log with no records" with scenarios {
  with_log(sample_logs.header(), () => {
    expect run_command("log --summary") == CommandResult {
      stdout: "crystal 1042, nominal 10000000 Hz\n0 records: 0 kept, 0 rejected\n",
    }
  })
}

test "what can't be read as a log is refused with 2" with scenarios {
  with_log("FCL1", () => {
    expect run_command("log") == CommandResult {
      exit_code: 2,
      stderr: "fclog: the log ends before the end of its 12-byte header\n",
    }

    expect run_command("-", input: "temperature,deviation\n") == CommandResult {
      exit_code: 2,
      stderr: "fclog: not a counter log: it doesn't start with FCL1\n",
    }

    expect run_command("x")
      == CommandResult { exit_code: 2, stderr: "fclog: \"x\": no such file or folder\n" }
  })
}

test "a reader that goes away ends the tool with 141" with scenarios {
  with_log(sample_logs.header(), () => {
    process = start_command("log")
    process.close_output()
    expect process.wait_for_exit(1m) == 141
  })
}
