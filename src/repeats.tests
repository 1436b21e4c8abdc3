// Runs `assemble` and `frames` on scans whose counter stays the same from one record to the next.
import server/scenarios { CommandResult, run_command, write_file }
import ./camera { Arrangement, Delays }
import ./command_rig {
  assemble_tape, check_frames, failure, frame_tape, saved, scan_with_stuck_bit, stall, with_files,
  with_scan,
}
import ./rig { plant_camera }
import ./stop_rig

fn four_pixel_camera() -> Arrangement {
  rig.camera_of([(:blue, 0, :backward), (:red, 0, :forward), (:green, 0, :backward)], 4, Delays {
    red: 0,
    green: 1,
    blue: 2,
  })
}

// Runs a test on that camera's scan with a stuck bit, which has a record for each of `lines`.
fn with_records_of(lines: [Int], scene: fn()) {
  with_files(four_pixel_camera(), scan_with_stuck_bit(four_pixel_camera(), lines), scene)
}

// What's printed for such a scan if no line was lost. `entries` follow the one for its stuck bit.
fn report_without_losses(lines: Int, entries: Str) -> CommandResult {
  CommandResult {
    exit_code: 1,
    stdout: """
      picture: 4 x {lines + 2}, with 4 incomplete rows
      faulty: output 0 (blue, columns 0-3) has bit 6 stuck high on lines 0-{lines - 1}
      {entries}
      incomplete: row 0, without red, green
      incomplete: row 1, without red
      incomplete: row {lines}, without blue
      incomplete: row {lines + 1}, without green, blue

      """,
  }
}

test "a line that's sent twice is reported" with scenarios {
  with_records_of([0, 1, 2, 3, 3, 4, 5, 6, 7], () => {
    expect run_command(assemble_tape) == report_without_losses(8, "repeated: 1 record")
  })
}

test "the first and last lines may be repeated, even if no gap is allowed" with scenarios {
  with_records_of([0, 0, 1, 2, 2, 2, 3, 4, 5, 5], () => {
    expect run_command("{assemble_tape} --max-gap 0")
      == report_without_losses(6, "repeated: 4 records")
  })
}

test "a scan with only repeats is clean, and has each line once" with scenarios {
  with_scan(rig.lines(0, 10), () => {
    once = (run_command(assemble_tape), saved("tape.pam"))
    var scan = rig.scan_header(6, 16), differing = rig.scan_header(6, 16)
    for line in 0..10 {
      samples = rig.read_line(plant_camera(), line, rig.noise_tape)
      sent = rig.with_test_samples(6, samples)
      scan.extend(rig.record(line, sent) + rig.record(line, sent))
      differing.extend(rig.record(line, sent) + rig.record(line, sent.reversed()))
    }

    write_file("tape.scan", differing)
    expect run_command(assemble_tape) == stall("tape.scan", 0)

    write_file("tape.scan", scan)
    stdout = once.0.stdout.replace("incomplete rows\n", "incomplete rows\nrepeated: 10 records\n")
    expect run_command(assemble_tape) == CommandResult { stdout } and saved("tape.pam") == once.1
    check_frames("--height 3 --flawed", "frames: 0 of 5 saved")
  })
}

test "a damaged record between two copies of a line isn't a repeat" with scenarios {
  with_records_of([0, 1, 2, 3, 3, 3, 4, 5, 6, 7, 9, 10, 11], () => {
    var scan = saved("tape.scan")
    rig.damage_record(edit scan, 4)
    write_file("tape.scan", scan)
    expect run_command(assemble_tape) == CommandResult {
      exit_code: 1,
      stdout: """
        picture: 4 x 14, with 7 incomplete rows
        faulty: output 0 (blue, columns 0-3) has bit 6 stuck high on 11 of lines 0-11
        lost: line 8
        damaged: 1 record
        repeated: 1 record
        incomplete: row 0, without red, green
        incomplete: row 1, without red
        incomplete: row 8, without blue
        incomplete: row 9, without green
        incomplete: row 10, without red
        incomplete: row 12, without blue
        incomplete: row 13, without green, blue

        """,
    }
  })
}

test "repeats don't count toward a frozen run's 64 lines" with scenarios {
  (last_steady, entries) = each(
    (65, "repeated: 1 record"),
    (66, "faulty: output 1 (red, columns 0-3) is frozen at 65 on lines 3-66\nrepeated: 2 records"),
  )

  lines = (rig.lines(0, 70) + [30, 66].filter(line => line <= last_steady)).sorted()
  with_records_of(lines, () => {
    scan = rig.spoiled(saved("tape.scan"), (line, edit outputs) => {
      if 3 <= line <= last_steady { outputs[1].pixels = [65, 65, 65, 65] }
    })

    write_file("tape.scan", scan)
    expect run_command(assemble_tape) == report_without_losses(70, entries)
  })
}

test "a repeated line counts once in a fault's entry, and frames reports it too" with scenarios {
  entries = """
    faulty: output 0 (blue, columns 0-3) has bit 6 stuck high on 12 of lines 0-13
    faulty: output 2 (green, columns 0-3) has bit 2 stuck low and bits 5,7 stuck high on 2 of lines 6-12
    repeated: 2 records
    """

  with_records_of((rig.lines(0, 14) + [2, 6]).sorted(), () => {
    scan = rig.spoiled(saved("tape.scan"), (line, edit outputs) => if line is 6 | 12 {
      outputs[0].second_test = 0xaa
      outputs[2].first_test = 0xf1
    })

    write_file("tape.scan", scan)
    assembled = run_command(assemble_tape)
    expect assembled.exit_code == 1 and assembled.stdout.contains("rows\n{entries}\nincomplete")
    check_frames(
      "--height 4",
      """
        frames: 4 of 4 saved
        frame-000000.png: rows 0-3; 2 incomplete; faulty outputs 0
        frame-000001.png: rows 4-7; 0 incomplete; faulty outputs 0,2
        frame-000002.png: rows 8-11; 0 incomplete; faulty outputs 0
        frame-000003.png: rows 12-15; 2 incomplete; faulty outputs 0,2
        """,
    )
  })
}

test "a line that's sent again after a later one is refused" with scenarios {
  with_records_of([0, 1, 2, 3, 4, 3, 4, 5, 6, 7], () => {
    expect run_command(assemble_tape)
      == failure("tape.scan: the line counter goes from 36 to 35, out of order")
  })
}

test "a repeat has to have the same test samples too, even after a damaged record" with scenarios {
  with_records_of([0, 1, 2, 3, 3, 3, 3, 4, 5, 6, 7], () => {
    var scan = saved("tape.scan")
    rig.damage_record(edit scan, 5)
    write_file("tape.scan", scan)
    expect run_command(assemble_tape)
      == report_without_losses(8, "damaged: 1 record\nrepeated: 2 records")

    rig.spoil_record(edit scan, 6, (_, edit outputs) => { outputs[2].second_test = 0x90 })
    write_file("tape.scan", scan)
    expect run_command(assemble_tape) == stall("tape.scan", 35)
  })
}

test "a counter that stalls while the tape moves is refused, whichever frames are chosen"
    with scenarios {
  (lines, counter, stalled) = each((1000, 400, 300), (9, 7, 1), (23, 15, 3), (5, 0, 4))
  with_scan([], () => {
    write_file(
      "tape.scan",
      rig.stalled_scan(plant_camera(), lines, counter, stalled, rig.noise_tape),
    )
    expect run_command(assemble_tape) == stall("tape.scan", counter)
    expect run_command("{frame_tape} --height 4 --rows 0-3 --flawed") == stall("tape.scan", counter)
    expect stop_rig.names() == ["camera.json", "data", "tape.scan"]
  })
}
