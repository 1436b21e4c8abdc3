// These tests run the real main on a simulated machine.
import random
import server/scenarios {
  CommandResult, check_all_or_nothing, read_file_bytes, run_command, start_command, write_file,
}
import sockets { FakeSignals, Signals }
import tasks
import unix { FakeProcess, Process }
import ./camera { Delays }
import ./command_rig {
  assemble_tape, check_frames, failure, frame_tape, saved, stall, with_scan, with_stuck_bit_on,
}
import ./rig { Exposure, Pass, camera_of, plant_camera }
import ./stop_rig

// Runs a test on a machine that has the command, and no files for it.
pub fn with_machine(scene: fn()) { scenarios.run(main, autostart: false, scene: scene) }

test "a target is as wide as the camera" with scenarios {
  with_machine(() => {
    expect run_command("target --outputs 9 --zone-width 35 -o target.ppm") == CommandResult {}
    drawn = picture.from_ppm(saved("target.ppm"))
    expect (drawn.width, drawn.height) == (105, 64)
    refused = run_command("target --outputs {each(0, 4)} --zone-width 35 -o target.ppm")
    expect refused.exit_code == 2 and refused.stderr.contains("multiple of 3")
  })
}

expect RowsOption.read("8-8")?.span == Span.one(8)
expect RowsOption.read("0-99999999999999999999999")?.span == Span.inclusive(0, Size.largest())

expect RowsOption.read(each("", "5", "5-", "-5", "9-8", "1-2-3", "+1-2", "1--2", " 1-2", "a-b"))
  is none

fn busy_camera() -> Arrangement {
  outputs: List<camera.Route> = [
    camera.Route { color: :blue, zone: 0, direction: :backward },
    camera.Route { color: :red, zone: 0, direction: :forward },
    camera.Route { color: :green, zone: 0, direction: :backward },
  ]

  Arrangement { zone_width: 4, delays: Delays { red: 0, green: 1, blue: 2 }, outputs }
}

fn with_busy_link(lines: [Int], scene: fn()) {
  with_stuck_bit_on(busy_camera(), lines, (_, _) => {}, scene)
}

// What's printed for that camera if no line was lost. `entries` follow the one for its stuck bit.
fn busy_report(lines: Int, entries: Str) -> CommandResult {
  CommandResult {
    exit_code: 1,
    stdout: """
      picture: 4 x {lines + 2}, with 4 incomplete rows
      faulty: output 0 (blue, columns 0-3) has bit 6 stuck high on lines 0-{lines - 1}
      {entries}
      incomplete: row 0, without red, green
      incomplete: row 1, without red
      incomplete: row {lines}, without blue
      incomplete: row {lines + 1}, without green, blue

      """,
  }
}

test "a line that's sent twice is reported" with scenarios {
  with_busy_link([0, 1, 2, 3, 3, 4, 5, 6, 7], () => {
    expect run_command(assemble_tape) == busy_report(8, "repeated: 1 record")
  })
}

test "the first and last lines may be repeated, even if no gap is allowed" with scenarios {
  with_busy_link([0, 0, 1, 2, 2, 2, 3, 4, 5, 5], () => {
    expect run_command("{assemble_tape} --max-gap 0") == busy_report(6, "repeated: 4 records")
  })
}

test "a damaged record between two copies of a line isn't a repeat" with scenarios {
  with_busy_link([0, 1, 2, 3, 3, 3, 4, 5, 6, 7, 9, 10, 11], () => {
    var scan = saved("tape.scan")
    scan[12 + 4 * 26 + 20] ^= 1
    write_file("tape.scan", scan)
    expect run_command(assemble_tape) == CommandResult {
      exit_code: 1,
      stdout: """
        picture: 4 x 14, with 7 incomplete rows
        faulty: output 0 (blue, columns 0-3) has bit 6 stuck high on 11 of lines 0-11
        lost: line 8
        damaged: 1 record
        repeated: 1 record
        incomplete: row 0, without red, green
        incomplete: row 1, without red
        incomplete: row 8, without blue
        incomplete: row 9, without green
        incomplete: row 10, without red
        incomplete: row 12, without blue
        incomplete: row 13, without green, blue

        """,
    }
  })
}

test "repeats don't count toward a frozen run's 64 lines" with scenarios {
  (last_steady, entries) = each(
    (65, "repeated: 1 record"),
    (66, "faulty: output 1 (red, columns 0-3) is frozen at 65 on lines 3-66\nrepeated: 2 records"),
  )

  with_stuck_bit_on(
    busy_camera(),
    (rig.lines(0, 70) + [30, 66].filter(line => line <= last_steady)).sorted(),
    (line, edit sent) => if 3 <= line <= last_steady {
      for at in 7..18 by 3 { sent[at] = 65 }
    },
    () => {
      expect run_command(assemble_tape) == busy_report(70, entries)
    },
  )
}

test "a repeated line counts once in a fault's entry, and frames reports it too" with scenarios {
  entries = """
    faulty: output 0 (blue, columns 0-3) has bit 6 stuck high on 12 of lines 0-13
    faulty: output 2 (green, columns 0-3) has bit 2 stuck low and bits 5,7 stuck high on 2 of lines 6-12
    repeated: 2 records
    """

  with_stuck_bit_on(
    busy_camera(),
    (rig.lines(0, 14) + [2, 6]).sorted(),
    (line, edit sent) => if line is 6 | 12 { (sent[2], sent[3]) = (0xf1, 0xaa) },
    () => {
      assembled = run_command(assemble_tape)
      expect assembled.exit_code == 1 and assembled.stdout.contains("rows\n{entries}\nincomplete")
      check_frames(
        "--height 4",
        """
          frames: 4 of 4 saved
          frame-000000.png: rows 0-3; 2 incomplete; faulty outputs 0
          frame-000001.png: rows 4-7; 0 incomplete; faulty outputs 0,2
          frame-000002.png: rows 8-11; 0 incomplete; faulty outputs 0
          frame-000003.png: rows 12-15; 2 incomplete; faulty outputs 0,2
          """,
      )
    },
  )
}

test "a line that's sent again after a later one is refused" with scenarios {
  with_busy_link([0, 1, 2, 3, 4, 3, 4, 5, 6, 7], () => {
    expect run_command(assemble_tape)
      == failure("tape.scan: the line counter goes from 36 to 35, out of order")
  })
}

test "a scan with only repeats is clean, and has each line once" with scenarios {
  with_scan(rig.lines(0, 10), () => {
    once = (run_command(assemble_tape), saved("tape.pam"))
    var scan = rig.scan_header(6, 16), differing = rig.scan_header(6, 16)
    for line in 0..10 {
      samples = rig.read_line(plant_camera(), line, rig.noise_tape)
      sent = rig.with_test_samples(6, samples)
      scan.extend(rig.record(line, sent) + rig.record(line, sent))
      differing.extend(rig.record(line, sent) + rig.record(line, sent.reversed()))
    }

    write_file("tape.scan", differing)
    expect run_command(assemble_tape) == stall("tape.scan", 0)

    write_file("tape.scan", scan)
    stdout = once.0.stdout.replace("incomplete rows\n", "incomplete rows\nrepeated: 10 records\n")
    expect run_command(assemble_tape) == CommandResult { stdout } and saved("tape.pam") == once.1
    check_frames("--height 3 --flawed", "frames: 0 of 5 saved")
  })
}

test "a counter that stalls while the tape moves is refused, whichever frames are chosen"
    with scenarios {
  (lines, counter, stalled) = each((1000, 400, 300), (9, 7, 1), (23, 15, 3), (5, 0, 4))
  with_scan([], () => {
    write_file(
      "tape.scan",
      rig.stalled_scan(plant_camera(), lines, counter, stalled, rig.noise_tape),
    )
    expect run_command(assemble_tape) == stall("tape.scan", counter)
    expect run_command("{frame_tape} --height 4 --rows 0-3 --flawed") == stall("tape.scan", counter)
    expect stop_rig.names() == ["camera.json", "data", "tape.scan"]
  })
}

test "a repeat has to have the same test samples too, even after a damaged record" with scenarios {
  with_busy_link([0, 1, 2, 3, 3, 3, 3, 4, 5, 6, 7], () => {
    var scan = saved("tape.scan")
    scan[12 + 5 * 26 + 12] ^= 1
    write_file("tape.scan", scan)
    expect run_command(assemble_tape) == busy_report(8, "damaged: 1 record\nrepeated: 2 records")

    at = 12 + 6 * 26
    var sent = copy scan[at + 4..at + 22]
    sent[5] = 0x90
    write_file("tape.scan", concat([scan[..at], rig.record(35, sent), scan[at + 26..]]))
    expect run_command(assemble_tape) == stall("tape.scan", 35)
  })
}

type Reading = assembling | cutting | calibrating

// Its lines are so wide that a scan of 20 takes several reads.
fn wide_camera() -> Arrangement { rig.any_camera(1, 3000, plant_camera().delays, 1) }

fn wide_print() -> picture.Picture {
  rig.picture_of(3000, 8, (y, x, color) => rig.noise_tape(y, x / 100, color))
}

// Each tape has the target at its own place, and noise that makes every line its own.
fn scan_of_tape(tape: Int, first_counter: Int, lines: Int) -> List<u8> {
  print = wide_print()
  rig.scan(wide_camera(), rig.lines(first_counter, first_counter + lines), (y, x, color) => {
    rig.tape_with(print, y - first_counter - 2 - 4 * tape, x, color) / 2
      + rig.noise_tape(y + 1000 * tape, x, color) % 4
      + 1
  })
}

// Returns all that's made of "tape.scan", and removes it.
fn answer_by(reading: Reading) -> List<u8> {
  match reading {
    :assembling => {
      _ = picture_file.save(scan_file.open("tape.scan"), wide_camera(), "out", 9)
      drawn = io.read("out")
      io.remove("out")
      drawn
    }
    :cutting => {
      request = frame_folder.Request { height: 8, overlap: 0, choice: Choice {}, max_gap: 9 }
      _ = frame_folder.save(scan_file.open("tape.scan"), wide_camera(), "out", request)
      drawn = io.list_names("out").flat_map(name => io.read("out/{name}"))
      io.remove_tree("out")
      drawn
    }
    :calibrating => find_arrangement("tape.scan", wide_print().rows()).to_profile().into_bytes()
  }
}

// Writes to the scan at one of the command's reads. Returns none if it's then refused as changed.
fn answer_while_writing(reading: Reading, nth_read: Int, at: Size, bytes: [u8]) -> List<u8>? {
  _ = tasks.sleep(1s)  // Writes in one tick of the disk's clock leave the same time.
  (file, due) = (io.open_to_write("tape.scan"), Disk.read_at_yielding.calls.size + nth_read)
  (answer, _) = tasks.all(
    () => some(answer_by(reading)) catch scan_file.Invalid(:changed) { none },
    () => {
      while Disk.read_at_yielding.calls.size < due { _ = tasks.yield_now() }
      file.write_at(at, bytes)
    },
  )

  answer
}

test "whatever is written to a scan in use, and whenever, the answer is its own or a refusal"
    with Fs, Disk, FileInfo, FileControl = system.FakeDisk.new(),
      Signals = FakeSignals.new(),
      Process = FakeProcess.new() {
  set_time_limit(120s)
  (reading, first_counter) = (each(Reading.all), each(0, 1, 50))
  (own, other) = (scan_of_tape(0, 0, 20), scan_of_tape(1, first_counter, 24))
  io.save("tape.scan", own)
  undisturbed = answer_by(reading)
  reads = Disk.read_at_yielding.calls.size
  expect reads >= 3

  // The other tape's bytes go inside the scan, on past its end, or only after it.
  var rng = random.new(3 * first_counter + each(0..3))
  (inside, beyond) = (rng.below(own.size - 4), other.size - rng.below(other.size - own.size))
  later = inside + 1 + rng.below(own.size - inside)
  for (from, to) in [(inside, later), (inside, beyond), (own.size, beyond)] {
    for nth_read in 1..=reads {
      io.save("tape.scan", own)
      answer = answer_while_writing(reading, nth_read, from, other[from..to])
      expect answer == undisturbed or (answer is none and from < own.size)
      expect io.list_names(".") == ["tape.scan"]
    }
  }
}
