// These tests run the real main on a simulated machine.
import file_details
import random
import server/scenarios {
  CommandResult, check_all_or_nothing, read_file_bytes, run_command, start_command, write_file,
}
import sockets { FakeSignals, Signals }
import tasks
import unix { FakeProcess, Process }
import ./camera { Delays }
import ./command_rig { assemble_tape, failure, frame_tape, saved, stall, with_scan }
import ./png_rig
import ./rig { Exposure, Pass, camera_of, plant_camera }
import ./stop_rig

// Runs a test on a machine that has the command, and no files for it.
pub fn with_machine(scene: fn()) { scenarios.run(main, autostart: false, scene: scene) }

test "a clean scan is assembled" with scenarios {
  with_scan(rig.lines(0, 10), () => {
    expect run_command(assemble_tape) == CommandResult {
      stdout: """
        picture: 32 x 14, with 8 incomplete rows
        incomplete: rows 0-1, without red, green
        incomplete: rows 2-3, without red
        incomplete: rows 10-11, without blue
        incomplete: rows 12-13, without green, blue

        """,
    }

    header = "P7\nWIDTH 32\nHEIGHT 14\nDEPTH 4\nMAXVAL 255\nTUPLTYPE RGB_ALPHA\nENDHDR\n"
    pam = saved("tape.pam")
    expect pam.starts_with(header) and pam.size == header.size + 32 * 14 * 4

    // Row 4 is the first that's complete, and has the place that red saw on line 0.
    at = header.size + 4 * (4 * 32 + 21)
    expect pam[at..at + 4] == camera.Color.all.map(color => rig.noise_tape(0, 21, color)) + [255]
  })
}

test "lost lines are reported, and the picture is still saved" with scenarios {
  with_scan(rig.lines(0, 20).filter(line => line != 9), () => {
    write_file("tape.scan", saved("tape.scan") + [1, 2, 3])
    expect run_command(assemble_tape) == CommandResult {
      exit_code: 1,
      stdout: """
        picture: 32 x 24, with 11 incomplete rows
        lost: line 9
        damaged: 1 record
        incomplete: rows 0-1, without red, green
        incomplete: rows 2-3, without red
        incomplete: row 9, without blue
        incomplete: row 11, without green
        incomplete: row 13, without red
        incomplete: rows 20-21, without blue
        incomplete: rows 22-23, without green, blue

        """,
    }

    expect saved("tape.pam").starts_with("P7\nWIDTH 32\nHEIGHT 24\n")
  })
}

test "faulty outputs are reported, and their values are kept" with scenarios {
  with_machine(() => {
    outputs: List<camera.Route> = [
      camera.Route { color: :blue, zone: 0, direction: :forward },
      camera.Route { color: :red, zone: 0, direction: :backward },
      camera.Route { color: :green, zone: 0, direction: :forward },
    ]

    delays = Delays { red: 0, green: 0, blue: 0 }
    write_file("camera.json", Arrangement { zone_width: 2, delays, outputs }.to_profile())
    sent: [u8] = [0x55, 0x51, 0x55, 0xaa, 0xaa, 0xaa, 1, 2, 77, 3, 8, 77]
    records = rig.lines(0, 64).flat_map(line => rig.record(line, sent))
    write_file("tape.scan", rig.scan_header(3, 2) + records)
    expect run_command(assemble_tape) == CommandResult {
      exit_code: 1,
      stdout: """
        picture: 2 x 64, with 0 incomplete rows
        faulty: output 1 (red, columns 0-1) has bit 2 stuck low on lines 0-63
        faulty: output 2 (green, columns 0-1) is frozen at 77 on lines 0-63

        """,
    }

    expect saved("tape.pam").ends_with([8, 77, 1, 255, 2, 77, 3, 255])
  })
}

test "a scan that's refused partway leaves the old picture" with scenarios {
  with_scan([0, 1, 2, 50], () => {
    write_file("tape.pam", "old")
    expect run_command("{assemble_tape} --max-gap 46") == failure(
      "tape.scan: the line counter jumps from 2 to 50, so the camera may have restarted. If that many lines were lost, raise --max-gap"
    )

    expect saved("tape.pam") == "old".bytes
    expect run_command("{assemble_tape} --max-gap 47").exit_code == 1
  })
}

test "a run whose report is lost doesn't pass as clean" with scenarios {
  with_scan([0], () => {
    process = start_command(assemble_tape)
    process.close_output()
    expect process.wait_for_exit(1m) == 2
    expect saved("tape.pam").starts_with("P7")
  })
}

test "inputs that can't be assembled" with scenarios {
  with_scan([0], () => {
    write_file("other.json", rig.any_camera(1, 32, plant_camera().delays, 1).to_profile())
    expect run_command("assemble tape.scan -p other.json -o tape.pam") == failure(
      "tape.scan: it has 6 outputs of 16 pixels, but the profile is for 3 outputs of 32 pixels"
    )
    expect run_command("assemble gone -p camera.json -o tape.pam")
      == failure("gone: no such file or folder")
    expect run_command("assemble camera.json -p camera.json -o tape.pam")
      == failure("camera.json: it isn't a scan, since it doesn't begin with a ZIPSCAN1 header")
    expect run_command("assemble tape.scan -p tape.scan -o tape.pam").stderr
      .starts_with("zipscan: tape.scan: it isn't a valid profile: ")
    expect read_file_bytes("tape.pam") is none
  })
}

test "assembly doesn't overwrite its inputs" with scenarios {
  input = each("tape.scan", "camera.json")
  with_scan([0], () => {
    before = saved(input)
    expect run_command("assemble tape.scan -p camera.json -o ./{input}")
      == failure("./{input}: --out is one of the inputs")
    expect saved(input) == before
  })
}

test "a changed byte never lets a scan pass as clean" (position: u16, change: u8) with scenarios {
  with_scan(rig.lines(0, 4), () => {
    var scan = saved("tape.scan")
    scan[Int(position) % scan.size] ^= max(change, 1)
    write_file("tape.scan", scan)
    expect run_command(assemble_tape).exit_code
      == if Int(position) % scan.size < 12 { 2 } else { 1 }
  })
}

test "whatever fails, the picture is the old one or the whole new one" with scenarios {
  with_scan(rig.lines(0, 6), () => {
    write_file("tape.pam", "old")
    check_all_or_nothing(assemble_tape)
  })
}

test "whenever it's asked to stop, assembly leaves the picture that's in place, and no other file"
    with scenarios {
  with_scan(rig.lines(0, 6), () => {
    scenarios.main_host()
      .run_function(() => file_details.make_symlink("tape.pam", "link.pam") catch _ {
        panic("the name is free")
      })

    out = each("tape.pam", "link.pam")
    stop_rig.check_stops("assemble tape.scan -p camera.json -o {out}", "tape.pam")
  })
}

test "a target is as wide as the camera" with scenarios {
  with_machine(() => {
    expect run_command("target --outputs 9 --zone-width 35 -o target.ppm") == CommandResult {}
    drawn = picture.from_ppm(saved("target.ppm"))
    expect (drawn.width, drawn.height) == (105, 64)
    refused = run_command("target --outputs {each(0, 4)} --zone-width 35 -o target.ppm")
    expect refused.exit_code == 2 and refused.stderr.contains("multiple of 3")
  })
}

// Runs a test on a scan of 4-pixel lines, whose output 0 has bit 6 stuck high. `spoil` may change
// what's sent on each line.
fn with_stuck_bit(lines: [Int], spoil: fn(Int, edit [u8]), scene: fn()) {
  outputs: List<camera.Route> = [
    camera.Route { color: :red, zone: 0, direction: :forward },
    camera.Route { color: :blue, zone: 0, direction: :backward },
    camera.Route { color: :green, zone: 0, direction: :forward },
  ]

  wiring = Arrangement { zone_width: 4, delays: Delays { red: 0, green: 4, blue: 8 }, outputs }
  with_stuck_bit_on(wiring, lines, spoil, scene)
}

fn with_stuck_bit_on(wiring: Arrangement, lines: [Int], spoil: fn(Int, edit [u8]), scene: fn()) {
  var scan = rig.scan_header(3, 4)
  for line in lines {
    var sent = rig.with_test_samples(3, rig.read_line(wiring, line, rig.noise_tape))
    sent[3] |= 0x40
    spoil(line, edit sent)
    scan.extend(rig.record(32 + line, sent))
  }

  with_machine(() => {
    write_file("camera.json", wiring.to_profile())
    write_file("tape.scan", scan)
    scene()
  })
}

// Expects these lines after assembly's report, and just those frames, with the picture's own rows.
// Every simulated machine has a folder called data.
fn check_frames(options: Str, listing: Str) {
  assembled = run_command(assemble_tape)
  printed = "{assembled.stdout}{listing}\n"
  expect run_command("{frame_tape} {options}") == CommandResult { ..assembled, stdout: printed }
  expect saved("frames/report.txt") == printed.bytes
  pam = saved("tape.pam")
  (header, some(pixels)) = pam.cut_bytes("ENDHDR\n") else panic("it's a PAM")
  var names = List<Text>()
  for line in listing.lines()[1..] {
    (name, some(rest)) = line.cut_text(": rows ") else panic("it's a frame's line")
    rows = RowsOption.read(rest.cut(';').0)?.span else panic("it has rows")
    frame = png_rig.decode(saved("frames/{name}"))
    size = 4 * frame.width
    expect header.contains("WIDTH {frame.width}\n")
    expect frame.rows.flat_map(row => row) == pixels[rows.start * size..rows.end * size]
    names.push(name)
  }

  expect stop_rig.names("frames") == names + ["report.txt"]
  expect stop_rig.names() == ["camera.json", "data", "frames", "tape.pam", "tape.scan"]
}

test "a picture is cut into frames, once" with scenarios {
  with_stuck_bit(
    rig.lines(0, 17),
    (_, _) => {},
    () => {
      check_frames(
        "--height 8",
        """
          frames: 4 of 4 saved
          frame-000000.png: rows 0-7; 8 incomplete
          frame-000001.png: rows 8-15; 0 incomplete; faulty outputs 0
          frame-000002.png: rows 16-23; 7 incomplete; faulty outputs 0
          frame-000003.png: rows 24-24; 1 incomplete; faulty outputs 0
          """,
      )
      expect run_command("{frame_tape} --height 8") == failure("frames: it already exists")
    },
  )
}

test "good lines between bad ones don't make a frame flawed" with scenarios {
  with_stuck_bit(
    rig.lines(0, 32),
    (line, edit sent) => if line is 2 | 30 { sent[2] = 0xf1 },
    () => {
      check_frames(
        "--height 10 --overlap 4",
        """
          frames: 6 of 6 saved
          frame-000000.png: rows 0-9; 8 incomplete; faulty outputs 0,2
          frame-000001.png: rows 6-15; 2 incomplete; faulty outputs 0,2
          frame-000002.png: rows 12-21; 0 incomplete; faulty outputs 0
          frame-000003.png: rows 18-27; 0 incomplete; faulty outputs 0
          frame-000004.png: rows 24-33; 2 incomplete; faulty outputs 0
          frame-000005.png: rows 30-39; 8 incomplete; faulty outputs 0,2
          """,
      )
    },
  )
}

test "a lost line is a flaw, even in rows that the delays leave incomplete" with scenarios {
  with_stuck_bit(
    rig.lines(0, 12).filter(line => line != 2),
    (_, _) => {},
    () => {
      check_frames(
        "--height 2 --flawed",
        """
          frames: 8 of 10 saved
          frame-000001.png: rows 2-3; 2 incomplete; lost lines
          frame-000003.png: rows 6-7; 2 incomplete; lost lines
          frame-000004.png: rows 8-9; 0 incomplete; faulty outputs 0
          frame-000005.png: rows 10-11; 1 incomplete; lost lines; faulty outputs 0
          frame-000006.png: rows 12-13; 2 incomplete; faulty outputs 0
          frame-000007.png: rows 14-15; 2 incomplete; faulty outputs 0
          frame-000008.png: rows 16-17; 2 incomplete; faulty outputs 0
          frame-000009.png: rows 18-19; 2 incomplete; faulty outputs 0
          """,
      )
    },
  )
}

test "--rows saves the frames that have those rows, and still checks the whole scan"
    with scenarios {
  with_stuck_bit(
    rig.lines(0, 32).filter(line => line != 28),
    (_, _) => {},
    () => {
      check_frames(
        "--height 10 --overlap 4 --rows 9-12",
        """
          frames: 3 of 6 saved
          frame-000000.png: rows 0-9; 8 incomplete; faulty outputs 0
          frame-000001.png: rows 6-15; 2 incomplete; faulty outputs 0
          frame-000002.png: rows 12-21; 0 incomplete; faulty outputs 0
          """,
      )
    },
  )
}

test "every line of a frozen run counts, from its first to its last" with scenarios {
  with_stuck_bit(
    rig.lines(0, 90),
    (line, edit sent) => if 15 <= line <= 78 {
      for at in 7..18 by 3 { sent[at] = 65 }
    },
    () => check_frames(
      "--height 16",
      """
        frames: 7 of 7 saved
        frame-000000.png: rows 0-15; 8 incomplete; faulty outputs 0,1
        frame-000001.png: rows 16-31; 0 incomplete; faulty outputs 0,1
        frame-000002.png: rows 32-47; 0 incomplete; faulty outputs 0,1
        frame-000003.png: rows 48-63; 0 incomplete; faulty outputs 0,1
        frame-000004.png: rows 64-79; 0 incomplete; faulty outputs 0,1
        frame-000005.png: rows 80-95; 6 incomplete; faulty outputs 0
        frame-000006.png: rows 96-97; 2 incomplete; faulty outputs 0
        """,
    ),
  )
}

test "choosing may leave no frames, and the exit code is still the scan's" with scenarios {
  with_stuck_bit(
    rig.lines(0, 17),
    (_, _) => {},
    () => {
      check_frames("--height 4 --rows 0-7 --flawed", "frames: 0 of 7 saved")
    },
  )
}

test "neither the delays nor a damaged last record make a frame flawed" with scenarios {
  with_scan(rig.lines(0, 10), () => {
    write_file("tape.scan", concat([saved("tape.scan"), each("", "torn")]))
    check_frames("--height 3 --flawed", "frames: 0 of 5 saved")
  })
}

test "the tallest frame, and rows that go past the end" with scenarios {
  with_scan(rig.lines(0, 10), () => {
    check_frames(
      "--height 1000000 --overlap 999999 --rows 13-99999999999999999999",
      "frames: 1 of 1 saved\nframe-000000.png: rows 0-13; 8 incomplete",
    )
  })
}

expect RowsOption.read("8-8")?.span == Span.one(8)
expect RowsOption.read("0-99999999999999999999999")?.span == Span.inclusive(0, Size.largest())

expect RowsOption.read(each("", "5", "5-", "-5", "9-8", "1-2-3", "+1-2", "1--2", " 1-2", "a-b"))
  is none

test "a bad option for frames is named, and nothing is left" with scenarios {
  (options, name) = each(
    ("--height 8 --overlap 8", "--overlap"),
    ("--height 8 --overlap -1", "--overlap"),
    ("--flawed", "--height"),
    ("--height 0", "--height"),
    ("--height 1000001", "--height"),
    ("--height 8 --rows 3-2", "--rows"),
    ("--height 8 --rows 14-14", "--rows"),
  )

  with_scan(rig.lines(0, 10), () => {
    refused = run_command("{frame_tape} {options}")
    expect refused.exit_code == 2 and refused.stdout == ""
    expect refused.stderr.starts_with("zipscan: {name} ")
    expect stop_rig.names() == ["camera.json", "data", "tape.scan"]
  })
}

test "frames refuses what assemble does, whichever are chosen" with scenarios {
  inputs = each(
    "tape.scan -p camera.json --max-gap 46",
    "tape.scan -p other.json",
    "tape.scan -p tape.scan",
    "camera.json -p camera.json",
    "gone -p camera.json",
    "gone -p gone.json",
  )

  with_scan([0, 1, 2, 50], () => {
    write_file("other.json", rig.any_camera(1, 32, plant_camera().delays, 1).to_profile())
    refused = run_command("frames {inputs} -o frames --height 1 --rows 0-0")
    expect refused.exit_code == 2 and refused == run_command("assemble {inputs} -o tape.pam")
    expect stop_rig.names() == ["camera.json", "data", "other.json", "tape.scan"]
  })
}

test "a folder of frames needs a free name, in a folder that exists" with scenarios {
  with_scan(rig.lines(0, 4), () => {
    scenarios.main_host().run_function(() => {
      {
        io.make_folders("empty")
        file_details.make_symlink("nowhere", "link")
      } catch _ {
        panic("the names are free")
      }
    })

    before = (stop_rig.names(), saved("tape.scan"))
    for out in ["empty", "empty/", "link", "link/", "tape.scan", "."] {
      expect run_command("frames tape.scan -p camera.json -o {out} --height 4")
        == failure("{out}: it already exists")
    }

    expect run_command("frames tape.scan -p camera.json -o gone/frames --height 4")
      == failure("gone/frames: no such file or folder")
    expect (stop_rig.names(), saved("tape.scan")) == before and stop_rig.names("empty") == []
  })
}

test "whatever fails, the folder of frames is whole or absent" with scenarios {
  with_scan(rig.lines(0, 4), () => check_all_or_nothing("{frame_tape} --height 4"))
}

test "of two runs to one folder, only one succeeds" with scenarios {
  with_scan(rig.lines(0, 4), () => {
    scenarios.check_concurrent("{frame_tape} --height 4", "{frame_tape} --height 8", busy: [
      "unfinished",
    ])
  })
}

test "whenever it's asked to stop, frames leaves the whole folder or nothing" with scenarios {
  with_scan(
    rig.lines(0, 4),
    () => stop_rig.check_folder_stops("{frame_tape} --height 4", "frames", 3),
  )
}

fn busy_camera() -> Arrangement {
  outputs: List<camera.Route> = [
    camera.Route { color: :blue, zone: 0, direction: :backward },
    camera.Route { color: :red, zone: 0, direction: :forward },
    camera.Route { color: :green, zone: 0, direction: :backward },
  ]

  Arrangement { zone_width: 4, delays: Delays { red: 0, green: 1, blue: 2 }, outputs }
}

fn with_busy_link(lines: [Int], scene: fn()) {
  with_stuck_bit_on(busy_camera(), lines, (_, _) => {}, scene)
}

// What's printed for that camera if no line was lost. `entries` follow the one for its stuck bit.
fn busy_report(lines: Int, entries: Str) -> CommandResult {
  CommandResult {
    exit_code: 1,
    stdout: """
      picture: 4 x {lines + 2}, with 4 incomplete rows
      faulty: output 0 (blue, columns 0-3) has bit 6 stuck high on lines 0-{lines - 1}
      {entries}
      incomplete: row 0, without red, green
      incomplete: row 1, without red
      incomplete: row {lines}, without blue
      incomplete: row {lines + 1}, without green, blue

      """,
  }
}

test "a line that's sent twice is reported" with scenarios {
  with_busy_link([0, 1, 2, 3, 3, 4, 5, 6, 7], () => {
    expect run_command(assemble_tape) == busy_report(8, "repeated: 1 record")
  })
}

test "the first and last lines may be repeated, even if no gap is allowed" with scenarios {
  with_busy_link([0, 0, 1, 2, 2, 2, 3, 4, 5, 5], () => {
    expect run_command("{assemble_tape} --max-gap 0") == busy_report(6, "repeated: 4 records")
  })
}

test "a damaged record between two copies of a line isn't a repeat" with scenarios {
  with_busy_link([0, 1, 2, 3, 3, 3, 4, 5, 6, 7, 9, 10, 11], () => {
    var scan = saved("tape.scan")
    scan[12 + 4 * 26 + 20] ^= 1
    write_file("tape.scan", scan)
    expect run_command(assemble_tape) == CommandResult {
      exit_code: 1,
      stdout: """
        picture: 4 x 14, with 7 incomplete rows
        faulty: output 0 (blue, columns 0-3) has bit 6 stuck high on 11 of lines 0-11
        lost: line 8
        damaged: 1 record
        repeated: 1 record
        incomplete: row 0, without red, green
        incomplete: row 1, without red
        incomplete: row 8, without blue
        incomplete: row 9, without green
        incomplete: row 10, without red
        incomplete: row 12, without blue
        incomplete: row 13, without green, blue

        """,
    }
  })
}

test "repeats don't count toward a frozen run's 64 lines" with scenarios {
  (last_steady, entries) = each(
    (65, "repeated: 1 record"),
    (66, "faulty: output 1 (red, columns 0-3) is frozen at 65 on lines 3-66\nrepeated: 2 records"),
  )

  with_stuck_bit_on(
    busy_camera(),
    (rig.lines(0, 70) + [30, 66].filter(line => line <= last_steady)).sorted(),
    (line, edit sent) => if 3 <= line <= last_steady {
      for at in 7..18 by 3 { sent[at] = 65 }
    },
    () => {
      expect run_command(assemble_tape) == busy_report(70, entries)
    },
  )
}

test "a repeated line counts once in a fault's entry, and frames reports it too" with scenarios {
  entries = """
    faulty: output 0 (blue, columns 0-3) has bit 6 stuck high on 12 of lines 0-13
    faulty: output 2 (green, columns 0-3) has bit 2 stuck low and bits 5,7 stuck high on 2 of lines 6-12
    repeated: 2 records
    """

  with_stuck_bit_on(
    busy_camera(),
    (rig.lines(0, 14) + [2, 6]).sorted(),
    (line, edit sent) => if line is 6 | 12 { (sent[2], sent[3]) = (0xf1, 0xaa) },
    () => {
      assembled = run_command(assemble_tape)
      expect assembled.exit_code == 1 and assembled.stdout.contains("rows\n{entries}\nincomplete")
      check_frames(
        "--height 4",
        """
          frames: 4 of 4 saved
          frame-000000.png: rows 0-3; 2 incomplete; faulty outputs 0
          frame-000001.png: rows 4-7; 0 incomplete; faulty outputs 0,2
          frame-000002.png: rows 8-11; 0 incomplete; faulty outputs 0
          frame-000003.png: rows 12-15; 2 incomplete; faulty outputs 0,2
          """,
      )
    },
  )
}

test "a line that's sent again after a later one is refused" with scenarios {
  with_busy_link([0, 1, 2, 3, 4, 3, 4, 5, 6, 7], () => {
    expect run_command(assemble_tape)
      == failure("tape.scan: the line counter goes from 36 to 35, out of order")
  })
}

test "a scan with only repeats is clean, and has each line once" with scenarios {
  with_scan(rig.lines(0, 10), () => {
    once = (run_command(assemble_tape), saved("tape.pam"))
    var scan = rig.scan_header(6, 16), differing = rig.scan_header(6, 16)
    for line in 0..10 {
      samples = rig.read_line(plant_camera(), line, rig.noise_tape)
      sent = rig.with_test_samples(6, samples)
      scan.extend(rig.record(line, sent) + rig.record(line, sent))
      differing.extend(rig.record(line, sent) + rig.record(line, sent.reversed()))
    }

    write_file("tape.scan", differing)
    expect run_command(assemble_tape) == stall("tape.scan", 0)

    write_file("tape.scan", scan)
    stdout = once.0.stdout.replace("incomplete rows\n", "incomplete rows\nrepeated: 10 records\n")
    expect run_command(assemble_tape) == CommandResult { stdout } and saved("tape.pam") == once.1
    check_frames("--height 3 --flawed", "frames: 0 of 5 saved")
  })
}

test "a counter that stalls while the tape moves is refused, whichever frames are chosen"
    with scenarios {
  (lines, counter, stalled) = each((1000, 400, 300), (9, 7, 1), (23, 15, 3), (5, 0, 4))
  with_scan([], () => {
    write_file(
      "tape.scan",
      rig.stalled_scan(plant_camera(), lines, counter, stalled, rig.noise_tape),
    )
    expect run_command(assemble_tape) == stall("tape.scan", counter)
    expect run_command("{frame_tape} --height 4 --rows 0-3 --flawed") == stall("tape.scan", counter)
    expect stop_rig.names() == ["camera.json", "data", "tape.scan"]
  })
}

test "a repeat has to have the same test samples too, even after a damaged record" with scenarios {
  with_busy_link([0, 1, 2, 3, 3, 3, 3, 4, 5, 6, 7], () => {
    var scan = saved("tape.scan")
    scan[12 + 5 * 26 + 12] ^= 1
    write_file("tape.scan", scan)
    expect run_command(assemble_tape) == busy_report(8, "damaged: 1 record\nrepeated: 2 records")

    at = 12 + 6 * 26
    var sent = copy scan[at + 4..at + 22]
    sent[5] = 0x90
    write_file("tape.scan", concat([scan[..at], rig.record(35, sent), scan[at + 26..]]))
    expect run_command(assemble_tape) == stall("tape.scan", 35)
  })
}

type Reading = assembling | cutting | calibrating

// Its lines are so wide that a scan of 20 takes several reads.
fn wide_camera() -> Arrangement { rig.any_camera(1, 3000, plant_camera().delays, 1) }

fn wide_print() -> picture.Picture {
  rig.picture_of(3000, 8, (y, x, color) => rig.noise_tape(y, x / 100, color))
}

// Each tape has the target at its own place, and noise that makes every line its own.
fn scan_of_tape(tape: Int, first_counter: Int, lines: Int) -> List<u8> {
  print = wide_print()
  rig.scan(wide_camera(), rig.lines(first_counter, first_counter + lines), (y, x, color) => {
    rig.tape_with(print, y - first_counter - 2 - 4 * tape, x, color) / 2
      + rig.noise_tape(y + 1000 * tape, x, color) % 4
      + 1
  })
}

// Returns all that's made of "tape.scan", and removes it.
fn answer_by(reading: Reading) -> List<u8> {
  match reading {
    :assembling => {
      _ = picture_file.save(scan_file.open("tape.scan"), wide_camera(), "out", 9)
      drawn = io.read("out")
      io.remove("out")
      drawn
    }
    :cutting => {
      request = frame_folder.Request { height: 8, overlap: 0, choice: Choice {}, max_gap: 9 }
      _ = frame_folder.save(scan_file.open("tape.scan"), wide_camera(), "out", request)
      drawn = io.list_names("out").flat_map(name => io.read("out/{name}"))
      io.remove_tree("out")
      drawn
    }
    :calibrating => find_arrangement("tape.scan", wide_print().rows()).to_profile().into_bytes()
  }
}

// Writes to the scan at one of the command's reads. Returns none if it's then refused as changed.
fn answer_while_writing(reading: Reading, nth_read: Int, at: Size, bytes: [u8]) -> List<u8>? {
  _ = tasks.sleep(1s)  // Writes in one tick of the disk's clock leave the same time.
  (file, due) = (io.open_to_write("tape.scan"), Disk.read_at_yielding.calls.size + nth_read)
  (answer, _) = tasks.all(
    () => some(answer_by(reading)) catch scan_file.Invalid(:changed) { none },
    () => {
      while Disk.read_at_yielding.calls.size < due { _ = tasks.yield_now() }
      file.write_at(at, bytes)
    },
  )

  answer
}

test "whatever is written to a scan in use, and whenever, the answer is its own or a refusal"
    with Fs, Disk, FileInfo, FileControl = system.FakeDisk.new(),
      Signals = FakeSignals.new(),
      Process = FakeProcess.new() {
  set_time_limit(120s)
  (reading, first_counter) = (each(Reading.all), each(0, 1, 50))
  (own, other) = (scan_of_tape(0, 0, 20), scan_of_tape(1, first_counter, 24))
  io.save("tape.scan", own)
  undisturbed = answer_by(reading)
  reads = Disk.read_at_yielding.calls.size
  expect reads >= 3

  // The other tape's bytes go inside the scan, on past its end, or only after it.
  var rng = random.new(3 * first_counter + each(0..3))
  (inside, beyond) = (rng.below(own.size - 4), other.size - rng.below(other.size - own.size))
  later = inside + 1 + rng.below(own.size - inside)
  for (from, to) in [(inside, later), (inside, beyond), (own.size, beyond)] {
    for nth_read in 1..=reads {
      io.save("tape.scan", own)
      answer = answer_while_writing(reading, nth_read, from, other[from..to])
      expect answer == undisturbed or (answer is none and from < own.size)
      expect io.list_names(".") == ["tape.scan"]
    }
  }
}
