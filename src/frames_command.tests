// Runs `frames` on a simulated machine.
import file_details
import io
import server/scenarios { CommandResult, check_all_or_nothing, run_command, write_file }
import ./camera { Arrangement, Delays }
import ./command_rig {
  assemble_tape, check_frames, failure, frame_tape, handwritten_camera, saved, scan_with_stuck_bit,
  with_files, with_scan,
}
import ./rig { plant_camera }
import ./stop_rig

fn narrow_camera() -> Arrangement {
  delays = Delays { red: 0, green: 4, blue: 8 }
  rig.camera_of([(:red, 0, :forward), (:blue, 0, :backward), (:green, 0, :forward)], 4, delays)
}

// Runs a test on that camera's scan with a stuck bit. `spoil` may change what's sent on each line.
fn with_stuck_bit(lines: [Int], spoil: fn(Int, edit [rig.Sent]), scene: fn()) {
  with_files(
    narrow_camera(),
    rig.spoiled(scan_with_stuck_bit(narrow_camera(), lines), spoil),
    scene,
  )
}

// Cutting frames, and finding their flaws.

test "a picture is cut into frames, once" with scenarios {
  with_stuck_bit(
    rig.lines(0, 17),
    (_, _) => {},
    () => {
      check_frames(
        "--height 8",
        """
          frames: 4 of 4 saved
          frame-000000.png: rows 0-7; 8 incomplete
          frame-000001.png: rows 8-15; 0 incomplete; faulty outputs 0
          frame-000002.png: rows 16-23; 7 incomplete; faulty outputs 0
          frame-000003.png: rows 24-24; 1 incomplete; faulty outputs 0
          """,
      )
      expect run_command("{frame_tape} --height 8") == failure("frames: it already exists")
    },
  )
}

test "the tallest frame, and rows that go past the end" with scenarios {
  with_scan(rig.lines(0, 10), () => {
    check_frames(
      "--height 1000000 --overlap 999999 --rows 13-99999999999999999999",
      "frames: 1 of 1 saved\nframe-000000.png: rows 0-13; 8 incomplete",
    )
  })
}

test "good lines between bad ones don't make a frame flawed" with scenarios {
  with_stuck_bit(
    rig.lines(0, 32),
    (line, edit outputs) => if line is 2 | 30 { outputs[2].first_test = 0xf1 },
    () => {
      check_frames(
        "--height 10 --overlap 4",
        """
          frames: 6 of 6 saved
          frame-000000.png: rows 0-9; 8 incomplete; faulty outputs 0,2
          frame-000001.png: rows 6-15; 2 incomplete; faulty outputs 0,2
          frame-000002.png: rows 12-21; 0 incomplete; faulty outputs 0
          frame-000003.png: rows 18-27; 0 incomplete; faulty outputs 0
          frame-000004.png: rows 24-33; 2 incomplete; faulty outputs 0
          frame-000005.png: rows 30-39; 8 incomplete; faulty outputs 0,2
          """,
      )
    },
  )
}

test "a lost line is a flaw, even in rows that the delays leave incomplete" with scenarios {
  with_stuck_bit(
    rig.lines(0, 12).filter(line => line != 2),
    (_, _) => {},
    () => {
      check_frames(
        "--height 2 --flawed",
        """
          frames: 8 of 10 saved
          frame-000001.png: rows 2-3; 2 incomplete; lost lines
          frame-000003.png: rows 6-7; 2 incomplete; lost lines
          frame-000004.png: rows 8-9; 0 incomplete; faulty outputs 0
          frame-000005.png: rows 10-11; 1 incomplete; lost lines; faulty outputs 0
          frame-000006.png: rows 12-13; 2 incomplete; faulty outputs 0
          frame-000007.png: rows 14-15; 2 incomplete; faulty outputs 0
          frame-000008.png: rows 16-17; 2 incomplete; faulty outputs 0
          frame-000009.png: rows 18-19; 2 incomplete; faulty outputs 0
          """,
      )
    },
  )
}

test "every line of a frozen run counts, from its first to its last" with scenarios {
  with_stuck_bit(
    rig.lines(0, 90),
    (line, edit outputs) => if 15 <= line <= 78 { outputs[1].pixels = [65, 65, 65, 65] },
    () => check_frames(
      "--height 16",
      """
        frames: 7 of 7 saved
        frame-000000.png: rows 0-15; 8 incomplete; faulty outputs 0,1
        frame-000001.png: rows 16-31; 0 incomplete; faulty outputs 0,1
        frame-000002.png: rows 32-47; 0 incomplete; faulty outputs 0,1
        frame-000003.png: rows 48-63; 0 incomplete; faulty outputs 0,1
        frame-000004.png: rows 64-79; 0 incomplete; faulty outputs 0,1
        frame-000005.png: rows 80-95; 6 incomplete; faulty outputs 0
        frame-000006.png: rows 96-97; 2 incomplete; faulty outputs 0
        """,
    ),
  )
}

test "neither the delays nor a damaged last record make a frame flawed" with scenarios {
  with_scan(rig.lines(0, 10), () => {
    write_file("tape.scan", concat([saved("tape.scan"), each("", "torn")]))
    check_frames("--height 3 --flawed", "frames: 0 of 5 saved")
  })
}

test "a byte that's missing from the middle ends the picture early, which is no frame's flaw"
    with scenarios {
  var scan = scan_with_stuck_bit(handwritten_camera(), rig.lines(0, 12))
  seventh_record = scan_with_stuck_bit(handwritten_camera(), rig.lines(0, 6)).size
  _ = scan.remove(seventh_record)
  with_files(handwritten_camera(), scan, () => {
    expect run_command(assemble_tape) == CommandResult {
      exit_code: 1,
      stdout: """
        picture: 4 x 8, with 4 incomplete rows
        faulty: output 0 (green, columns 0-3) has bit 6 stuck high on lines 0-5
        damaged: 6 records
        incomplete: row 0, without green, blue
        incomplete: row 1, without green
        incomplete: row 6, without red
        incomplete: row 7, without red, blue

        """,
    }

    check_frames(
      "--height 4 --flawed",
      """
        frames: 2 of 2 saved
        frame-000000.png: rows 0-3; 2 incomplete; faulty outputs 0
        frame-000001.png: rows 4-7; 2 incomplete; faulty outputs 0
        """,
    )
  })
}

// Choosing frames.

test "--rows saves the frames that have those rows, and still checks the whole scan"
    with scenarios {
  with_stuck_bit(
    rig.lines(0, 32).filter(line => line != 28),
    (_, _) => {},
    () => {
      check_frames(
        "--height 10 --overlap 4 --rows 9-12",
        """
          frames: 3 of 6 saved
          frame-000000.png: rows 0-9; 8 incomplete; faulty outputs 0
          frame-000001.png: rows 6-15; 2 incomplete; faulty outputs 0
          frame-000002.png: rows 12-21; 0 incomplete; faulty outputs 0
          """,
      )
    },
  )
}

test "choosing may leave no frames, and the exit code is still the scan's" with scenarios {
  with_stuck_bit(
    rig.lines(0, 17),
    (_, _) => {},
    () => {
      check_frames("--height 4 --rows 0-7 --flawed", "frames: 0 of 7 saved")
    },
  )
}

// Refusals, and saving the folder.

test "a bad option for frames is named, and nothing is left" with scenarios {
  (options, name) = each(
    ("--height 8 --overlap 8", "--overlap"),
    ("--height 8 --overlap -1", "--overlap"),
    ("--flawed", "--height"),
    ("--height 0", "--height"),
    ("--height 1000001", "--height"),
    ("--height 8 --rows 3-2", "--rows"),
    ("--height 8 --rows 14-14", "--rows"),
  )

  with_scan(rig.lines(0, 10), () => {
    refused = run_command("{frame_tape} {options}")
    expect refused.exit_code == 2 and refused.stdout == ""
    expect refused.stderr.starts_with("zipscan: {name} ")
    expect stop_rig.names() == ["camera.json", "data", "tape.scan"]
  })
}

test "frames refuses what assemble does, whichever are chosen" with scenarios {
  inputs = each(
    "tape.scan -p camera.json --max-gap 46",
    "tape.scan -p other.json",
    "tape.scan -p tape.scan",
    "camera.json -p camera.json",
    "gone -p camera.json",
    "gone -p gone.json",
  )

  with_scan([0, 1, 2, 50], () => {
    write_file("other.json", rig.any_camera(1, 32, plant_camera().delays, 1).to_profile())
    refused = run_command("frames {inputs} -o frames --height 1 --rows 0-0")
    expect refused.exit_code == 2 and refused == run_command("assemble {inputs} -o tape.pam")
    expect stop_rig.names() == ["camera.json", "data", "other.json", "tape.scan"]
  })
}

test "a folder of frames needs a free name, in a folder that exists" with scenarios {
  with_scan(rig.lines(0, 4), () => {
    scenarios.main_host().run_function(() => {
      {
        io.make_folders("empty")
        file_details.make_symlink("nowhere", "link")
      } catch _ {
        panic("the names are free")
      }
    })

    before = (stop_rig.names(), saved("tape.scan"))
    for out in ["empty", "empty/", "link", "link/", "tape.scan", "."] {
      expect run_command("frames tape.scan -p camera.json -o {out} --height 4")
        == failure("{out}: it already exists")
    }

    expect run_command("frames tape.scan -p camera.json -o gone/frames --height 4")
      == failure("gone/frames: no such file or folder")
    expect (stop_rig.names(), saved("tape.scan")) == before and stop_rig.names("empty") == []
  })
}

test "whatever fails, the folder of frames is whole or absent" with scenarios {
  with_scan(rig.lines(0, 4), () => check_all_or_nothing("{frame_tape} --height 4"))
}

test "of two runs to one folder, only one succeeds" with scenarios {
  with_scan(rig.lines(0, 4), () => {
    scenarios.check_concurrent("{frame_tape} --height 4", "{frame_tape} --height 8", busy: [
      "unfinished",
    ])
  })
}

test "whenever it's asked to stop, frames leaves the whole folder or nothing" with scenarios {
  with_scan(
    rig.lines(0, 4),
    () => stop_rig.check_folder_stops("{frame_tape} --height 4", "frames", 3),
  )
}
