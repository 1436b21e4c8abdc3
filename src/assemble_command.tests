// Runs `assemble` on a simulated machine.
import file_details
import server/scenarios {
  CommandResult, check_all_or_nothing, read_file_bytes, run_command, start_command, write_file,
}
import ./camera { Arrangement, Color, Delays }
import ./command_rig {
  assemble_tape, failure, handwritten_camera, saved, scan_with_stuck_bit, with_files, with_scan,
}
import ./main { with_machine }
import ./rig { plant_camera }
import ./stop_rig

fn long_gap(before: Int, after: Int) -> CommandResult {
  failure(
    "tape.scan: the line counter jumps from {before} to {after}, so the camera may have restarted. If that many lines were lost, raise --max-gap"
  )
}

test "a clean scan is assembled" with scenarios {
  with_scan(rig.lines(0, 10), () => {
    expect run_command(assemble_tape) == CommandResult {
      stdout: """
        picture: 32 x 14, with 8 incomplete rows
        incomplete: rows 0-1, without red, green
        incomplete: rows 2-3, without red
        incomplete: rows 10-11, without blue
        incomplete: rows 12-13, without green, blue

        """,
    }

    header = "P7\nWIDTH 32\nHEIGHT 14\nDEPTH 4\nMAXVAL 255\nTUPLTYPE RGB_ALPHA\nENDHDR\n"
    pam = saved("tape.pam")
    expect pam.starts_with(header) and pam.size == header.size + 32 * 14 * 4

    // Row 4 is the first that's complete, and has the place that red saw on line 0.
    (row, column) = (4, 21)
    at = header.size + 4 * (row * 32 + column)
    expect pam[at..at + 4] == Color.all.map(color => rig.noise_tape(0, column, color)) + [255]
  })
}

test "lost lines are reported, and the picture is still saved" with scenarios {
  with_scan(rig.lines(0, 20).filter(line => line != 9), () => {
    write_file("tape.scan", saved("tape.scan") + [1, 2, 3])
    expect run_command(assemble_tape) == CommandResult {
      exit_code: 1,
      stdout: """
        picture: 32 x 24, with 11 incomplete rows
        lost: line 9
        damaged: 1 record
        incomplete: rows 0-1, without red, green
        incomplete: rows 2-3, without red
        incomplete: row 9, without blue
        incomplete: row 11, without green
        incomplete: row 13, without red
        incomplete: rows 20-21, without blue
        incomplete: rows 22-23, without green, blue

        """,
    }

    expect saved("tape.pam").starts_with("P7\nWIDTH 32\nHEIGHT 24\n")
  })
}

test "faulty outputs are reported, and their values are kept" with scenarios {
  with_machine(() => {
    delays = Delays { red: 0, green: 0, blue: 0 }
    wiring =
      rig.camera_of([(:blue, 0, :forward), (:red, 0, :backward), (:green, 0, :forward)], 2, delays)
    write_file("camera.json", wiring.to_profile())

    // The three outputs take turns: two test samples each, and then two pixels.
    sent: [u8] = [0x55, 0x51, 0x55, 0xaa, 0xaa, 0xaa, 1, 2, 77, 3, 8, 77]
    records = rig.lines(0, 64).flat_map(line => rig.record(line, sent))
    write_file("tape.scan", rig.scan_header(3, 2) + records)
    expect run_command(assemble_tape) == CommandResult {
      exit_code: 1,
      stdout: """
        picture: 2 x 64, with 0 incomplete rows
        faulty: output 1 (red, columns 0-1) has bit 2 stuck low on lines 0-63
        faulty: output 2 (green, columns 0-1) is frozen at 77 on lines 0-63

        """,
    }

    expect saved("tape.pam").ends_with([8, 77, 1, 255, 2, 77, 3, 255])
  })
}

test "a changed byte never lets a scan pass as clean" (position: u16, change: u8) with scenarios {
  with_scan(rig.lines(0, 4), () => {
    var scan = saved("tape.scan")
    scan[Int(position) % scan.size] ^= max(change, 1)
    write_file("tape.scan", scan)
    expect run_command(assemble_tape).exit_code
      == if Int(position) % scan.size < rig.header_size { 2 } else { 1 }
  })
}

test "inputs that can't be assembled" with scenarios {
  with_scan([0], () => {
    write_file("other.json", rig.any_camera(1, 32, plant_camera().delays, 1).to_profile())
    expect run_command("assemble tape.scan -p other.json -o tape.pam") == failure(
      "tape.scan: it has 6 outputs of 16 pixels, but the profile is for 3 outputs of 32 pixels"
    )
    expect run_command("assemble gone -p camera.json -o tape.pam")
      == failure("gone: no such file or folder")
    expect run_command("assemble camera.json -p camera.json -o tape.pam")
      == failure("camera.json: it isn't a scan, since it doesn't begin with a ZIPSCAN1 header")
    expect run_command("assemble tape.scan -p tape.scan -o tape.pam").stderr
      .starts_with("zipscan: tape.scan: it isn't a valid profile: ")
    expect read_file_bytes("tape.pam") is none
  })
}

test "a scan that's refused partway leaves the old picture" with scenarios {
  with_scan([0, 1, 2, 50], () => {
    write_file("tape.pam", "old")
    expect run_command("{assemble_tape} --max-gap 46") == long_gap(2, 50)
    expect saved("tape.pam") == "old".bytes
    expect run_command("{assemble_tape} --max-gap 47").exit_code == 1
  })
}

test "a gap of three lines needs a --max-gap of 3, and is then reported with the other flaws"
    with scenarios {
  var scan = scan_with_stuck_bit(handwritten_camera(), rig.lines(0, 4) + rig.lines(7, 12))
  scan.truncate(scan.size - 5)  // The last record is cut short.
  with_files(handwritten_camera(), scan, () => {
    expect run_command("{assemble_tape} --max-gap 2") == long_gap(35, 39)
    expect stop_rig.names() == ["camera.json", "data", "tape.scan"]
    expect run_command("{assemble_tape} --max-gap 3") == CommandResult {
      exit_code: 1,
      stdout: """
        picture: 4 x 13, with 9 incomplete rows
        faulty: output 0 (green, columns 0-3) has bit 6 stuck high on 8 of lines 0-10
        lost: lines 4-6
        damaged: 1 record
        incomplete: row 0, without green, blue
        incomplete: row 1, without green
        incomplete: row 4, without red
        incomplete: row 5, without red, blue
        incomplete: row 6, without red, green, blue
        incomplete: row 7, without green, blue
        incomplete: row 8, without green
        incomplete: row 11, without red
        incomplete: row 12, without red, blue

        """,
    }
  })
}

test "a counter that goes back to before the first line is taken for a gap" with scenarios {
  scan = scan_with_stuck_bit(handwritten_camera(), [1, 2, 3, 4, 5, 6, 0])
  with_files(handwritten_camera(), scan, () => {
    expect run_command(assemble_tape) == long_gap(38, 32)
    expect stop_rig.names() == ["camera.json", "data", "tape.scan"]
  })
}

test "a profile that reads a zone twice is refused" with scenarios {
  with_files(handwritten_camera(), scan_with_stuck_bit(handwritten_camera(), [0]), () => {
    profile = handwritten_camera().to_profile()
    write_file("camera.json", profile.replace(`"color": "red"`, `"color": "green"`))
    write_file("tape.pam", "old")
    refused = run_command(assemble_tape)
    expect refused.exit_code == 2 and refused.stdout == ""
    expect refused.stderr.contains("exactly once") and saved("tape.pam") == "old".bytes
  })
}

test "assembly doesn't overwrite its inputs" with scenarios {
  input = each("tape.scan", "camera.json")
  with_scan([0], () => {
    before = saved(input)
    expect run_command("assemble tape.scan -p camera.json -o ./{input}")
      == failure("./{input}: --out is one of the inputs")
    expect saved(input) == before
  })
}

test "a run whose report is lost doesn't pass as clean" with scenarios {
  with_scan([0], () => {
    process = start_command(assemble_tape)
    process.close_output()
    expect process.wait_for_exit(1m) == 2
    expect saved("tape.pam").starts_with("P7")
  })
}

test "whatever fails, the picture is the old one or the whole new one" with scenarios {
  with_scan(rig.lines(0, 6), () => {
    write_file("tape.pam", "old")
    check_all_or_nothing(assemble_tape)
  })
}

test "whenever it's asked to stop, assembly leaves the picture that's in place, and no other file"
    with scenarios {
  with_scan(rig.lines(0, 6), () => {
    scenarios.main_host()
      .run_function(() => file_details.make_symlink("tape.pam", "link.pam") catch _ {
        panic("the name is free")
      })

    out = each("tape.pam", "link.pam")
    stop_rig.check_stops("assemble tape.scan -p camera.json -o {out}", "tape.pam")
  })
}
