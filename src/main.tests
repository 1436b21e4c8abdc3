// These tests run the real main on a simulated machine.
import server/scenarios {
  CommandResult, check_all_or_nothing, read_file_bytes, run_command, start_command, write_file,
}
import ./camera { Delays }
import ./rig

fn plant_camera() -> Arrangement {
  rig.any_camera(2, 16, Delays { red: 0, green: 2, blue: 4 }, 3)
}

// Runs a test on a machine that has the camera's profile, and a scan with these lines.
fn with_scan(lines: [Int], scene: fn()) {
  scenarios.run(main, autostart: false, () => {
    write_file("camera.json", plant_camera().to_profile())
    write_file("tape.scan", rig.scan(plant_camera(), lines, rig.noise_tape))
    scene()
  })
}

fn saved(path: Str) -> List<u8> { read_file_bytes(path) else panic("{path} should be there") }

fn failure(message: Str) -> CommandResult {
  CommandResult { exit_code: 2, stderr: "zipscan: {message}\n" }
}

const assemble_tape = "assemble tape.scan -p camera.json -o tape.pam"

test "a clean scan is assembled" with scenarios {
  with_scan(rig.lines(0, 10), () => {
    expect run_command(assemble_tape) == CommandResult {
      stdout: """
        picture: 32 x 14, with 8 incomplete rows
        incomplete: rows 0-1, without red, green
        incomplete: rows 2-3, without red
        incomplete: rows 10-11, without blue
        incomplete: rows 12-13, without green, blue

        """,
    }

    header = "P7\nWIDTH 32\nHEIGHT 14\nDEPTH 4\nMAXVAL 255\nTUPLTYPE RGB_ALPHA\nENDHDR\n"
    pam = saved("tape.pam")
    expect pam.starts_with(header) and pam.size == header.size + 32 * 14 * 4

    // Row 4 is the first that's complete, and has the place that red saw on line 0.
    at = header.size + 4 * (4 * 32 + 21)
    expect pam[at..at + 4] == camera.Color.all.map(color => rig.noise_tape(0, 21, color)) + [255]
  })
}

test "lost lines are reported, and the picture is still saved" with scenarios {
  with_scan(rig.lines(0, 20).filter(line => line != 9), () => {
    write_file("tape.scan", saved("tape.scan") + [1, 2, 3])
    expect run_command(assemble_tape) == CommandResult {
      exit_code: 1,
      stdout: """
        picture: 32 x 24, with 11 incomplete rows
        lost: line 9
        damaged: 1 record
        incomplete: rows 0-1, without red, green
        incomplete: rows 2-3, without red
        incomplete: row 9, without blue
        incomplete: row 11, without green
        incomplete: row 13, without red
        incomplete: rows 20-21, without blue
        incomplete: rows 22-23, without green, blue

        """,
    }

    expect saved("tape.pam").starts_with("P7\nWIDTH 32\nHEIGHT 24\n")
  })
}

test "faulty outputs are reported, and their values are kept" with scenarios {
  with_scan([], () => {
    outputs: List<camera.Route> = [
      camera.Route { color: :blue, zone: 0, direction: :forward },
      camera.Route { color: :red, zone: 0, direction: :backward },
      camera.Route { color: :green, zone: 0, direction: :forward },
    ]

    delays = Delays { red: 0, green: 0, blue: 0 }
    write_file("camera.json", Arrangement { zone_width: 2, delays, outputs }.to_profile())
    sent: [u8] = [0x55, 0x51, 0x55, 0xaa, 0xaa, 0xaa, 1, 2, 77, 3, 8, 77]
    records = rig.lines(0, 64).flat_map(line => rig.record(line, sent))
    write_file("tape.scan", rig.scan_header(3, 2) + records)
    expect run_command(assemble_tape) == CommandResult {
      exit_code: 1,
      stdout: """
        picture: 2 x 64, with 0 incomplete rows
        faulty: output 1 (red, columns 0-1) has bit 2 stuck low on lines 0-63
        faulty: output 2 (green, columns 0-1) is frozen at 77 on lines 0-63

        """,
    }

    expect saved("tape.pam").ends_with([8, 77, 1, 255, 2, 77, 3, 255])
  })
}

test "a scan that's refused partway leaves the old picture" with scenarios {
  with_scan([0, 1, 2, 50], () => {
    write_file("tape.pam", "old")
    expect run_command("{assemble_tape} --max-gap 46") == failure(
      "tape.scan: the line counter jumps from 2 to 50, so the camera may have restarted. If that many lines were lost, raise --max-gap"
    )

    expect saved("tape.pam") == "old".bytes
    expect run_command("{assemble_tape} --max-gap 47").exit_code == 1
  })
}

test "a run whose report is lost doesn't pass as clean" with scenarios {
  with_scan([0], () => {
    process = start_command(assemble_tape)
    process.close_output()
    expect process.wait_for_exit(1m) == 2
    expect saved("tape.pam").starts_with("P7")
  })
}

test "inputs that can't be assembled" with scenarios {
  with_scan([0], () => {
    write_file("other.json", rig.any_camera(1, 32, plant_camera().delays, 1).to_profile())
    expect run_command("assemble tape.scan -p other.json -o tape.pam") == failure(
      "tape.scan: it has 6 outputs of 16 pixels, but the profile is for 3 outputs of 32 pixels"
    )
    expect run_command("assemble gone -p camera.json -o tape.pam")
      == failure("gone: no such file or folder")
    expect run_command("assemble camera.json -p camera.json -o tape.pam")
      == failure("camera.json: it isn't a scan, since it doesn't begin with a ZIPSCAN1 header")
    expect run_command("assemble tape.scan -p tape.scan -o tape.pam").stderr
      .starts_with("zipscan: tape.scan: it isn't a valid profile: ")
    expect read_file_bytes("tape.pam") is none
  })
}

test "assembly doesn't overwrite its inputs" with scenarios {
  input = each("tape.scan", "camera.json")
  with_scan([0], () => {
    before = saved(input)
    expect run_command("assemble tape.scan -p camera.json -o ./{input}")
      == failure("./{input}: --out is one of the inputs")
    expect saved(input) == before
  })
}

test "a changed byte never lets a scan pass as clean" (position: u16, change: u8) with scenarios {
  with_scan(rig.lines(0, 4), () => {
    var scan = saved("tape.scan")
    scan[Int(position) % scan.size] ^= max(change, 1)
    write_file("tape.scan", scan)
    expect run_command(assemble_tape).exit_code
      == if Int(position) % scan.size < 12 { 2 } else { 1 }
  })
}

test "whatever fails, the picture is the old one or the whole new one" with scenarios {
  with_scan(rig.lines(0, 6), () => {
    write_file("tape.pam", "old")
    check_all_or_nothing(assemble_tape)
  })
}

test "a target is as wide as the camera" with scenarios {
  with_scan([], () => {
    expect run_command("target --outputs 9 --zone-width 35 -o target.ppm") == CommandResult {}
    drawn = picture.from_ppm(saved("target.ppm"))
    expect (drawn.width, drawn.height) == (105, 64)
    refused = run_command("target --outputs {each(0, 4)} --zone-width 35 -o target.ppm")
    expect refused.exit_code == 2 and refused.stderr.contains("multiple of 3")
  })
}

// Runs a test on a machine that has this target, a scan of it, and an old profile.
fn with_target(wiring: Arrangement, print: picture.Picture, lines: [Int], scene: fn()) {
  scenarios.run(main, autostart: false, () => {
    write_file("target.ppm", print.to_ppm())
    write_file(
      "target.scan",
      rig.scan(wiring, lines, (y, x, color) => rig.tape_with(print, y, x, color)),
    )
    write_file("camera.json", "old")
    scene()
  })
}

const calibrate_camera = "calibrate target.scan -t target.ppm -o camera.json"

test "calibration saves a profile, and prints it" with scenarios {
  outputs: List<camera.Route> = [
    camera.Route { color: :green, zone: 0, direction: :backward },
    camera.Route { color: :blue, zone: 0, direction: :forward },
    camera.Route { color: :red, zone: 0, direction: :backward },
  ]

  wiring = Arrangement { zone_width: 16, delays: Delays { red: 4, green: 2, blue: 0 }, outputs }
  with_target(wiring, target.standard(wiring.layout()), rig.lines(-2, 70), () => {
    expect run_command(calibrate_camera) == CommandResult {
      stdout: """
        delays in lines: red 4, green 2, blue 0
        output 0 (green, columns 0-15) runs backward
        output 1 (blue, columns 0-15) runs forward
        output 2 (red, columns 0-15) runs backward

        """,
    }

    expect Arrangement.from_profile(saved("camera.json")) == wiring
  })
}

fn refusal(message: Str) -> CommandResult {
  CommandResult { exit_code: 3, stderr: "zipscan: calibration refused: {message}\n" }
}

test "an ambiguous target is refused, and the old profile is kept" with scenarios {
  print = rig.picture_of(32, 8, (y, x, color) => rig.noise_tape(y, x % 16, color))
  with_target(plant_camera(), print, rig.lines(-2, 15), () => {
    expect run_command(calibrate_camera) == refusal(
      "the target is ambiguous: output 0 fits green zone 0 forward from line 4 (100.0%) and green zone 1 forward from line 4 (100.0%) equally well"
    )
    expect saved("camera.json") == "old".bytes
  })
}

test "inputs that can't be calibrated from" with scenarios {
  with_target(plant_camera(), rig.picture_of(32, 8, rig.noise_tape), [0, 1, 5], () => {
    expect run_command(calibrate_camera) == refusal("line 2 of the scan is lost")
    expect run_command("calibrate target.ppm -t target.ppm -o camera.json")
      == failure("target.ppm: it isn't a scan, since it doesn't begin with a ZIPSCAN1 header")
    expect run_command("calibrate target.scan -t target.scan -o camera.json")
      == failure("target.scan: it isn't a binary PPM picture (P6)")
    for input in ["target.scan", "target.ppm"] {
      expect run_command("calibrate target.scan -t target.ppm -o {input}")
        == failure("{input}: --out is one of the inputs")
    }

    write_file("target.ppm", rig.picture_of(31, 8, rig.noise_tape).to_ppm())
    expect run_command(calibrate_camera)
      == failure("target.scan: it's 32 pixels wide, but the target is 31")
    expect saved("camera.json") == "old".bytes
  })
}

test "whatever fails, the profile is the old one or the whole new one" with scenarios {
  wiring = rig.any_camera(1, 8, Delays { red: 0, green: 1, blue: 2 }, 1)
  with_target(wiring, rig.picture_of(8, 4, rig.noise_tape), rig.lines(-1, 7), () => {
    check_all_or_nothing(calibrate_camera)
  })
}
