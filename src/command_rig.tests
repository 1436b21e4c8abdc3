// What the commands' tests share. They run the real main on a simulated machine.
import server/scenarios { CommandResult, read_file_bytes, run_command, write_file }
import ./camera { Arrangement, Delays }
import ./main { with_machine }
import ./png_rig
import ./rig { plant_camera }
import ./stop_rig

pub const assemble_tape = "assemble tape.scan -p camera.json -o tape.pam"
pub const frame_tape = "frames tape.scan -p camera.json -o frames"

// Runs a test on a machine that has a camera's profile and a scan.
pub fn with_files(wiring: Arrangement, scan: [u8], scene: fn()) {
  with_machine(() => {
    write_file("camera.json", wiring.to_profile())
    write_file("tape.scan", scan)
    scene()
  })
}

// The same, for a sound scan of these lines by `plant_camera`.
pub fn with_scan(lines: [Int], scene: fn()) {
  with_files(plant_camera(), rig.scan(plant_camera(), lines, rig.noise_tape), scene)
}

// A scan of these lines, counted from 32, in whose test samples output 0 has bit 6 stuck high.
pub fn scan_with_stuck_bit(wiring: Arrangement, lines: [Int]) -> List<u8> {
  sound = rig.scan(wiring, lines, first_counter: 32, tape: rig.noise_tape)
  rig.spoiled(sound, (_, edit outputs) => { outputs[0].second_test |= 0x40 })
}

// A profile that was written by hand needn't have a delay of 0.
pub fn handwritten_camera() -> Arrangement {
  delays = Delays { red: 7, green: 5, blue: 6 }
  rig.camera_of([(:green, 0, :backward), (:blue, 0, :forward), (:red, 0, :backward)], 4, delays)
}

pub fn saved(path: Str) -> List<u8> { read_file_bytes(path) else panic("{path} should be there") }

pub fn failure(message: Str) -> CommandResult {
  CommandResult { exit_code: 2, stderr: "zipscan: {message}\n" }
}

pub fn stall(scan: Str, counter: Int) -> CommandResult {
  failure("{scan}: the line counter stays at {counter}, but the samples differ")
}

// Expects these lines after assembly's report, and just those frames, with the picture's own rows.
// Every simulated machine has a folder called data.
pub fn check_frames(options: Str, listing: Str) {
  assembled = run_command(assemble_tape)
  printed = "{assembled.stdout}{listing}\n"
  expect run_command("{frame_tape} {options}") == CommandResult { ..assembled, stdout: printed }
  expect saved("frames/report.txt") == printed.bytes
  pam = saved("tape.pam")
  (header, some(pixels)) = pam.cut_bytes("ENDHDR\n") else panic("it's a PAM")
  var names = List<Text>()
  for line in listing.lines()[1..] {
    (name, some(rest)) = line.cut_text(": rows ") else panic("it's a frame's line")
    [first, last] =
      rest.cut(';').0.split('-').filter_map(row => row.to_int()) else panic("it has rows")
    frame = png_rig.decode(saved("frames/{name}"))
    size = 4 * frame.width
    expect header.contains("WIDTH {frame.width}\n")
    expect frame.rows.flat_map(row => row) == pixels[first * size..(last + 1) * size]
    names.push(name)
  }

  expect stop_rig.names("frames") == names + ["report.txt"]
  expect stop_rig.names() == ["camera.json", "data", "frames", "tape.pam", "tape.scan"]
}
