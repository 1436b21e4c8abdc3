// What the commands' tests share. They run the real main on a simulated machine.
import server/scenarios { CommandResult, read_file_bytes, write_file }
import ./main { with_machine }
import ./rig { plant_camera }

pub const assemble_tape = "assemble tape.scan -p camera.json -o tape.pam"
pub const frame_tape = "frames tape.scan -p camera.json -o frames"

// Runs a test on a machine that has the camera's profile, and a scan with these lines.
pub fn with_scan(lines: [Int], scene: fn()) {
  with_machine(() => {
    write_file("camera.json", plant_camera().to_profile())
    write_file("tape.scan", rig.scan(plant_camera(), lines, rig.noise_tape))
    scene()
  })
}

pub fn saved(path: Str) -> List<u8> { read_file_bytes(path) else panic("{path} should be there") }

pub fn failure(message: Str) -> CommandResult {
  CommandResult { exit_code: 2, stderr: "zipscan: {message}\n" }
}

pub fn stall(scan: Str, counter: Int) -> CommandResult {
  failure("{scan}: the line counter stays at {counter}, but the samples differ")
}
