// Tests `target` and the options, and lets the other commands' tests reach what's private in main.
import server/scenarios { CommandResult, run_command }
import ./command_rig { saved }

// Runs a test on a machine that has the command, and no files for it.
pub fn with_machine(scene: fn()) { scenarios.run(main, autostart: false, scene: scene) }

pub fn profile_from(scan: Path, print: picture.Picture) -> Text {
  find_arrangement(scan, print.rows()).to_profile()
}

test "a target is as wide as the camera" with scenarios {
  with_machine(() => {
    expect run_command("target --outputs 9 --zone-width 35 -o target.ppm") == CommandResult {}
    drawn = picture.from_ppm(saved("target.ppm"))
    expect (drawn.width, drawn.height) == (105, 64)
    refused = run_command("target --outputs {each(0, 4)} --zone-width 35 -o target.ppm")
    expect refused.exit_code == 2 and refused.stderr.contains("multiple of 3")
  })
}

expect RowsOption.read("8-8")?.span == Span.one(8)
expect RowsOption.read("0-99999999999999999999999")?.span == Span.inclusive(0, Size.largest())

expect RowsOption.read(each("", "5", "5-", "-5", "9-8", "1-2-3", "+1-2", "1--2", " 1-2", "a-b"))
  is none
