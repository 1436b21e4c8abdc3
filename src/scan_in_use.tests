// Writes to a scan while each command is reading it.
import io
import random
import sockets { FakeSignals, Signals }
import system
import tasks
import unix { FakeProcess, Process }
import ./camera { Arrangement }
import ./choosing { Choice }
import ./frame_folder
import ./main { profile_from }
import ./picture { Picture }
import ./picture_file
import ./rig { plant_camera }
import ./scan_file

type Work = assembling | cutting | calibrating

// Its lines are so wide that a scan of 20 takes several reads.
fn wide_camera() -> Arrangement { rig.any_camera(1, 3000, plant_camera().delays, 1) }

fn wide_print() -> Picture {
  rig.picture_of(3000, 8, (y, x, color) => rig.noise_tape(y, x / 100, color))
}

// Each tape has the target at its own place, and noise that makes every line its own.
fn scan_of_tape(tape: Int, first_counter: Int, lines: Int) -> List<u8> {
  print = wide_print()
  rig.scan(wide_camera(), rig.lines(first_counter, first_counter + lines), (y, x, color) => {
    rig.tape_with(print, y - first_counter - 2 - 4 * tape, x, color) / 2
      + rig.noise_tape(y + 1000 * tape, x, color) % 4
      + 1
  })
}

// Returns all that's made of "tape.scan", and removes it.
fn answer_by(work: Work) -> List<u8> {
  match work {
    :assembling => {
      _ = picture_file.save(scan_file.open("tape.scan"), wide_camera(), "out", 9)
      drawn = io.read("out")
      io.remove("out")
      drawn
    }
    :cutting => {
      request = frame_folder.Request { height: 8, overlap: 0, choice: Choice {}, max_gap: 9 }
      _ = frame_folder.save(scan_file.open("tape.scan"), wide_camera(), "out", request)
      drawn = io.list_names("out").flat_map(name => io.read("out/{name}"))
      io.remove_tree("out")
      drawn
    }
    :calibrating => profile_from("tape.scan", wide_print()).into_bytes()
  }
}

// Writes to the scan at one of the command's reads. Returns none if it's then refused as changed.
fn answer_while_writing(work: Work, nth_read: Int, at: Size, bytes: [u8]) -> List<u8>? {
  _ = tasks.sleep(1s)  // Writes in one tick of the disk's clock leave the same time.
  (file, due) = (io.open_to_write("tape.scan"), Disk.read_at_yielding.calls.size + nth_read)
  (answer, _) = tasks.all(
    () => some(answer_by(work)) catch scan_file.Invalid(:changed) { none },
    () => {
      while Disk.read_at_yielding.calls.size < due { _ = tasks.yield_now() }
      file.write_at(at, bytes)
    },
  )

  answer
}

test "whatever is written to a scan in use, and whenever, the answer is its own or a refusal"
    with Fs, Disk, FileInfo, FileControl = system.FakeDisk.new(),
      Signals = FakeSignals.new(),
      Process = FakeProcess.new() {
  set_time_limit(120s)
  (work, first_counter) = (each(Work.all), each(0, 1, 50))
  (own, other) = (scan_of_tape(0, 0, 20), scan_of_tape(1, first_counter, 24))
  io.save("tape.scan", own)
  undisturbed = answer_by(work)
  reads = Disk.read_at_yielding.calls.size
  expect reads >= 3

  // The other tape's bytes go inside the scan, on past its end, or only after it.
  var rng = random.new(3 * first_counter + each(0..3))
  (inside, beyond) = (rng.below(own.size - 4), other.size - rng.below(other.size - own.size))
  later = inside + 1 + rng.below(own.size - inside)
  for (from, to) in [(inside, later), (inside, beyond), (own.size, beyond)] {
    for nth_read in 1..=reads {
      io.save("tape.scan", own)
      answer = answer_while_writing(work, nth_read, from, other[from..to])
      expect answer == undisturbed or (answer is none and from < own.size)
      expect io.list_names(".") == ["tape.scan"]
    }
  }
}
