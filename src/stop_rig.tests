// Asks a command to stop at each point of its work, on a simulated machine.
import io
import tasks
import unix { SignalKind }
import server/scenarios { main_host, read_file_bytes, start_command, write_file }

const sync_time = 1m

pub fn names(folder: Path = ".") -> List<Text> {
  main_host()
    .run_function(() => io.list_names(folder) catch _ { panic("the folder can be listed") })
}

// The disk is slow, and each run gets its signal one sync later, until one finishes first. A run
// that's stopped has to end by its signal, and leave the files as they were when that came.
pub fn check_stops(command: Str, out: Str) {
  signal = each(SignalKind.int, SignalKind.term, SignalKind.hup)
  main_host().set_disk_fault(:slow(sync_time))
  var wait = sync_time / 2
  loop {
    write_file(out, "old")
    before = names()
    process = start_command(command)
    _ = tasks.sleep(wait)
    if process.exit_code() is some(code) {
      expect code == 0 and wait > sync_time
      return
    }

    in_place = read_file_bytes(out)
    process.signal(signal)
    expect process.wait_for_exit(2 * sync_time) == Int(signal.exit_code())
    expect names() == before and read_file_bytes(out) == in_place
    expect process.stderr() == ""
    wait += sync_time
  }
}

// The same for a command that makes a new folder with this many files. It stays only if it was in
// place when the signal came.
pub fn check_folder_stops(command: Str, out: Path, files: Int) {
  signal = each(SignalKind.int, SignalKind.term, SignalKind.hup)
  main_host().set_disk_fault(:slow(sync_time))
  before = names()
  var wait = sync_time / 2
  loop {
    process = start_command(command)
    _ = tasks.sleep(wait)
    is_in_place = names().has(out.display())
    process.signal(signal)
    expect process.wait_for_exit(2 * sync_time) == Int(signal.exit_code())
    expect process.stderr() == ""
    if is_in_place {
      expect wait > sync_time and names().size == before.size + 1 and names(out).size == files
      return
    }

    expect names() == before
    wait += sync_time
  }
}
