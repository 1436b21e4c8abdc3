// Lets a save remove its hidden file when the command is asked to stop. At any other time there's
// nothing to remove, so a signal ends the command as usual.
import sockets
import tasks

// Runs a save. Ctrl-C, SIGTERM or SIGHUP cancels it, and ends the command by that signal.
pub inline fn cleanly<R: Owned, E>(save: fn() -> R fails E) -> R {
  // A slow disk can take any time to let go of a file, and a second Ctrl-C doesn't wait for it.
  (saved, received) = sockets.until_signal([:int, :term, :hup], forever, save)
  if received is some(signal) {
    Signals.exit_with_signal(signal)
    tasks.quit(signal.exit_code())
  }

  saved
}

// A signal is only noticed at a wait. Reading a file is one, but writing isn't, and a long gap has
// gigabytes of rows between two reads. So whatever writes them has to ask.
pub fn is_asked() -> Bool { not tasks.yield_now() }
