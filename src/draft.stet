// A file that several cores write at once. As with `io.save`, it has a hidden name until it's whole
// and on the disk, and then replaces the old file in one step.
import file_details
import io
import system { FsError, OpenFile }
import tasks
import unix { FileInfo }
import ./stopping

// A draft's folder has to stay open for as long as it does.
pub type Draft { path: Path, file: io.File, _folder: OpenFile }

// Returns none unless `out` leads to an ordinary file that can be replaced, or a free name.
// `io.save` knows what to do with anything else, such as /dev/null, or says what's wrong with it.
pub fn begin(out: Path) -> Draft? {
  // The user named all of `out`, and this is the file that `io.save` would replace.
  path = file_details.resolve_link(out) catch _ { return none }
  name = try path.name()
  if out.display().ends_with("/") or path.display().ends_with("/") { return none }
  match Fs.stat_path(:path(path)) {
    :ok(old) if old.kind is :file => {}
    :failed(:missing) => {}
    else => return none
  }

  :ok(folder) = FileInfo.open_parent(path, :manage) else return none
  :ok(file) = Disk.draft(folder, name.bytes, :writable, none) else return none
  Draft { path, file: io.File.of(file, path.display()), _folder: folder }
}

// Saves what `fill` writes. If anything fails first, the old file stays and the draft is removed.
pub inline fn Draft.save<E>(self, fill: fn() fails E | io.Error) {
  claim if succeeds { Disk.publish returned :done and io.sync_parent returned _ }

  {
    fill()
    @file.sync()
    @publish()
  } catch failure {
    _ = Disk.unlink(@file.handle)  // If this fails too, the next save removes it.
    fail failure
  }

  io.sync_parent(@path)
}

fn Draft.publish(self) {
  match Disk.publish(@file.handle, false, false) {
    :done => {}
    :failed(reason) => fail @file.error(reason)
    :canceled => fail @file.error(FsError.canceled)
    else => fail @file.error(FsError.busy)
  }
}

// Writes are quicker into space that's reserved. If that can't be done, they find their own.
pub fn reserve(file: io.File, size: Size) { _ = Disk.reserve(file.handle, 0, size) }

pub fn Draft.reserve(self, size: Size) { reserve(@file, size) }

// The cores take turns at keeping the disk busy. Otherwise it would idle until the last sync.
pub locked port Syncing = Turn { claim_turn, end_turn, finish, is_finished }
pub data Turn { is_taken: Bool = false, is_file_whole: Bool = false }

pub fn Turn.claim_turn(edit self) -> Bool { not replace(edit @is_taken, true) }
pub fn Turn.end_turn(edit self) { @is_taken = false }
pub fn Turn.finish(edit self) { @is_file_whole = true }
pub fn Turn.is_finished(self) -> Bool { @is_file_whole }

// Sends what has been written so far to the disk, unless another core is doing that.
pub fn Draft.keep_disk_busy(self) {
  claim fails == any Disk.sync_yielding returned outcome { outcome is not :done }

  if not Syncing.claim_turn() { return }

  // A sync that blocked its core would keep a signal waiting.
  outcome = Disk.sync_yielding(@file.handle, false)
  Syncing.end_turn()
  match outcome {
    :done => {}
    :failed(reason) => fail @file.error(reason)
    :canceled => fail @file.error(FsError.canceled)
    else => fail @file.error(FsError.busy)
  }
}

const time_between_syncs = 5ms

pub inline fn Draft.while_syncing<R: Owned, E>(self, fill: fn() -> R fails E | io.Error) -> R {
  while_syncing(() => @keep_disk_busy(), fill)
}

// Runs `fill` on this core, while a second task keeps the disk busy. That task is left to finish
// its last sync, since a failure is only reported once.
pub inline fn while_syncing<R: Owned, E>(
  sync: concurrent fn() fails io.Error,
  fill: fn() -> R fails E | io.Error,
) -> R {
  ended = tasks.Notify.new()
  (filled, _) = tasks.all(
    () => {
      value = fill()
      Syncing.finish()
      ended.wake_all()
      value
    },
    () => while not ended.wait_until(time_between_syncs, () => Syncing.is_finished()) { sync() },
  )

  filled
}

// The system's cache is quickest when writes are large, and begin at a multiple of their size.
const block_size = 128 * 1024

// Writes bytes one after another. `block` has those that belong at `at`, and are still to be
// written.
pub type Writer { file: read io.File, at: Size, block: List<u8> }

pub fn Draft.writer_from(self, start: Size) -> Writer {
  claim result.at == start and result.block.is_empty()

  Writer.new(@file, start)
}

pub fn Writer.new(file: io.File, start: Size) -> Writer {
  claim result.at == start and result.block.is_empty()

  var block = List<u8>()
  block.reserve(block_size)
  Writer { file, at: start, block }
}

pub fn Writer.add(edit self, bytes: [u8]) {
  spec first = old @at
  spec all = old @block + bytes

  // Each byte is written to its own place, unless it's kept for later.
  claim before io.File.write_at(_, at, data) {
    first <= at and at + data.size <= first + all.size and data == all[at - first..][..data.size]
  }

  claim if succeeds {
    first <= @at <= first + all.size
      and @block == all[@at - first..]
      and every place in first..@at {
        any io.File.write_at(_, at, data) returned _ { at <= place < at + data.size }
      }
  }

  claim if succeeds { Writer.flush never failed }

  var rest = bytes
  while not rest.is_empty() {
    // All that's before `at` has been written, and the rest is still in order.
    invariant first <= @at <= first + all.size and @block + rest == all[@at - first..]

    room = block_size - @at % block_size - @block.size
    @block.extend(rest.first_items(room))
    if rest.size < room { break }
    rest = rest[room..]
    @flush()
  }
}

pub fn Writer.flush(edit self) {
  claim before io.File.write_at(_, at, data) { at == old @at and data == old @block }
  claim succeeds == (io.File.write_at returned _)

  if stopping.is_asked() { fail @file.error(FsError.canceled) }
  @file.write_at(@at, @block)
  @at += @block.size
  @block.clear()
}
