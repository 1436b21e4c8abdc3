// A file that several cores write at once. As with `io.save`, it has a hidden name until it's whole
// and on the disk, and then replaces the old file in one step.
import io
import system { FsError, OpenFile }
import unix { FileInfo }

// A draft's folder has to stay open for as long as it does.
pub type Draft { path: Path, file: io.File, _folder: OpenFile }

// Returns none unless `path` is an ordinary file that can be replaced, or a free name. `io.save`
// knows what to do with anything else, such as a link or /dev/null, or says what's wrong with it.
pub fn begin(path: Path) -> Draft? {
  name = try path.name()
  if path.display().ends_with("/") { return none }
  match Fs.stat_path(:path(path)) {
    :ok(old) if old.kind is :file => {}
    :failed(:missing) => {}
    else => return none
  }

  :ok(folder) = FileInfo.open_parent(path, :manage) else return none
  :ok(file) = Disk.draft(folder, name.bytes, :writable, none) else return none
  Draft { path, file: io.File.of(file, path.display()), _folder: folder }
}

// Saves what `fill` writes. If anything fails first, the old file stays and the draft is removed.
pub inline fn Draft.save<E>(self, fill: fn() fails E | io.Error) {
  claim if succeeds { Disk.publish returned :done and io.sync_parent returned _ }

  {
    fill()
    @file.sync()
    @publish()
  } catch failure {
    _ = Disk.unlink(@file.handle)  // If this fails too, the next save removes it.
    fail failure
  }

  io.sync_parent(@path)
}

fn Draft.publish(self) {
  match Disk.publish(@file.handle, false, false) {
    :done => {}
    :failed(reason) => fail @file.error(reason)
    else => fail @file.error(FsError.busy)
  }
}

// Writes are quicker into space that's reserved. If that can't be done, they find their own.
pub fn Draft.reserve(self, size: Size) { _ = Disk.reserve(@file.handle, 0, size) }

// The cores take turns at keeping the disk busy. Otherwise it would idle until the last sync.
pub locked port Syncing = Turn { claim_turn, end_turn }
pub data Turn { is_taken: Bool = false }

pub fn Turn.claim_turn(edit self) -> Bool { not replace(edit @is_taken, true) }
pub fn Turn.end_turn(edit self) { @is_taken = false }

// Sends what has been written so far to the disk, unless another core is doing that.
pub fn Draft.keep_disk_busy(self) {
  claim fails == (Disk.sync returned :failed(_))

  if not Syncing.claim_turn() { return }
  outcome = Disk.sync(@file.handle, false)
  Syncing.end_turn()
  if outcome is :failed(reason) { fail @file.error(reason) }
}

// The system's cache is quickest when writes are large, and begin at a multiple of their size.
const block_size = 128 * 1024

// Writes the bytes that `fill` passes on, one after another from `start`.
pub fn Draft.write_from<E>(
  self,
  start: Size,
  fill: fn(fn([u8]) fails io.Error) fails E | io.Error,
) {
  var block = List<u8>(), at = start
  block.reserve(block_size)
  fill(bytes => {
    var rest = bytes
    while not rest.is_empty() {
      room = block_size - at % block_size - block.size
      block.extend(rest.first_items(room))
      if rest.size < room { break }
      rest = rest[room..]
      @file.write_at(at, block)
      at += block.size
      block.clear()
    }
  })

  @file.write_at(at, block)
}
