// Lets several cores fill a new folder at once, while the disk is kept busy. `save_tree_with` makes
// the hidden folder, and then publishes or removes it. But its own writer takes one file at a time
// and only syncs at the end, which is three times as slow.
import file_details
import io
import system { OpenFile }
import unix { FileInfo }
import ./draft { Syncing, Writer }

pub type FolderDraft { folder: io.Folder }

// Finds the folder that this run's `save_tree_with` is making for `out`, which has only the file
// `known` so far. It's usually the one folder in .partial-tree-of-NAME. Returns none if it isn't
// there, as when that name would be too long.
pub fn find(out: Path, known: Str) -> FolderDraft? {
  name = concat([".partial-tree-of-", (try out.name()).bytes])
  :ok(parent) = FileInfo.open_parent(out, :manage) else return none
  hidden = try open_in(parent, name, out)
  [only] = hidden.list().filter(entry => entry.stat.kind is :folder) else return none
  folder = try open_in(hidden.handle, only.name, out)
  if folder.list_names() == [known] { FolderDraft { folder } } else { none }
}

// Its errors name `out`, since the hidden folder is gone by the time that they're shown.
fn open_in(parent: OpenFile, name: [u8], out: Path) -> io.Folder? {
  :ok(handle) = Disk.open(parent.entry(name), :manage, :default) else return none
  file_details.folder_of(io.File.of(handle, out.display()))
}

// `size` is how many bytes `fill` is expected to add.
pub fn FolderDraft.add_file<E>(
  self,
  name: Str,
  size: Size,
  fill: fn(fn([u8]) fails io.Error) fails E | io.Error,
) {
  file = @folder.create_new(name, replacing: none, mode: 0o666)
  draft.reserve(file, size)
  var writer = Writer.new(file, 0)
  fill(bytes => writer.add(bytes))
  writer.flush()
  file.close()
}

// It ends with a sync of its own, since the library only answers for the files that it wrote.
pub inline fn FolderDraft.while_syncing<E>(self, fill: fn() fails E | io.Error) {
  with Syncing = draft.Turn {} { draft.while_syncing(() => @folder.sync_tree(), fill) }
  @folder.sync_tree()
}
