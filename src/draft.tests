import system { FakeDisk }

test "a sync that fails beside the filling keeps the old file"
    with Fs, Disk, FileInfo, FileControl = FakeDisk.new(), Syncing = Turn {} {
  io.save("tape.pam", "old")
  file = begin("tape.pam") else panic("it's an ordinary file")
  Disk.sync_yielding.answer_next(:failed(:full))
  expect file.save(() => file.while_syncing(() => { _ = tasks.sleep(1s) })) fails io.Error {
    reason: :full,
    ..,
  }

  expect io.read("tape.pam") == "old".bytes and io.list_names(".") == ["tape.pam"]
}
