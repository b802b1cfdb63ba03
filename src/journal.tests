import system { FakeDisk }

with Fs, Disk, FileInfo, FileControl = FakeDisk.new()

// Makes a change to the store "db", and returns the journal that it went through.
pub fn journal_of<E>(commit: fn() -> io.Error? fails E) -> List<u8> {
  // The journal's removal fails, so that there's a copy of it to take.
  FileControl.remove_in.answer_next(:failed(:other))
  late_error = commit()
  expect late_error is not none
  Fs.files.swap_remove("db/journal") else panic("the journal was removed")
}
