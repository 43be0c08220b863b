import system { FakeDisk }

fn make(path: Path, mode: Int, owner: Int) {
  io.make_folders(path)
  file_details.chmod(path, mode)
  file_details.chown(path, owner, none)
}

fn is_denied(attempt: fn() fails io.Error) -> Bool {
  attempt() catch io.Error { reason: :denied, .. } { return true }
  false
}

// The library prints the path when it refuses, so the program can't call it.
test "a folder is refused just if the library would refuse it, whoever owns what"
    with Fs, Disk, FileInfo, FileControl = FakeDisk.new() {
  (owner, link_owner) = (each(0, 7, 8, 9), each(none, 0, 7, 9))
  make("parent", each(0o755, 0o775, 0o777, 0o1777), each(0, 7, 8))
  if link_owner is some(maker) {
    make("target", 0o700, owner)
    file_details.make_symlink("../target", "parent/books")
    file_details.set_metadata(io.Folder.open_to_edit("parent"), "books", user: maker)
  } else {
    make("parent/books", 0o700, owner)
  }

  Fs.user = each(0, 7)
  Process.user.answer_next(Fs.user)
  expect is_denied(() => Folder { path: "parent/books" }.prepare())
    == is_denied(() => io.make_private_folders("parent/books"))
}
