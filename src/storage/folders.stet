// Makes and checks the ledger's folder. When the runtime warns of a folder or denies access to it,
// it prints the path itself, cards and all. So this finds those cases first.
pub module

import file_details
import io
import system
import unix { Metadata }
import /src/matching/card

// Makes the folder if it's missing. It's private, since it will hold the fingerprints of cards. If
// it's already there and isn't private, this warns, or fails if another user may have put it there.
pub fn make_private(folder: Path) {
  // For a/../b, where there's no a, `make_folders` would look at a/.., and be denied.
  if folder.display().trim_suffix("/").cut_last('/').0.ends_with("/..") { _ = open_parent(folder) }
  system.private_file_modes()
  io.make_folders(folder)

  (some(entry), some(target)) = (
    file_details.metadata(folder, follow: false),
    file_details.metadata(folder, follow: true),
  ) else fail io.error(folder, :missing)
  user = Process.user()
  if folder.name() is not none
      and may_be_planted(entry, target, file_details.metadata_of(open_parent(folder)), user) {
    Log.line("The folder {folder} is a link or another user's, where other users can write.")
    fail io.error(folder, :denied)
  }

  if target.user != user or target.mode & 0o077 != 0 {
    advice: LogLine = "Make sure that you own it, and run chmod 700 on it."
    Log.line("The folder {folder} should be private, but it's open to other users. {advice}")
  }
}

// The rule of `io.make_private_folders`. `entry` is what has the folder's name, and `target` is
// where that leads.
fn may_be_planted(entry: Metadata, target: Metadata, parent: Metadata, user: Int) -> Bool {
  is_group_trusted = user != root and parent.user == user
  is_shared = not [root, user].has(parent.user)
    or parent.mode & 0o002 != 0
    or (parent.mode & 0o020 != 0 and not is_group_trusted)
  can_anyone_replace = parent.mode & 0o1002 == 0o002
  (is_shared and not [entry, target].all(it => [root, user, parent.user].has(it.user)))
    or (can_anyone_replace and entry.kind is :link)
}

const root = 0

// Fails if the path is a link to a folder that the link is in, which package.stet doesn't allow.
pub fn check_link(folder: Path) {
  if file_details.metadata(folder, follow: false)?.kind is not some(:link) { return }
  target = io.Folder.open_to_read(folder) catch io.Error { reason: :missing | :not_folder, .. } {
    return
  }

  if FileInfo.real_path_of(open_parent(folder)) is :ok(inner)
      and FileInfo.real_path_of(target.handle) is :ok(outer)
      and "{inner}/".starts_with("{outer.trim_suffix("/")}/") {
    fail io.error(folder, :denied)
  }
}

// Fails if a file is named as being in the folder, but a link leads out of it. A path that `inside`
// makes is denied without being printed. That goes for a link that comes back in too, which
// package.stet allows, so this only looks where a card could be shown.
pub fn check_input(folder: Path, file: Path) {
  (top, named) = (folder.display(), file.display())
  below = named.strip_prefix(top.trim_suffix("/") + "/") else return
  check_link(folder)
  real = io.real_path(folder) catch io.Error { reason: :missing | :not_folder, .. } { return }
  if not [real, named].any(path => card.has_enough_digits(card.with_ascii_digits(path))) { return }
  _ = io.stat(folder.inside(below.trim_chars("/")) else return)
}

fn open_parent(folder: Path) -> system.OpenFile {
  match FileInfo.open_parent(folder, :read) {
    :ok(parent) => parent
    :failed(reason) => fail io.error(folder, reason)
  }
}
