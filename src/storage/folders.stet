// Guards the ledger's path. When the runtime warns of a folder or denies access to it, it prints
// the path itself, cards and all. So this finds those cases first, apart from the three rare ones
// under README.md's Limits.
//
// A command can't miss a step. The command line gives it a `LedgerPath`, the journal takes only a
// `Folder`, and only `check` makes one. package.stet keeps commands from reading files themselves.
pub module

import cli
import file_details
import io
import system
import unix { Metadata }
import /src/matching/card

// The path as it was typed.
pub type LedgerPath = cli.File
  where not card.has_valid_number(it.text()), "can't have what looks like a card number in it"

// A path that has been checked. The folder needn't exist.
pub type Folder { internal readonly path: Path }

pub fn check(typed: LedgerPath) -> Folder {
  path = as_path(typed)
  check_link(path)
  Folder { path }
}

// Like `check`, for a command that also reads a file, whose contents go to `parse`. A mistake in
// the file is reported first, unless the file is in the folder and so can't be read before the
// check.
pub fn check_and_read<T: Owned, E>(
  typed: LedgerPath,
  file: Path,
  parse: fn([u8]) -> T fails E,
) -> (Folder, T) {
  if rest_below(as_path(typed).display(), file.display()) is some(rest) {
    folder = check(typed)
    check_stays_inside(folder.path, file, rest)
    (folder, parse(io.read(file)))
  } else {
    parsed = parse(io.read(file))
    (check(typed), parsed)
  }
}

// A Path that ends in "/." can't have a name added to it. With one more slash, the dot is dropped.
fn as_path(typed: LedgerPath) -> Path {
  if typed.text().ends_with("/.") { "{typed.setting()}/" } else { typed.path() }
}

// What follows `folder` and its slash in `path`, going by their spelling alone. The root ends in a
// slash already, and a folder may be typed with one.
fn rest_below(folder: Str, path: Str) -> Text? {
  try path.strip_prefix(folder.trim_suffix("/") + "/")
}

// Fails if the path is a link to a folder that the link is in, which package.stet doesn't allow.
fn check_link(path: Path) {
  if file_details.metadata(path, follow: false)?.kind is not some(:link) { return }
  target = io.Folder.open_to_read(path) catch io.Error { reason: :missing | :not_folder, .. } {
    return
  }

  // With a slash after it, the link's folder counts as being below itself.
  if FileInfo.real_path_of(open_parent(path)) is :ok(inner)
      and FileInfo.real_path_of(target.handle) is :ok(outer)
      and rest_below(outer, "{inner}/") is not none {
    fail io.error(path, :denied)
  }
}

// Fails if a link leads out of the folder on the way to `file`, which is `rest` below it. A path
// that `inside` makes is denied without being printed. That goes for a link that comes back in too,
// which package.stet allows, so this only looks where a card could be shown.
fn check_stays_inside(folder: Path, file: Path, rest: Str) {
  real = io.real_path(folder) catch io.Error { reason: :missing | :not_folder, .. } { return }
  may_show_card =
    [real, file.display()].any(path => card.has_enough_digits(card.with_ascii_digits(path)))
  if not may_show_card { return }

  // `inside` takes no slash at either end.
  _ = io.stat(folder.inside(rest.trim_chars("/")) else return)
}

// Waits for other commands to finish with the folder. Without the slash, `io.lock` would make a
// file where the folder is missing.
internal fn Folder.lock(self) -> io.Lock { io.lock("{@path}/") }

// Makes the folder if it's missing, and sees how safe it is for the fingerprints of cards.
internal fn Folder.prepare(self) {
  check_way_up(@path)
  system.private_file_modes()
  io.make_folders(@path)

  (some(entry), some(target)) = (
    file_details.metadata(@path, follow: false),
    file_details.metadata(@path, follow: true),
  ) else fail io.error(@path, :missing)
  user = Process.user()
  refuse_if_planted(@path, entry, target, user)
  warn_unless_private(@path, target, user)
}

// For a/../b, where there's no a, `io.make_folders` would look at a/.., and the runtime would deny
// that and print it. Opening the parent fails first, and prints nothing.
fn check_way_up(path: Path) {
  typed = path.display()
  (parent, _) = typed.trim_suffix("/").cut_last('/')  // a/../b/ has the same parent as a/../b.
  if parent.ends_with("/..") { _ = open_parent(path) }
}

fn refuse_if_planted(path: Path, entry: Metadata, target: Metadata, user: Int) {
  // A path that's . or ends in .. doesn't give the folder's name in its parent, which is what
  // another user could have taken. Such a folder gets only the warning.
  if path.name() is none { return }

  if may_be_planted(entry, target, file_details.metadata_of(open_parent(path)), user) {
    Log.line("The folder {path} is a link or another user's, where other users can write.")
    fail io.error(path, :denied)
  }
}

// The rule of `io.make_private_folders`. `entry` is what has the folder's name, and `target` is
// where that leads.
fn may_be_planted(entry: Metadata, target: Metadata, parent: Metadata, user: Int) -> Bool {
  is_group_trusted = user != root and parent.user == user
  is_shared = not [root, user].has(parent.user)
    or parent.mode & 0o002 != 0
    or (parent.mode & 0o020 != 0 and not is_group_trusted)
  can_anyone_replace = parent.mode & 0o1002 == 0o002
  (is_shared and not [entry, target].all(it => [root, user, parent.user].has(it.user)))
    or (can_anyone_replace and entry.kind is :link)
}

const root = 0

fn warn_unless_private(path: Path, target: Metadata, user: Int) {
  if target.user != user or target.mode & 0o077 != 0 {
    advice: LogLine = "Make sure that you own it, and run chmod 700 on it."
    Log.line("The folder {path} should be private, but it's open to other users. {advice}")
  }
}

fn open_parent(path: Path) -> system.OpenFile {
  match FileInfo.open_parent(path, :read) {
    :ok(parent) => parent
    :failed(reason) => fail io.error(path, reason)
  }
}
