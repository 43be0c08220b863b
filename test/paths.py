#!/usr/bin/env python3
# Gives every command a path with a card number in it, with each thing that could be at that path.
# The runtime writes some messages itself, unscreened, and only the built program shows those.
import itertools
import os
import shutil
import tempfile

from program import attempt, run

CASE = "case-41111111111111112712"  # a card and its expiry date
STRANGER = 54321  # another user's id


def folder(mode):
    def make(path):
        os.mkdir(path)
        os.chmod(path, mode)

    return make


def open_ledger(path):
    shutil.copytree("sample/books", path)
    os.chmod(path, 0o755)


def link(target):
    return lambda path: os.symlink(target, path)


# A ledger in which `name` is a link to something outside it.
def ledger_with_link(name, target):
    def make(path):
        shutil.copytree("sample/books", path)
        os.symlink(target, f"{path}/link")
        os.replace(f"{path}/link", f"{path}/{name}")

    return make


THINGS = {
    "nothing": lambda path: None,
    "a file": lambda path: open(path, "w").close(),
    "a private folder": folder(0o700),
    "a readable folder": folder(0o755),
    "a writable folder": folder(0o777),
    "a readable ledger": open_ledger,
    "a link to a ledger": link("books"),
    "a link to a public folder": link("."),
    "a broken link": link("missing"),
    "a link to itself": lambda path: os.symlink(os.path.basename(path), path),
    "a ledger whose journal is elsewhere": ledger_with_link("journal.0", "../books/journal.0"),
    "a ledger whose inbox is elsewhere": ledger_with_link("inbox", ".."),
}

# Where the thing is, and how that's typed. The link "current" leads to the folder CASE.
PLACES = [
    ("dispute-4111-1111-1111-1111", "dispute-4111-1111-1111-1111"),
    ("202701074111111111111111", "202701074111111111111111"),
    ("4111x1111x1111x1111", "4111x1111x1111x1111"),
    (f"{CASE}/here", "current/here"),
]

ENDINGS = ["", "/", "/.", "/new/books", "/../new"]

COMMANDS = [
    "calendar {} visa holidays --window 2",
    "calendar {0} visa {0}/inbox/holidays --window 2",
    "calendar books visa {} --window 2",
    "import books {}",
    "import {0} {0}/inbox/holidays",
    "pair {}",
    "report {}",
    "due {} 2027-01-20",
    "explain {} c1",
    "status {}",
]

# Only root can give a file away.
OWNERS = [os.geteuid()] + ([STRANGER] if os.geteuid() == 0 else [])


# Makes folders that everyone can write in, like /tmp, with a ledger and the thing in them.
def set_up(thing, owner, place):
    top = tempfile.mkdtemp(dir=".")
    for public in [top, f"{top}/{CASE}"]:
        shutil.copytree("sample", public, dirs_exist_ok=True)
        os.chmod(public, 0o1777)
    os.symlink(CASE, f"{top}/current")
    THINGS[thing](f"{top}/{place}")
    if thing != "nothing":
        os.lchown(f"{top}/{place}", owner, -1)
    return top


os.umask(0o022)
os.mkdir("sample")
with open("sample/holidays", "w") as file:
    file.write("2027-01-18\n")
run("calendar", "sample/books", "visa", "sample/holidays", "--window", "2")

leaks = []
for thing, owner, (place, typed), ending in itertools.product(THINGS, OWNERS, PLACES, ENDINGS):
    top = set_up(thing, owner, place)

    # The commands meet the thing as it is, and then as `calendar` left it.
    for command in COMMANDS[::-1] + COMMANDS[1:]:
        printed = attempt(*command.format(typed + ending).split(), cwd=top)
        if "1111" in printed:
            leaks.append(f"{command.format(typed + ending)}, with {thing} of {owner}: {printed}")
    shutil.rmtree(top)
assert not leaks, f"{len(leaks)} runs showed the card:\n" + "".join(leaks)
