#!/usr/bin/env python3
# Gives every command a path with a card number in it, with each thing that could be at that path.
# The runtime writes some messages itself, unscreened, and only the built program shows those.
import itertools
import os
import shutil
import subprocess
import tempfile

PROGRAM = os.environ["PROGRAM"]
NAME = "dispute-4111-1111-1111-1111"
STRANGER = 54321  # another user's id


def run(top, command):
    result = subprocess.run([PROGRAM, *command.split()], cwd=top, capture_output=True, text=True)
    return result.returncode, result.stdout + result.stderr


def folder(mode):
    def make(path):
        os.mkdir(path)
        os.chmod(path, mode)

    return make


def open_ledger(path):
    shutil.copytree("sample/books", path)
    os.chmod(path, 0o755)


def link(target):
    return lambda path: os.symlink(target, path)


THINGS = {
    "nothing": lambda path: None,
    "a file": lambda path: open(path, "w").close(),
    "a private folder": folder(0o700),
    "a readable folder": folder(0o755),
    "a writable folder": folder(0o777),
    "a readable ledger": open_ledger,
    "a link to a ledger": link("books"),
    "a link to a public folder": link("."),
    "a broken link": link("missing"),
    "a link to itself": link(NAME),
}

PATHS = [NAME, f"{NAME}/", f"{NAME}/new/books", f"{NAME}/../new"]

COMMANDS = [
    "calendar {} visa holidays --window 2",
    "calendar books visa {} --window 2",
    "import books {}",
    "pair {}",
    "report {}",
    "due {} 2027-01-20",
    "explain {} c1",
    "status {}",
]

# Only root can give a file away.
OWNERS = [os.geteuid()] + ([STRANGER] if os.geteuid() == 0 else [])


# Makes a folder that everyone can write in, like /tmp, with a ledger and the thing in it.
def set_up(thing, owner):
    top = tempfile.mkdtemp(dir=".")
    shutil.copytree("sample", top, dirs_exist_ok=True)
    os.chmod(top, 0o1777)
    THINGS[thing](f"{top}/{NAME}")
    if thing != "nothing":
        os.lchown(f"{top}/{NAME}", owner, -1)
    return top


os.umask(0o022)
os.mkdir("sample")
with open("sample/holidays", "w") as file:
    file.write("2027-01-18\n")
assert run("sample", "calendar books visa holidays --window 2")[0] == 0

leaks = []
for thing, owner, path in itertools.product(THINGS, OWNERS, PATHS):
    for command in COMMANDS:
        top = set_up(thing, owner)
        _, printed = run(top, command.format(path))
        if "1111" in printed:
            leaks.append(f"{command.format(path)}, with {thing} of user {owner}: {printed}")
        shutil.rmtree(top)
assert not leaks, f"{len(leaks)} runs showed the card:\n" + "".join(leaks)
