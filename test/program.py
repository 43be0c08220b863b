# Runs the built program for the scripts in this folder. With no #! line, this isn't run as a test.
import os
import subprocess

PROGRAM = os.environ["PROGRAM"]


# Returns what the command printed, which is decoded with its line endings as they are.
def run(*arguments, timeout=None):
    return subprocess.check_output([PROGRAM, *arguments], timeout=timeout).decode()


# Runs a command that may fail, and returns both its output and its messages.
def attempt(*arguments, cwd):
    result = subprocess.run([PROGRAM, *arguments], cwd=cwd, capture_output=True)
    return (result.stdout + result.stderr).decode()
