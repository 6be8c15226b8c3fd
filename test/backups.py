#!/usr/bin/env python3
"""Runs README.md's scripts for backing up and restoring, just as they're written."""
import json, os, re, subprocess, tempfile
from pathlib import Path

PROGRAM = os.environ["PROGRAM"]
README = (Path(__file__).parent.parent / "README.md").read_text()
TOP = os.getcwd()


def script(heading):
    return re.search(f"^### {heading}\n.*?^```sh\n(.*?)^```", README, re.M | re.S)[1]


BACK_UP, RESTORE = script("Backing up"), script("Restoring")


def sh(commands):
    done = subprocess.run(["sh", "-c", commands], capture_output=True, text=True)
    assert (done.returncode, done.stderr) == (0, ""), done


def run(*arguments, input=None):
    return subprocess.check_output([PROGRAM, *arguments], input=input, text=True)


def add(id):
    run("ix", "add", "-", input=json.dumps({"id": id, "text": "heat sink"}))


def ids(index):
    run(index, "check")
    return run(index, "search", "heat sink", "--count").split()[::2]


def start(is_link=False):
    """Moves to a new folder, whose index has US1."""
    os.chdir(tempfile.mkdtemp(dir=TOP, prefix="a folder "))
    os.symlink(PROGRAM, "patents")
    if is_link:
        sh("mkdir -p disk/real; ln -s disk/real ix")
    run("ix", "create")
    add("US1")


def test_second_backup():
    start()
    sh(BACK_UP)
    run("ix", "withdraw", "US1")
    add("US2")
    sh(BACK_UP)
    sh(RESTORE)
    assert ids("ix") == ["US2"], ids("ix")


def test_link():
    start(is_link=True)
    sh(BACK_UP)
    add("US2")
    assert ids("backup") == ["US1"], ids("backup")


test_link()
test_second_backup()
