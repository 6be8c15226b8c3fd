#!/usr/bin/env python3
"""Runs README.md's scripts for backing up and restoring, just as they're written."""
import itertools, json, os, random, re, shutil, subprocess, tempfile, time
from pathlib import Path

PROGRAM = os.environ["PROGRAM"]
README = (Path(__file__).parent.parent / "README.md").read_text()
TOP = os.getcwd()


def script(heading):
    return re.search(f"^### {heading}\n.*?^```sh\n(.*?)^```", README, re.M | re.S)[1]


BACK_UP, RESTORE = script("Backing up"), script("Restoring")


def sh(commands):
    done = subprocess.run(["sh", "-c", commands], capture_output=True, text=True)
    assert (done.returncode, done.stderr) == (0, ""), done


def run(*arguments, input=None):
    return subprocess.check_output([PROGRAM, *arguments], input=input, text=True)


def add(id):
    run("ix", "add", "-", input=json.dumps({"id": id, "text": "heat sink"}))


def ids(index):
    run(index, "check")
    return run(index, "search", "heat sink", "--count").split()[::2]


def start(is_link=False):
    """Moves to a new folder, whose index has US1."""
    os.chdir(tempfile.mkdtemp(dir=TOP, prefix="a folder "))
    os.symlink(PROGRAM, "patents")
    if is_link:
        sh("mkdir -p disk/real; ln -s disk/real ix")
    run("ix", "create")
    add("US1")


def test_second_backup():
    start()
    sh(BACK_UP)
    run("ix", "withdraw", "US1")
    add("US2")
    sh(BACK_UP)
    sh(RESTORE)
    assert ids("ix") == ["US2"], ids("ix")


def test_link():
    start(is_link=True)
    sh(BACK_UP)
    add("US2")
    assert ids("backup") == ["US1"], ids("backup")


def files(folder):
    return [path for path in Path(folder).rglob("*") if path.is_file()]


def assert_separate():
    inodes = [{path.stat().st_ino for path in files(folder)} for folder in ["ix", "backup"]]
    assert not inodes[0] & inodes[1], "the backup shares files with the index"


def test_history(seed):
    """A backup holds the index as it was then, until the next one, and a restore brings that back."""
    rng = random.Random(seed)
    start(is_link=seed % 2)

    # What may be there already, including the backups that README.md used to advise.
    sh([
        "true", "mkdir backup", "cp -a ix backup", "cp -al ix backup", "cp -al ix/ backup",
        "mkdir far; ln -s far/copy backup",
    ][seed // 2 % 6])
    os.chmod("ix", 0o700)
    live, kept = ["US1"], None
    steps = rng.choices(["add", "withdraw", "merge", "step", "back up", "restore", "damage"], k=12)
    for at, step in enumerate(["back up", *steps]):
        if step == "add":
            add(f"US{at + 10}")
            live = sorted(live + [f"US{at + 10}"])
        elif step == "withdraw" and len(live) > 1:
            run("ix", "withdraw", live[0])
            live = live[1:]
        elif step == "merge":
            run("ix", "merge", "--all")
        elif step == "step":
            run("ix", "merge", "--all", "--steps", "1", "--step-bytes", "1")
        elif step == "back up":
            sh(BACK_UP)
            kept = live
        elif step == "damage":
            run("ix", "merge", "--all")
            rng.choice(sorted(files("ix"))).write_text("damage")
            assert_fails(BACK_UP)
        if step in ["restore", "damage"]:
            sh(RESTORE)
            live = kept
        assert (ids("ix"), ids("backup")) == (live, kept), (seed, at, step)
        assert os.path.islink("ix") == seed % 2 and os.stat("ix").st_mode & 0o777 == 0o700
        assert_separate()


def assert_fails(commands):
    done = subprocess.run(["sh", "-c", commands], capture_output=True, text=True)
    assert done.returncode != 0 and done.stderr, done


STAND_IN = """#!/bin/sh
echo >> "$CALLS"
if [ "$(wc -l < "$CALLS")" = "$FAULT_AT" ]; then
  [ "$FAULT" = fail ] || kill -KILL 0
  echo 'planted fault' >&2
  exit 1
fi
exec {} "$@"
"""


def with_fault(commands, fault, at):
    """Has a script's call number `at` fail or be killed. Returns None if it made fewer calls."""
    tools = Path(TOP, "tools")
    tools.mkdir(exist_ok=True)
    for name in ["cp", "mv", "rm", "mkdir", "mktemp", "chmod", "sync", "flock", "realpath"]:
        (tools / name).write_text(STAND_IN.format(shutil.which(name)))
        (tools / name).chmod(0o755)
    calls = Path(TOP, "calls")
    calls.write_text("")
    env = dict(PATH=f"{tools}:{os.environ['PATH']}", CALLS=calls, FAULT=fault, FAULT_AT=str(at))
    done = subprocess.run(["sh", "-c", commands], env=env, capture_output=True, start_new_session=True)
    return done.returncode if len(calls.read_text()) >= at else None


def test_faults(commands, fault, then):
    """Whichever call fails, or meets a kill, that's reported, and a good backup can be restored."""
    for at in itertools.count(1):
        start(is_link=True)
        sh(BACK_UP)
        add("US2")
        code = with_fault(commands, fault, at)
        if code is None:
            return
        assert code != 0, (fault, at)
        good = [["US1"], ["US1", "US2"]] if commands == BACK_UP else [["US1"]]
        if fault == "fail":
            assert ids("backup") in good and ids("ix") in [["US1"], ["US1", "US2"]]
        if then == "back up":
            add("US3")
            sh(BACK_UP)
            good = [["US1", "US2", "US3"]]
        elif then == "fail again":
            os.remove("ix/segments/1")
            assert_fails(BACK_UP)
        sh(RESTORE)
        assert ids("ix") in good, (fault, at)


def test_refusals():
    """Neither script replaces what it shouldn't."""
    for spoil in ["rm -r backup", "echo > backup/segments/1", "rm -r backup; ln -s ix backup"]:
        start()
        sh(BACK_UP)
        add("US2")
        sh(spoil)
        assert_fails(RESTORE)
        assert ids("ix") == ["US1", "US2"]

    start()
    sh("mkdir backup; echo mine > backup/letter")
    assert_fails(BACK_UP)
    assert os.listdir("backup") == ["letter"]

    start()
    sh("mv ix backup; ln -s backup ix")
    assert_fails(BACK_UP)
    assert ids("ix") == ["US1"]


WRITER = """
n=0
until [ -e stop ]; do
  n=$((n + 1))
  printf '{"id": "US%s", "text": "heat sink %s"}\\n' 1 $n 2 $n | ./patents ix add -
  echo wrong | ./patents ix add -
  ./patents ix merge --all --step-bytes 20
done 2>&1 > /dev/null | grep -v -e 'line 1:' -e 'was replaced' -e "isn't an index"
"""


def test_while_writers_run():
    start(is_link=True)
    add("US2")
    writers = [subprocess.Popen(["sh", "-c", WRITER], stdout=subprocess.PIPE) for _ in range(3)]
    try:
        for _ in range(10):
            backups = [subprocess.Popen(["sh", "-c", BACK_UP]) for _ in range(2)]
            assert [backup.wait() for backup in backups] == [0, 0]
            assert run("backup", "show", "US1") == run("backup", "show", "US2")
            sh(RESTORE)
            time.sleep(0.05)
            assert ids("ix") == ids("backup") == ["US1", "US2"]
    finally:
        Path("stop").touch()
        other_errors = [writer.communicate()[0] for writer in writers]
    assert not any(other_errors), other_errors


for seed in range(24):
    test_history(seed)
test_second_backup()
test_link()
for fault in ["fail", "kill"]:
    for then in ["restore", "back up", "fail again"]:
        test_faults(BACK_UP, fault, then)
    test_faults(RESTORE, fault, "restore")
test_refusals()
test_while_writers_run()
