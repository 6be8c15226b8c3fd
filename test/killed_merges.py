#!/usr/bin/env python3
"""Kills real merges of about 60 MB of filings, amends, dates and withdraws documents in between,
and compares searches, during the merges and after them, with a plain scan of the latest texts."""
import itertools, json, os, random, subprocess, time

PROGRAM = os.environ["PROGRAM"]
PHRASES = ["w0 w1", "w3 w0 w0", "w40 w2", "w9000"]
rng = random.Random(1)
vocabulary = [f"w{rank}" for rank in range(100_000)]
weights = list(itertools.accumulate(1 / (rank + 1) for rank in range(len(vocabulary))))
# For each live id, the offsets at which each phrase occurs in its latest text.
offsets = {}
dates = {}


def run(*arguments, input=None):
    done = subprocess.run([PROGRAM, "ix", *arguments], input=input, capture_output=True, text=True)
    assert (done.returncode, done.stderr) == (0, ""), (arguments, done.returncode, done.stderr)
    return done.stdout


def scan(text, phrase):
    padded, found, at = f" {text} ", [], -1
    while (at := padded.find(f" {phrase} ", at + 1)) >= 0:
        found.append(at)
    return found


def add(ids):
    lines = []
    for id in ids:
        text = " ".join(rng.choices(vocabulary, cum_weights=weights, k=rng.randint(1, 8000)))
        offsets[id] = {phrase: scan(text, phrase) for phrase in PHRASES}
        lines.append(json.dumps({"id": id, "text": text}))
    run("add", "-", input="\n".join(lines))


def date(ids):
    dates.update((id, f"{rng.randint(1990, 2020)}-06-01") for id in ids)
    run("add", "-", input="\n".join(json.dumps({"id": id, "date": dates[id]}) for id in ids))


def check_dates():
    listed = sorted((dates.get(id, "undated"), id) for id in offsets if offsets[id]["w0 w1"])
    expected = [[id, day] for day, id in listed if day == "undated" or day < "2010-06-01"]
    printed = run("search", "w0 w1", "--count", "--before", "2010-06-01")
    assert [line.split("\t")[:2] for line in printed.splitlines()] == expected


def check_search(phrase):
    expected = [[id, str(at)] for id in sorted(offsets) for at in offsets[id][phrase]]
    assert [line.split("\t")[:2] for line in run("search", phrase).splitlines()] == expected, phrase


def saved_word():
    last_line = run("status").splitlines()[-1]
    return last_line.split('"')[1] if "after the word" in last_line else None


run("create")
for day in range(4):
    add(f"US{day}-{n}" for n in range(800))

# Small steps make the merge last, so that the kills land all through it.
MERGE = ["merge", "--all", "--step-bytes", "100000"]
while saved_word() is None:
    run(*MERGE, "--steps", "50")

for _ in range(10):
    before = saved_word()
    if before is None:
        break
    merge = subprocess.Popen([PROGRAM, "ix", *MERGE, "--steps", "20"], stdout=subprocess.DEVNULL)
    time.sleep(rng.uniform(0, 0.03))
    merge.kill()
    merge.wait()
    after = saved_word()
    assert after is None or after >= before, (before, after)

    amended, withdrawn = rng.sample(sorted(offsets), 2)
    add([amended])
    run("withdraw", withdrawn)
    del offsets[withdrawn]
    date(rng.sample(sorted(offsets), 300))
    check_search(rng.choice(PHRASES))
    check_dates()

word = saved_word()
with subprocess.Popen([PROGRAM, "ix", *MERGE], stdout=subprocess.PIPE, text=True) as merge:
    while merge.poll() is None:
        check_search("w9000")
    first_line = merge.stdout.readline()
assert merge.returncode == 0
assert word is None or first_line.endswith(f'after the word "{word}"\n'), first_line

for phrase in PHRASES:
    check_search(phrase)
check_dates()
run("check")
assert len(os.listdir("ix/segments")) == 1
assert run("status").startswith(f"{len(offsets):,} documents")
