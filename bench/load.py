"""Times builds of rotcheck on a home archive, and checks that they give the same answers.

    python3 bench/load.py make DIR              # takes 15 GB, which should fit in the cache
    python3 bench/load.py time DIR PROGRAM...

DIR/before has 500,000 documents, 600 photos and four videos. DIR/after is the same archive once
50,000 files were moved, 3,000 edited, 1,500 copied, 1,500 deleted and 50 silently damaged.
"""
import hashlib
import os
import random
import shutil
import statistics
import subprocess
import sys
import time
from pathlib import Path

WORDS = """letters taxes school travel house work recipes music
    family garden projects notes scans bank health misc""".split()
FOLDERS = [
    f"{WORDS[a]}-{a}/{2000 + b}-{WORDS[b + 3]}/{WORDS[c + 5]}-{c:02}/{WORDS[d % 16]}-{d:02}"
    for a in range(10) for b in range(10) for c in range(10) for d in range(20)
]
ROUNDS = 5
rng = random.Random(1)


def write(path, size):
    path.parent.mkdir(parents=True, exist_ok=True)
    with open(path, "wb") as file:
        for done in range(0, size, 1 << 20):
            file.write(rng.randbytes(min(size - done, 1 << 20)))


def rot(path):
    stat = path.stat()
    data = bytearray(path.read_bytes())
    data[rng.randrange(len(data))] ^= 1
    path.write_bytes(data)
    os.utime(path, ns=(stat.st_atime_ns, stat.st_mtime_ns))


def make(top):
    before, after = top / "before", top / "after"
    documents = [
        f"{folder}/{rng.choice(WORDS)}-{rng.randrange(10**6):06}-{i:02}.txt"
        for folder in FOLDERS for i in range(25)
    ]
    for name in documents:
        write(before / name, int(128 * 128 ** (rng.random() ** 1.5)))
    for i in range(600):
        write(before / f"photos/{2010 + i // 50}/IMG_{i:04}.jpg", rng.randrange(2 << 20, 8 << 20))
    for i in range(4):
        write(before / f"videos/{i}.mp4", 500_000_000)

    subprocess.run(["cp", "-a", before, after], check=True)
    chosen = [after / name for name in rng.sample(documents, 6050)]
    for path in chosen[:3000]:
        path.write_bytes(path.read_bytes() + b"more text")
    for path in chosen[3000:4500]:
        shutil.copyfile(path, f"{path}.copy")
    for path in chosen[4500:6000]:
        path.unlink()
    for path in chosen[6000:]:
        rot(path)
    (after / "moved").mkdir()
    parents = sorted({Path(folder).parent for folder in FOLDERS})
    for i, parent in enumerate(rng.sample(parents, 100)):
        (after / parent).rename(after / f"moved/{parent.name}-{i}")
    os.sync()


def run(program, command, folder):
    """Returns the seconds, the peak megabytes, and all that the command answered."""
    peak, report = folder.parent / "peak", folder.parent / "report"
    with open(report, "wb") as out:
        start = time.monotonic()
        timed = ["time", "-qf", "%M", "-o", peak, program, command, folder]
        code = subprocess.run(timed, stdout=out).returncode
        seconds = time.monotonic() - start
    sums = [hashlib.sha1(path.read_bytes()).digest() for path in (report, folder / ".rotcheck")]
    return seconds, int(peak.read_text()) / 1000, (code, sums)


def play(top, program):
    before, after = top / "before", top / "after"
    (before / ".rotcheck").unlink(missing_ok=True)
    results = [run(program, "init", before), run(program, "scan", before)]
    shutil.copyfile(before / ".rotcheck", after / ".rotcheck")
    os.sync()
    return results + [run(program, "check", after), run(program, "scan", after)]


def compare(top, programs):
    rounds = [[play(top, program) for program in programs] for _ in range(ROUNDS)]
    for step, name in enumerate(["init", "scan", "check after", "scan after"]):
        cells = []
        for p, program in enumerate(programs):
            seconds, peaks, answers = zip(*(each[p][step] for each in rounds))
            assert all(answer == rounds[0][0][step][2] for answer in answers), (program, name)
            cells.append(f"{statistics.median(seconds):6.2f} s {max(peaks):4.0f} MB")
        print(f"{name:12}", "  ".join(cells))


if __name__ == "__main__":
    if sys.argv[1] == "make":
        make(Path(sys.argv[2]))
    else:
        compare(Path(sys.argv[2]), sys.argv[3:])
