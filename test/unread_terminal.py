#!/usr/bin/env python3
# Runs the built program on a terminal that has stopped taking output, as when a connection hangs.
# Unlike a pipe, a terminal may take only part of a line.
import json, os, pty, subprocess, time

os.mkdir("in")
os.mkdir("out")
with open("in/summit.txt", "w") as file:
    file.write("Summit wind 20 kt")
bundles = [
    {"place": f"camp-{n}", "day": "2027-05-14", "issued": "2027-05-13T06:00:00Z",
     "essential": n == 0, "full": ["summit.txt" if n == 0 else "missing"]}
    for n in range(1000)
]
with open("in/bundles.json", "w") as file:
    json.dump({"bundles": bundles}, file)

screen, terminal = pty.openpty()
started = time.monotonic()
code = subprocess.call(
    [os.environ["PROGRAM"], "in", "out", "--within", "40s"],
    stdout=terminal, stderr=terminal, timeout=60,
)
elapsed = time.monotonic() - started
print(f"It exited with {code} after {elapsed:.1f} s.")
assert code == 0 and elapsed < 10
assert "Bundles here: 1 of 1000." in open("out/NOTE.txt").read()
assert os.read(screen, 100).startswith(b"abandoning camp-1 forecast")

print("Nor does it matter if the terminal goes away while a bundle is being copied.")
with open("in/huge", "w") as file:
    file.truncate(100 << 30)
with open("in/bundles.json", "w") as file:
    json.dump({"bundles": [{**bundles[1], "full": ["huge"]}]}, file)

screen, terminal = pty.openpty()
run = subprocess.Popen([os.environ["PROGRAM"], "in", "out", "--within", "3s"], stdout=terminal)
said = b""
while not said.endswith(b"\n"):
    said += os.read(screen, 100)
os.close(screen)
assert run.wait(timeout=60) == 0
