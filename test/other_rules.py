#!/usr/bin/env python3
"""Writes some evenings down, and reads them in copies of the game that each have one edit.

A copy has to refuse just those evenings that its edit makes into different ones.
"""
import re
import shutil
import subprocess
import sys
import tempfile
from pathlib import Path

EVENINGS = {
    "tea": "dishwasher-1-g",
    "tea and bed": "dishwasher-1-gi",
    "base": "dishwasher-1-k",
    "base and bed": "dishwasher-1-ki",
    # Robin glares at you about the left side.
    "blamed": "dishwasher-1-aapawaa",
    # Robin owns up and drops a screw, over a second cup that finds the warmth already at 10.
    "two teas": "dishwasher-1-kasgAaag",
    # You tape Robin's left side.
    "taped": "dishwasher-1-kasaAr",
    # You tape the shelf during the phone call, and Robin never sees it, or finds it.
    "kept": "dishwasher-1-aaoaxaza",
    "found": "dishwasher-1-aaoaxazaaa",
    # Robin comes back to find the shelf gone, and is later shown your tape on it.
    "gap": "dishwasher-1-gaaoaaaAya",
    "gap and tape": "dishwasher-1-gaaoaaaAyahxz5",
}
WITH_TEA = {"tea", "tea and bed", "two teas", "gap", "gap and tape"}
WITH_BED = {"tea and bed", "base and bed"}
WITH_SPILL = {"two teas", "gap", "gap and tape"}
WITH_TAPE = {"taped", "kept", "found", "gap and tape"}
WITH_PARTS = set(EVENINGS) - {"tea", "tea and bed"}

# Each has a file, a pattern, what to put in its place, and the evenings that this changes.
EDITS = [
    # The meters.
    ("rules/mood", r"(first_tea +\| )2", r"\g<1>3", WITH_TEA),
    ("rules/mood", r"(first_tea +\| 2 +\| )-1", r"\g<1>-2", WITH_TEA),
    ("rules/mood", r"(second_tea +\| )1", r"\g<1>2", set()),
    # The events.
    ("rules/clock", r"tea_minutes = 15", "tea_minutes = 10", WITH_TEA),
    ("rules/teamwork", r"if not is_helped \{ wardrobe.spill_screw\(\) \}", "", WITH_SPILL),
    ("rules/wardrobe", r"screws_left_out = 2", "screws_left_out = 1", WITH_TAPE),
    ("rules/partner", r" \| :go_to_bed => :watch", " => :watch; :go_to_bed => :nod", WITH_BED),
    ("rules/reactions", r"=> :stonewalled", "=> :work_wasted", {"blamed"}),
    ("rules/booklet", r"\{ :a \} else \{ :b \},", "{ :b } else { :a },", WITH_PARTS),
    # The blame, which only counts once there's a snag, or a secret comes out.
    ("rules/blame", r"(:fitted\(_, _, :you\) => :you)\(evidence\)", r"\1(0)", {"blamed", "found"}),
    ("rules/blame", r"frame.partner_came_back and", "false and", {"gap and tape"}),
    # A secret, which only counts once it comes out.
    ("rules/mood", r"(deceived +\| )-3", r"\g<1>-2", {"found"}),
    # The ending, which only counts once the evening is over.
    ("rules/endings", r"0\.\.=3 => :cold\n  4", "0..=4 => :cold\n  5", {"base and bed"}),
    # New wording, new drawing and a new feeling that nobody has yet.
    ("rules/mood", r"just how they like it", "milk, no sugar", set()),
    ("rules/parts", r'"base"', '"plinth"', set()),
    ("rules/booklet", r"gentle_angle = 40", "gentle_angle = 30", set()),
    ("rules/mood", r"\n  supported ", '\n  bored | 0 | 0 | "bored"\n  supported ', set()),
]


def evaluate(project, expression):
    """Returns the text that a Stet expression gives there."""
    command = ["stet", "eval", "-v", "site/src/rules/played.stet", expression]
    run = subprocess.run(command, cwd=project, capture_output=True, text=True)
    found = re.search(r'=> "(.*)"$', run.stdout, re.MULTILINE)
    if not found:
        sys.exit(f"stet eval gave no answer:\n{run.stdout}{run.stderr}")
    return found[1]


def for_each(project, texts, expression):
    listed = ", ".join(f'"{text}"' for text in texts)
    return evaluate(project, f'[{listed}].map(text => {expression}).join(" ")').split()


def refused_after(file, pattern, replacement, written):
    with tempfile.TemporaryDirectory() as folder:
        shutil.copy("package.stet", folder)
        shutil.copytree("site", f"{folder}/site", ignore=shutil.ignore_patterns("dist", "*.tests"))
        path = Path(folder, "site/src", f"{file}.stet")
        edited, count = re.subn(pattern, replacement, path.read_text())
        if count != 1:
            sys.exit(f"{file}.stet has {count} matches for {pattern}, so that edit needs rewriting")
        path.write_text(edited)
        answers = for_each(folder, written, '"{read_played(text) is none}"')
    return {name for name, answer in zip(EVENINGS, answers, strict=True) if answer == "true"}


written = for_each(".", EVENINGS.values(), 'read_played(text)?.text() else panic("it reads")')
failures = 0
for file, pattern, replacement, changed in EDITS:
    refused = refused_after(file, pattern, replacement, written)
    if refused != changed:
        failures += 1
        print(f"{file}, {pattern}: refused {sorted(refused)}, and not {sorted(changed)}")

print(f"{failures} of {len(EDITS)} edits went wrong")
sys.exit(1 if failures else 0)
