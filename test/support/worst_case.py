"""Run by test/worst_case.sh.

Anyone can make a race and give a pass to anyone, and an open screen's queries run again after every
save. So no call may take much longer than it takes to read the race's rows once.
"""
import json
import sys
import time

from built_server import TERMS, after, serving

# How many times as long as the yardstick a call may take. That's the list of stretches, which reads
# the most ids and compares none, so the limit follows the machine's speed.
MOST = 15


def fill_race(ann, crew, mum):
    race = ann.new_race()

    def give(address, kind="family"):
        return ann.call("passes/give", race_id=race, address=address, terms={**TERMS, "kind": kind})

    ids = [give(person.email, "crew") for person in crew]
    ids += [give(f"fan{number}@example.com") for number in range(499 - len(crew))]
    ids.append(give(mum.email))

    # Each marker has a split. The other times are all at the first, with notes that differ only at
    # the end.
    for number in range(1000 * len(crew)):
        marker = number + 1 if number < 200 else 1
        note = "\N{RUNNER}" * 496 + f"{number:04}"
        sighting = {"marker_id": marker, "at": after(marker), "note": note}
        crew[number // 1000].call("entries/log", race_id=race, sighting=sighting)

    # Every stretch covers every time, and is open to every pass.
    for _ in range(200):
        details = {"span": {"from": after(1), "until": after(9000)}, "reason": "", "open_to": ids}
        ann.call("stretches/add", race_id=race, details=details)

    return race, ids[-1], ids[0]


def seconds_for(person, path, **arguments):
    """The best of several, since a busy machine can only add to it."""
    body = json.dumps(arguments, separators=(",", ":")).encode()
    times = []
    for _ in range(5):
        began = time.monotonic()
        person.post(path, body)
        times.append(time.monotonic() - began)
    return min(times)


def check_offer_is_free(ann, mum, dad, race):
    """Mum has been offered the full race, and Dad is offered an empty one."""
    ann.call("passes/give", race_id=ann.new_race(), address=dad.email, terms=TERMS)
    assert [offer["race_id"] for offer in mum.call("offers/list")] == [race]
    for path in ["following/all", "offers/list"]:
        assert len(mum.post(path, b"{}")) == len(dad.post(path, b"{}")), path
        extra = seconds_for(mum, path) - seconds_for(dad, path)
        print(f"An offered race's rows added {extra * 1000:.1f} ms to {path}.")
        assert extra < seconds_for(ann, "stretches/list", race_id=race) / 2, f"too slow: {path}"


def check_speeds(ann, race, calls):
    slow = []
    for person, path, arguments in calls:
        yardstick = seconds_for(ann, "stretches/list", race_id=race)
        seconds = seconds_for(person, path, **arguments)
        print(f"{path} took {seconds * 1000:.0f} ms, or {seconds / yardstick:.1f} yardsticks.")
        if seconds > MOST * yardstick:
            slow.append(path)
    assert not slow, f"too slow: {', '.join(slow)}"


with serving(sys.argv[1]) as join:
    ann, mum = join("ann@example.com"), join("mum@example.com")
    crew = [join(f"crew{number}@example.com") for number in range(3)]
    race, mums_pass, crews_pass = fill_race(ann, crew, mum)
    check_offer_is_free(ann, mum, join("dad@example.com"), race)
    in_race = {"race_id": race}
    crew[0].call("offers/follow", race_id=race)
    spare_race = ann.new_race()
    for number in range(500):
        ann.call("passes/give", race_id=spare_race, address=f"fan{number}@example.com", terms=TERMS)

    # The list of passes has no limit but the request's, which is 2 MB.
    span = {"from": after(1), "until": after(2)}
    long_list = {"span": span, "reason": "", "open_to": [""] * 600_000}

    # Other saves wait for a mutation, so those matter most.
    calls = [
        (mum, "offers/follow", in_race),
        (mum, "following/all", {}),
        (mum, "following/one", in_race),
        (crew[0], "following/one", in_race),
        (crew[0], "following/all", {}),
        (ann, "preview/of_pass", {**in_race, "pass_id": mums_pass}),
        (ann, "preview/of_pass", {**in_race, "pass_id": crews_pass}),
        (ann, "races/mine", {}),
        (ann, "races/full_progress", in_race),
        (ann, "entries/list", in_race),
        (ann, "passes/list", in_race),
        (ann, "stretches/by_pass", in_race),
        (ann, "entries/log", {**in_race, "sighting": {"marker_id": 1, "at": after(1), "note": ""}}),
        (ann, "stretches/add", {"race_id": spare_race, "details": long_list}),
    ]

    print("With no camps:")
    check_speeds(ann, race, calls)

    # Every time is still inside its stage, so each is compared with every restart.
    print("With 199 camps:")
    setup = ann.make_camps(race, lambda marker: marker)
    assert len(ann.call("races/full_progress", race_id=race)["splits"]) == 200
    change = (ann, "races/change", {**in_race, "edited": {"was": setup, "now": setup}})
    check_speeds(ann, race, [call for call in calls if call[1] != "stretches/add"] + [change])
