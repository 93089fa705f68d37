"""Run by test/full_size.sh. The runner follows the race with a pass too."""
import json
import sys
import time
import urllib.error

from built_server import TERMS, after, serving


def fill(room, refusal, add):
    """Checks that `add` works `room` times, and is then refused."""
    for number in range(room):
        add(number)
    try:
        add(room)
    except urllib.error.HTTPError as error:
        assert refusal in json.load(error)["message"]
    else:
        raise AssertionError(f"there was no refusal saying: {refusal}")


def check_full_race(ann):
    call, new_race = ann.call, ann.new_race
    race = new_race()
    call("passes/give", race_id=race, address=ann.email, terms=TERMS)

    def give(number):
        call("passes/give", race_id=race, address=f"fan{number}@example.com", terms=TERMS)

    # She passes a marker every 500 minutes, and each is logged five times, a minute apart.
    def log(number):
        marker = 200 - number % 200
        at, note = after(marker * 500 + number // 200), f"{number:05}" * 100
        call("entries/log", race_id=race, sighting={"marker_id": marker, "at": at, "note": note})

    # Each overlaps the next, and together they hide the second half of the race.
    def hide(number):
        span = {"from": after(50_100 + number * 250), "until": after(50_400 + number * 250)}
        call("stretches/add", race_id=race, details={"span": span, "reason": "", "open_to": []})

    fill(49, "up to 50 races", lambda _: new_race())
    fill(499, "up to 500 passes", give)
    fill(1000, "as many times as one person can", log)
    fill(200, "up to 200 private stretches", hide)
    fill(200, "sent 200 cheers", lambda _: call("cheers/send", race_id=race, text="Go!"))

    began = time.monotonic()
    progress = call("following/one", race_id=race)["diary"]["progress"]
    print(f"A follower's figures took {(time.monotonic() - began) * 1000:.0f} ms.")
    assert [split["at"] for split in progress["splits"]] == [after(n * 500) for n in range(1, 101)]
    assert progress["finish"] == {"estimated": after(100_000)}, progress["finish"]

    # Now she rests for 100 minutes at every marker, so each stage but the first takes 400.
    ann.make_camps(race, lambda marker: marker * 500 + 100)
    progress = call("following/one", race_id=race)["diary"]["progress"]
    assert [split["running"] for split in progress["splits"]] == [100 + n * 400 for n in range(1, 101)]
    assert len(progress["stages"]) == 200
    assert progress["finish"] == {"estimated": after(199 * 500 + 100 + 401)}, progress["finish"]
    call("races/delete", race_id=race)


with serving(sys.argv[1]) as join:
    check_full_race(join("ann@example.com"))
