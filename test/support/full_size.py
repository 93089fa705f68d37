"""Run by test/full_size.sh. The admin is the runner, and follows the race with a pass too."""
import datetime
import json
import socket
import subprocess
import sys
import tempfile
import time
import urllib.error
import urllib.request
import uuid

EMAIL, PASSWORD = "ann@example.com", "a-long-password"
START = datetime.datetime(2020, 3, 1)
TERMS = {"name": "Fan", "kind": "family", "delay": 60, "last_day": "2999-01-01", "shows_notes": True}

with socket.socket() as spare:
    spare.bind(("127.0.0.1", 0))
    PORT = spare.getsockname()[1]

browser = urllib.request.build_opener(
    urllib.request.HTTPCookieProcessor(), urllib.request.ProxyHandler({})
)


def call(path, **arguments):
    headers = {"content-type": "application/json", "idempotency-key": str(uuid.uuid4())}
    url = f"http://127.0.0.1:{PORT}/_calls/{path}"
    request = urllib.request.Request(url, json.dumps(arguments).encode(), headers)
    with browser.open(request, timeout=30) as reply:
        return json.loads(reply.read() or "null")


def fill(room, refusal, add):
    """Checks that `add` works `room` times, and is then refused."""
    for number in range(room):
        add(number)
    try:
        add(room)
    except urllib.error.HTTPError as error:
        assert refusal in json.load(error)["message"]
    else:
        raise AssertionError(f"there was no refusal saying: {refusal}")


def after(minutes):
    return (START + datetime.timedelta(minutes=minutes)).isoformat(timespec="minutes")


def new_race():
    details = {"name": "Long", "start": after(0), "utc_offset": 0}
    return call("races/create", details=details, distance=10_000, spacing=50)


def check_full_race():
    race = new_race()
    call("passes/give", race_id=race, address=EMAIL, terms=TERMS)

    def give(number):
        call("passes/give", race_id=race, address=f"fan{number}@example.com", terms=TERMS)

    # She passes a marker every 500 minutes, and each is logged five times, a minute apart.
    def log(number):
        marker = 200 - number % 200
        at, note = after(marker * 500 + number // 200), f"{number:05}" * 100
        call("entries/log", race_id=race, sighting={"marker_id": marker, "at": at, "note": note})

    # Each overlaps the next, and together they hide the second half of the race.
    def hide(number):
        span = {"from": after(50_100 + number * 250), "until": after(50_400 + number * 250)}
        call("stretches/add", race_id=race, details={"span": span, "reason": "", "open_to": []})

    fill(49, "up to 50 races", lambda _: new_race())
    fill(499, "up to 500 passes", give)
    fill(1000, "as many times as one person can", log)
    fill(200, "up to 200 private stretches", hide)
    fill(200, "sent 200 cheers", lambda _: call("cheers/send", race_id=race, text="Go!"))

    began = time.monotonic()
    progress = call("following/one", race_id=race)["diary"]["progress"]
    print(f"A follower's figures took {(time.monotonic() - began) * 1000:.0f} ms.")
    assert [split["at"] for split in progress["splits"]] == [after(n * 500) for n in range(1, 101)]
    assert progress["finish"] == {"estimated": after(100_000)}, progress["finish"]
    call("races/delete", race_id=race)


def wait_for_server():
    for _ in range(300):
        try:
            return browser.open(f"http://127.0.0.1:{PORT}/healthz", timeout=5).close()
        except OSError:
            time.sleep(0.1)
    raise AssertionError("the server didn't start")


with tempfile.TemporaryDirectory() as data:
    settings = {"PORT": str(PORT), "DATA": data, "ADMIN_EMAIL": EMAIL, "ADMIN_PASSWORD": PASSWORD}
    with subprocess.Popen([sys.argv[1]], env=settings, stderr=subprocess.DEVNULL) as server:
        try:
            wait_for_server()
            call("account/sign_in", email=EMAIL, password=PASSWORD)
            check_full_race()
        finally:
            server.terminate()
