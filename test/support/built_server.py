"""Starts the built server for a script, and calls it as the page would."""
import contextlib
import datetime
import functools
import json
import pathlib
import re
import shutil
import socket
import subprocess
import tempfile
import time
import urllib.request
import uuid

PASSWORD = "a-long-password"
START = datetime.datetime(2020, 3, 1)
TERMS = {"name": "Fan", "kind": "family", "delay": 60, "last_day": "2999-01-01", "shows_notes": True}


def after(minutes):
    return (START + datetime.timedelta(minutes=minutes)).isoformat(timespec="minutes")


def wait_for(what, look):
    for _ in range(300):
        with contextlib.suppress(OSError):
            if found := look():
                return found
        time.sleep(0.1)
    raise AssertionError(f"there was no sign of {what}")


class Person:
    """Someone who has joined, by the code that the server prints in place of a mail."""

    def __init__(self, url, log, email, has_account=False):
        self.url, self.email = url, email
        self.browser = urllib.request.build_opener(
            urllib.request.HTTPCookieProcessor(), urllib.request.ProxyHandler({})
        )
        if has_account:
            self.call("account/sign_in", email=email, password=PASSWORD)
            return
        form = {"name": "Ann", "email": email, "password": PASSWORD}
        self.call("account/join", **form, code=None)
        mail = re.compile(rf'to "{re.escape(email)}".*?mail: +([\w-]+)$', re.S | re.M)
        code = wait_for("a code to join", lambda: mail.search(log.read_text()))[1]
        self.call("account/join", **form, code=code)

    def post(self, path, body):
        headers = {"content-type": "application/json", "idempotency-key": str(uuid.uuid4())}
        request = urllib.request.Request(f"{self.url}/_calls/{path}", body, headers)
        with self.browser.open(request, timeout=30) as reply:
            return reply.read()

    def call(self, path, **arguments):
        return json.loads(self.post(path, json.dumps(arguments).encode()) or "null")

    def new_race(self):
        """It has 200 markers, which is the most that a race can."""
        details = {"name": "Long", "start": after(0), "utc_offset": 0}
        return self.call("races/create", details=details, distance=10_000, spacing=50)

    def make_camps(self, race, restart_of):
        """Makes every marker but the finish a camp. `restart_of` gives its minute, from its id."""
        was = self.call("races/setup", race_id=race)
        *others, finish = was["markers"]
        camps = [{**it, "camp": {"restart": after(restart_of(it["id"]))}} for it in others]
        now = {**was, "markers": camps + [finish]}
        return self.call("races/change", race_id=race, edited={"was": was, "now": now})


@contextlib.contextmanager
def serving(program, archive=None):
    """Gives a function that takes an address, and returns a Person who has it.

    The server starts empty, or on the data that's in `archive`.
    """
    with socket.socket() as spare:
        spare.bind(("127.0.0.1", 0))
        port = spare.getsockname()[1]

    with tempfile.TemporaryDirectory() as folder:
        log = pathlib.Path(folder, "log")
        settings = {"PORT": str(port), "DATA": f"{folder}/data", "SMTP": "log"}
        if archive:
            shutil.unpack_archive(archive, settings["DATA"])
        with log.open("w") as out, subprocess.Popen([program], env=settings, stderr=out) as server:
            try:
                wait_for("the server", lambda: socket.create_connection(("127.0.0.1", port))).close()
                yield functools.partial(Person, f"http://127.0.0.1:{port}", log)
            finally:
                server.terminate()
