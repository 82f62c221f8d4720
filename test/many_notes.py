#!/usr/bin/env python3
"""The finder answers within a quarter of a second, on 3,000 files with five of the longest notes."""
import contextlib
import http.client
import json
import os
import re
import subprocess
import time
import uuid
from concurrent.futures import ThreadPoolExecutor

PORT = int(os.environ["PORT"])
FILES = 3000

# Each is for a register of its own. Notes that are all in an Indian script, with letters to respell
# and invisible marks, take the longest. Each ends in a word as it's written, and as it's typed.
LANGUAGES = [
    ("Check the “road” width, and the రహదారి plan. ", "word", "word"),
    ("\u095bमीन का न\u200dक्शा और चौ\u095cाई WP 22 देखें। ✅ ", "स\u200d\u095cक", "स\u0921\u093cक"),
    ("स\u200d\u095cकों ", "\u095bमीन", "\u091c\u093cमीन"),
    ("க\u0bc6\u0bbeட்டை சாலையின்\u200c அகலம், ", "ப\u0bc6\u0bbeது", "ப\u0bcaது"),
    ("سڑک کی\u200f چوڑائی ا\u0653باد دیکھیں ", "ا\u0653ج", "\u0622ج"),
]


class Person:
    def __init__(self):
        self.cookie = ""

    def call(self, export, **arguments):
        headers = {
            "Content-Type": "application/json",
            "Cookie": self.cookie,
            "Idempotency-Key": str(uuid.uuid4()),
            "Origin": f"http://127.0.0.1:{PORT}",
        }
        with contextlib.closing(http.client.HTTPConnection("127.0.0.1", PORT, timeout=60)) as server:
            server.request("POST", f"/_calls/{export}", json.dumps(arguments), headers)
            reply = server.getresponse()
            body = reply.read()
        assert reply.status == 200, (export, reply.status, body)
        self.cookie = reply.getheader("Set-Cookie", self.cookie).split(";")[0]
        return json.loads(body)


def signed_in(name):
    person = Person()
    person.call("account/sign_in", email=f"{name}@example.com", password="a-password")
    return person


def wait_for(pattern):
    for _ in range(600):
        with open("server.log") as log:
            if found := re.search(pattern, log.read(), re.DOTALL):
                return found
        time.sleep(0.05)
    raise TimeoutError(f"the server didn't print {pattern}")


@contextlib.contextmanager
def serving(program, folder):
    settings = {"DATA": folder, "ADMIN_EMAIL": "admin@example.com", "ADMIN_PASSWORD": "a-password", "SMTP": "log"}
    with open("server.log", "w") as log:
        server = subprocess.Popen([program], env=os.environ | settings, stdout=log, stderr=log)
    try:
        wait_for("listening")
        yield
    finally:
        server.terminate()
        server.wait()


def fill_register(filler, written):
    """Meena and the director pass every file back and forth, and note n ends in that word and n."""
    director = signed_in("admin")
    plate = {"name": "Meena", "post": ""}
    director.call("people/invite", plate=plate, email="meena@example.com", role="clerk")
    Person().call("reset/set_password", code=wait_for(r"/reset#([\w-]+)")[1], password="a-password")
    meena = signed_in("meena")

    def open_file(n):
        return meena.call("files/open", subject=f"Plot {n}", applicant="", kind="layout", number=f"B/{n}")

    with ThreadPoolExecutor(16) as pool:
        ids = list(pool.map(open_file, range(FILES - 8)))
    ids += map(open_file, range(FILES - 8, FILES))  # in order, since the finder shows these

    def seen(move_count):
        return [{"file_id": it, "move_count": move_count} for it in ids]

    sender, recipient = meena, director
    for n in range(5):
        to = recipient.call("account/me")["officer"]["id"]
        note = f"{(filler * 200)[:998 - len(written)]} {written}{n}"
        sender.call("batches/send", files=seen(2 * n + 1), to=to, purpose="comments", note=note)
        recipient.call("batches/receive", files=seen(2 * n + 2))
        sender, recipient = recipient, sender


def check_finder(written, word):
    meena = signed_in("meena")
    newest = [f"Plot {FILES - n}" for n in range(1, 9)]
    searches = [(f"{word}0", newest), (f"{word}4", newest), (f"{word}0 {word}4", []), ("culvert", [])]
    for typed, subjects in searches:
        # The best of several, since the other tests share this machine.
        seconds = []
        for _ in range(10):
            start = time.monotonic()
            lines = meena.call("register/find", typed=typed)
            seconds.append(time.monotonic() - start)
        print(f"{typed}: {min(seconds):.3f} s")
        assert [it["cover"]["subject"] for it in lines] == subjects
        assert all(it["note"]["text"].endswith(written + typed[-1]) for it in lines)
        assert min(seconds) < 0.25


if __name__ == "__main__":
    for n, (filler, written, word) in enumerate(LANGUAGES):
        with serving(os.environ["PROGRAM"], f"data{n}"):
            fill_register(filler, written)
            check_finder(written, word)
