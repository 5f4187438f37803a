#!/usr/bin/env python3
"""Tries the Undo in Chromium's own menus, which a page test has no step for."""
import functools, http.server, itertools, json, os, shutil, signal, subprocess, tempfile, threading, time

FIELDS = ["Words of line 2 of panel 1", "Speaker of line 1 of panel 1", "What panel 1 shows", "Title"]


class Chromium:
    def __init__(self, profile):
        program = os.environ.get("CHROME_PATH") or shutil.which("chromium")
        flags = ["--headless", "--remote-debugging-pipe", f"--user-data-dir={profile}"]
        if os.geteuid() == 0:
            flags.append("--no-sandbox")  # It won't start as root otherwise.

        # It reads commands from descriptor 3, and answers on 4.
        self.process = subprocess.Popen(
            ["sh", "-c", 'exec "$@" 3<&0 4>&1 >/dev/null 2>&1', "sh", program, *flags],
            stdin=subprocess.PIPE,
            stdout=subprocess.PIPE,
        )
        self.ids, self.session = itertools.count(1), {}

    def call(self, method, **params):
        request = {"id": next(self.ids), "method": method, "params": params, **self.session}
        self.process.stdin.write(json.dumps(request).encode() + b"\0")
        self.process.stdin.flush()
        while True:
            reply = json.loads(b"".join(iter(lambda: self.process.stdout.read(1).strip(b"\0"), b"")))
            if reply.get("id") == request["id"]:
                return reply["result"]

    def evaluate(self, code):
        return self.call("Runtime.evaluate", expression=code)["result"].get("value")

    def open(self, address):
        target = self.call("Target.createTarget", url="about:blank")
        self.session = self.call("Target.attachToTarget", flatten=True, **target)
        self.call("Page.navigate", url=address)
        while not self.evaluate("!!document.querySelector('#sheet')"):
            time.sleep(0.1)

    def choose(self, command):
        self.call("Input.dispatchKeyEvent", type="keyDown", key="F13", commands=[command])
        self.call("Runtime.evaluate", expression="new Promise(requestAnimationFrame)", awaitPromise=True)

    def words_and_positions(self):
        return self.evaluate("""
            [...document.querySelectorAll('.script :is(input, textarea), .balloon-words')]
              .map(it => it.value ?? it.getAttribute('transform')).join('|')""")


def try_each_field(browser):
    before = browser.words_and_positions()
    for label in FIELDS:
        field = f"document.querySelector('[aria-label=\"{label}\"]')"
        browser.evaluate(f"{field}.focus(); {field}.select()")
        browser.choose("deleteBackward")
        assert browser.words_and_positions() != before, f"{label} wasn't emptied"
        browser.choose("undo")
        assert browser.words_and_positions() == before, f"Undo in {label} didn't restore everything"
        is_undone = browser.evaluate("document.querySelector('[aria-label=Undo]').matches(':disabled, [aria-disabled=true]')")
        assert is_undone, f"Undo in {label} was taken for an edit"


def give_up(*_):
    raise TimeoutError("Chromium didn't answer")


signal.signal(signal.SIGALRM, give_up)
signal.alarm(180)
files = functools.partial(http.server.SimpleHTTPRequestHandler, directory=os.environ["SITE"])
server = http.server.ThreadingHTTPServer(("127.0.0.1", 0), files)
threading.Thread(target=server.serve_forever, daemon=True).start()
profile = tempfile.mkdtemp()
chromium = Chromium(profile)
try:
    chromium.open(f"http://127.0.0.1:{server.server_port}/")
    try_each_field(chromium)
finally:
    chromium.process.terminate()
    chromium.process.wait()
    shutil.rmtree(profile, ignore_errors=True)
