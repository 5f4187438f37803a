"""Serves the built page and drives it in Chromium, for the scripts beside this file."""
import contextlib, functools, http.server, itertools, json, os, shutil, signal, subprocess, tempfile, threading, time


class Chromium:
    def __init__(self, profile):
        program = os.environ.get("CHROME_PATH") or shutil.which("chromium")
        flags = ["--headless", "--remote-debugging-pipe", f"--user-data-dir={profile}"]
        if os.geteuid() == 0:
            flags.append("--no-sandbox")  # It won't start as root otherwise.

        # It reads commands from descriptor 3, and answers on 4.
        self.process = subprocess.Popen(
            ["sh", "-c", 'exec "$@" 3<&0 4>&1 >/dev/null 2>&1', "sh", program, *flags],
            stdin=subprocess.PIPE,
            stdout=subprocess.PIPE,
        )
        self.ids, self.session = itertools.count(1), {}

    def call(self, method, **params):
        request = {"id": next(self.ids), "method": method, "params": params, **self.session}
        self.process.stdin.write(json.dumps(request).encode() + b"\0")
        self.process.stdin.flush()
        while True:
            reply = json.loads(b"".join(iter(lambda: self.process.stdout.read(1).strip(b"\0"), b"")))
            if reply.get("id") == request["id"]:
                return reply["result"]

    def evaluate(self, code):
        return self.call("Runtime.evaluate", expression=code)["result"].get("value")

    def open(self, address):
        target = self.call("Target.createTarget", url="about:blank")
        self.session = self.call("Target.attachToTarget", flatten=True, **target)
        self.call("Page.navigate", url=address)
        while not self.evaluate("!!document.querySelector('#sheet')"):
            time.sleep(0.1)

    def settle(self):
        self.call("Runtime.evaluate", expression="new Promise(requestAnimationFrame)", awaitPromise=True)

    def run_edit_command(self, command):
        """Runs one of the browser's own editing commands, such as "undo", as its menus would."""
        # DevTools only takes a command along with a key. Nothing listens for F13, so the page's
        # shortcuts can't step in, as they would for Ctrl+Z.
        self.call("Input.dispatchKeyEvent", type="keyDown", key="F13", commands=[command])
        self.settle()

    def press(self, key, modifiers):
        for kind in ["rawKeyDown", "keyUp"]:
            code = ord(key.upper())
            self.call("Input.dispatchKeyEvent", type=kind, key=key, windowsVirtualKeyCode=code, modifiers=modifiers)
        self.settle()

    def type(self, text):
        self.call("Input.insertText", text=text)
        self.settle()

    def click(self, label):
        found = self.evaluate(f"""{{
            const buttons = (document.querySelector('dialog') ?? document).querySelectorAll('button, [role]')
            const button = [...buttons].find(it => it.textContent.trim() == {json.dumps(label)})
            button.focus(); button.click(); true }}""")
        assert found, f"there's no {label} to click"
        self.settle()

    def all_storage(self):
        """Everything that the page has saved, the comic included, as one text to compare."""
        return self.evaluate("JSON.stringify(Object.entries(localStorage).sort())")


def give_up(*_):
    raise TimeoutError("Chromium didn't answer")


@contextlib.contextmanager
def open_page():
    signal.signal(signal.SIGALRM, give_up)
    signal.alarm(400)
    files = functools.partial(http.server.SimpleHTTPRequestHandler, directory=os.environ["SITE"])
    server = http.server.ThreadingHTTPServer(("127.0.0.1", 0), files)
    threading.Thread(target=server.serve_forever, daemon=True).start()
    profile = tempfile.mkdtemp()
    browser = Chromium(profile)
    try:
        browser.open(f"http://127.0.0.1:{server.server_port}/")
        yield browser
    finally:
        browser.process.terminate()
        browser.process.wait()
        shutil.rmtree(profile, ignore_errors=True)
