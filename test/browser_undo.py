#!/usr/bin/env python3
"""Tries Chromium's own Undo and Redo, whose menus a page test has no step for."""
import functools, http.server, itertools, json, os, shutil, signal, subprocess, tempfile, threading, time

FIELDS = ["Words of line 2 of panel 1", "Speaker of line 1 of panel 1", "What panel 1 shows", "Title"]

# The buttons that open each dialog, and whether it has a box to type in.
DIALOGS = [
    (["Ask the writer for cuts"], False),
    (["File", "Paste a script or open a file…"], True),
    (["File", "Take in a revised script…"], True),
    (["File", "Start a blank comic"], False),
]

CTRL, SHIFT = 2, 8


class Chromium:
    def __init__(self, profile):
        program = os.environ.get("CHROME_PATH") or shutil.which("chromium")
        flags = ["--headless", "--remote-debugging-pipe", f"--user-data-dir={profile}"]
        if os.geteuid() == 0:
            flags.append("--no-sandbox")  # It won't start as root otherwise.

        # It reads commands from descriptor 3, and answers on 4.
        self.process = subprocess.Popen(
            ["sh", "-c", 'exec "$@" 3<&0 4>&1 >/dev/null 2>&1', "sh", program, *flags],
            stdin=subprocess.PIPE,
            stdout=subprocess.PIPE,
        )
        self.ids, self.session = itertools.count(1), {}

    def call(self, method, **params):
        request = {"id": next(self.ids), "method": method, "params": params, **self.session}
        self.process.stdin.write(json.dumps(request).encode() + b"\0")
        self.process.stdin.flush()
        while True:
            reply = json.loads(b"".join(iter(lambda: self.process.stdout.read(1).strip(b"\0"), b"")))
            if reply.get("id") == request["id"]:
                return reply["result"]

    def evaluate(self, code):
        return self.call("Runtime.evaluate", expression=code)["result"].get("value")

    def open(self, address):
        target = self.call("Target.createTarget", url="about:blank")
        self.session = self.call("Target.attachToTarget", flatten=True, **target)
        self.call("Page.navigate", url=address)
        while not self.evaluate("!!document.querySelector('#sheet')"):
            time.sleep(0.1)

    def settle(self):
        self.call("Runtime.evaluate", expression="new Promise(requestAnimationFrame)", awaitPromise=True)

    def choose(self, command):
        self.call("Input.dispatchKeyEvent", type="keyDown", key="F13", commands=[command])
        self.settle()

    def press(self, key, modifiers):
        for kind in ["rawKeyDown", "keyUp"]:
            code = ord(key.upper())
            self.call("Input.dispatchKeyEvent", type=kind, key=key, windowsVirtualKeyCode=code, modifiers=modifiers)
        self.settle()

    def type(self, text):
        self.call("Input.insertText", text=text)
        self.settle()

    def click(self, label):
        found = self.evaluate(f"""{{
            const buttons = (document.querySelector('dialog') ?? document).querySelectorAll('button, [role]')
            const button = [...buttons].find(it => it.textContent.trim() == {json.dumps(label)})
            button.focus(); button.click(); true }}""")
        assert found, f"there's no {label} to click"
        self.settle()

    def saved_comic(self):
        return self.evaluate("JSON.stringify(Object.entries(localStorage).sort())")

    def words_and_positions(self):
        return self.evaluate("""
            [...document.querySelectorAll('.script :is(input, textarea), .balloon-words')]
              .map(it => it.value ?? it.getAttribute('transform')).join('|')""")


def try_each_field(browser):
    before = browser.words_and_positions()
    for label in FIELDS:
        field = f"document.querySelector('[aria-label=\"{label}\"]')"
        browser.evaluate(f"{field}.focus(); {field}.select()")
        browser.choose("deleteBackward")
        assert browser.words_and_positions() != before, f"{label} wasn't emptied"
        browser.choose("undo")
        assert browser.words_and_positions() == before, f"Undo in {label} didn't restore everything"
        is_undone = browser.evaluate("document.querySelector('[aria-label=Undo]').matches(':disabled, [aria-disabled=true]')")
        assert is_undone, f"Undo in {label} was taken for an edit"


def type_and_fix_cuts(browser, label):
    """Leaves a field's typing for the browser to undo, and fixed cuts that more typing would drop."""
    browser.click("Page 1")
    browser.evaluate("document.querySelector('[aria-label=\"Face of ODO in panel 1\"]').focus()")
    browser.settle()
    browser.evaluate(f"document.querySelector('[aria-label=\"{label}\"]').focus()")
    before = browser.saved_comic()
    browser.type("o")
    assert browser.saved_comic() != before, f"{label} wasn't typed in"

    # This outlasts the field's removal from the page, as the field's own handlers might.
    browser.evaluate("window.edits = 0; document.activeElement.addEventListener('input', () => edits++)")
    for button in ["Ask the writer for cuts", "Copy note", "Close"]:
        browser.click(button)


def try_dialog(browser, buttons, has_box, case):
    for button in buttons:
        browser.click(button)
    assert browser.evaluate("!!document.querySelector('dialog[open]')"), f"{case}: it didn't open"
    comic, box = browser.saved_comic(), "document.querySelector('dialog textarea')"
    if has_box:
        browser.evaluate(f"{box}.select()")
        browser.type("x")

    ways = [
        (lambda: browser.choose("undo"), lambda: browser.choose("redo")),
        (lambda: browser.press("z", CTRL), lambda: browser.press("z", CTRL | SHIFT)),
        (lambda: browser.press("z", CTRL), lambda: browser.press("y", CTRL)),
    ]
    for has_focus in [True, False]:
        for undo, redo in ways:
            for step, is_typed in [(undo, False), (redo, True)]:
                for _ in range(2):
                    if not has_focus:
                        browser.evaluate("document.activeElement.blur()")
                    step()
                    assert browser.saved_comic() == comic, f"{case}: the comic changed"
                    assert browser.evaluate("edits") == 0, f"{case}: the field was edited"
                if has_box:
                    assert browser.evaluate(f"{box}.value") == ("x" if is_typed else ""), f"{case}: its box is wrong"
    if has_box:
        browser.choose("undo")
    browser.click("Close" if buttons == ["Ask the writer for cuts"] else "Cancel")


def try_behind_each_dialog(browser):
    browser.call("Emulation.setDeviceMetricsOverride", width=1280, height=900, deviceScaleFactor=1, mobile=False)
    while not browser.evaluate("!!document.querySelector('aside')"):
        time.sleep(0.1)

    for label in FIELDS + ["Words of line 1 of panel 4", "Whose face"]:
        for page in ["Page 1", "Page 2"]:
            type_and_fix_cuts(browser, label)
            browser.click(page)
            for buttons, has_box in DIALOGS:
                try_dialog(browser, buttons, has_box, f"{label}, then {page} and {buttons[-1]}")


def give_up(*_):
    raise TimeoutError("Chromium didn't answer")


signal.signal(signal.SIGALRM, give_up)
signal.alarm(400)
files = functools.partial(http.server.SimpleHTTPRequestHandler, directory=os.environ["SITE"])
server = http.server.ThreadingHTTPServer(("127.0.0.1", 0), files)
threading.Thread(target=server.serve_forever, daemon=True).start()
profile = tempfile.mkdtemp()
chromium = Chromium(profile)
try:
    chromium.open(f"http://127.0.0.1:{server.server_port}/")
    try_each_field(chromium)
    try_behind_each_dialog(chromium)
finally:
    chromium.process.terminate()
    chromium.process.wait()
    shutil.rmtree(profile, ignore_errors=True)
