#!/usr/bin/env python3
"""Has Chromium save real files, since a page test is handed a download whatever its name is."""
import pathlib, tempfile, time
from chromium import open_page

# These take from one to four bytes a character, and the last three join several into one sign.
SIGNS = ["A", "é", "灯", "😀", "a/", "To the letterer. ", "e" + "\u0301" * 40, "🇬🇧", "👩\u200d👩\u200d👧\u200d👦"]
ODD = ["", " ", "\u3000", "...", ".hidden", "CON", '\\/:*?"<>|', "%00", "\u202eevil", "a.exe"]
TITLES = ODD + [sign * count for sign in SIGNS for count in [50, 300]]


def wait_for(find, failure):
    for _ in range(200):
        if found := find():
            return found
        time.sleep(0.1)
    raise AssertionError(failure)


def set_title(browser, title):
    browser.evaluate("{ const field = document.querySelector('[aria-label=Title]'); field.focus(); field.select() }")
    browser.run_edit_command("deleteBackward")
    browser.type(title)
    assert browser.evaluate("document.querySelector('[aria-label=Title]').value") == title


def open_file(browser, path):
    browser.click("File")
    browser.click("Paste a script or open a file…")
    field = browser.call("Runtime.evaluate", expression="document.querySelector('dialog input[type=file]')")
    browser.call("DOM.setFileInputFiles", files=[str(path)], objectId=field["result"]["objectId"])
    wait_for(lambda: browser.evaluate("!!document.querySelector('dialog.replace')"), f"{path.name} didn't open")
    browser.click("Replace")


def try_title(browser, title, folder):
    case = f"a title of {len(title)} characters that starts {ascii(title[:8])}"
    set_title(browser, title)
    saved = browser.all_storage()
    browser.call("Browser.setDownloadBehavior", behavior="allow", downloadPath=str(folder))
    browser.click("File")
    browser.click("Download a copy")
    [path] = wait_for(
        lambda: [path for path in folder.iterdir() if path.suffix == ".json" and path.stat().st_size > 0],
        f"no .json file was saved for {case}",
    )

    set_title(browser, "Another")
    open_file(browser, path)
    assert browser.all_storage() == saved, f"another comic came back for {case}"


with open_page() as chromium:
    for title in TITLES:
        with tempfile.TemporaryDirectory() as folder:
            try_title(chromium, title, pathlib.Path(folder))
