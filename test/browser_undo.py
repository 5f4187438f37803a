#!/usr/bin/env python3
"""Tries Chromium's own Undo and Redo, whose menus a page test has no step for."""
import time
from chromium import open_page

FIELDS = ["Words of line 2 of panel 1", "Speaker of line 1 of panel 1", "What panel 1 shows", "Title"]

# The buttons that open each dialog, and whether it has a box to type in.
DIALOGS = [
    (["Ask the writer for cuts"], False),
    (["File", "Paste a script or open a file…"], True),
    (["File", "Take in a revised script…"], True),
    (["File", "Start a blank comic"], False),
]

CTRL, SHIFT = 2, 8


def words_and_positions(browser):
    return browser.evaluate("""
        [...document.querySelectorAll('.script :is(input, textarea), .balloon-words')]
          .map(it => it.value ?? it.getAttribute('transform')).join('|')""")


def try_each_field(browser):
    before = words_and_positions(browser)
    for label in FIELDS:
        field = f"document.querySelector('[aria-label=\"{label}\"]')"
        browser.evaluate(f"{field}.focus(); {field}.select()")
        browser.run_edit_command("deleteBackward")
        assert words_and_positions(browser) != before, f"{label} wasn't emptied"
        browser.run_edit_command("undo")
        assert words_and_positions(browser) == before, f"Undo in {label} didn't restore everything"
        is_undone = browser.evaluate("document.querySelector('[aria-label=Undo]').matches(':disabled, [aria-disabled=true]')")
        assert is_undone, f"Undo in {label} was taken for an edit"


def type_and_fix_cuts(browser, label):
    """Leaves a field's typing for the browser to undo, and fixed cuts that more typing would drop."""
    browser.click("Page 1")
    browser.evaluate("document.querySelector('[aria-label=\"Face of ODO in panel 1\"]').focus()")
    browser.settle()
    browser.evaluate(f"document.querySelector('[aria-label=\"{label}\"]').focus()")
    before = browser.all_storage()
    browser.type("o")
    assert browser.all_storage() != before, f"{label} wasn't typed in"

    # This outlasts the field's removal from the page, as the field's own handlers might.
    browser.evaluate("window.edits = 0; document.activeElement.addEventListener('input', () => edits++)")
    for button in ["Ask the writer for cuts", "Copy note", "Close"]:
        browser.click(button)


def try_dialog(browser, buttons, has_box, case):
    for button in buttons:
        browser.click(button)
    assert browser.evaluate("!!document.querySelector('dialog[open]')"), f"{case}: it didn't open"
    saved, box = browser.all_storage(), "document.querySelector('dialog textarea')"
    if has_box:
        browser.evaluate(f"{box}.select()")
        browser.type("x")

    ways = [
        (lambda: browser.run_edit_command("undo"), lambda: browser.run_edit_command("redo")),
        (lambda: browser.press("z", CTRL), lambda: browser.press("z", CTRL | SHIFT)),
        (lambda: browser.press("z", CTRL), lambda: browser.press("y", CTRL)),
    ]
    for has_focus in [True, False]:
        for undo, redo in ways:
            for step, is_typed in [(undo, False), (redo, True)]:
                for _ in range(2):
                    if not has_focus:
                        browser.evaluate("document.activeElement.blur()")
                    step()
                    assert browser.all_storage() == saved, f"{case}: the comic changed"
                    assert browser.evaluate("edits") == 0, f"{case}: the field was edited"
                if has_box:
                    assert browser.evaluate(f"{box}.value") == ("x" if is_typed else ""), f"{case}: its box is wrong"
    if has_box:
        browser.run_edit_command("undo")
    browser.click("Close" if buttons == ["Ask the writer for cuts"] else "Cancel")


def try_behind_each_dialog(browser):
    browser.call("Emulation.setDeviceMetricsOverride", width=1280, height=900, deviceScaleFactor=1, mobile=False)
    while not browser.evaluate("!!document.querySelector('aside')"):
        time.sleep(0.1)

    for label in FIELDS + ["Words of line 1 of panel 4", "Whose face"]:
        for page in ["Page 1", "Page 2"]:
            type_and_fix_cuts(browser, label)
            browser.click(page)
            for buttons, has_box in DIALOGS:
                try_dialog(browser, buttons, has_box, f"{label}, then {page} and {buttons[-1]}")


with open_page() as chromium:
    try_each_field(chromium)
    try_behind_each_dialog(chromium)
