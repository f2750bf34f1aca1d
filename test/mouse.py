#!/usr/bin/env python3
"""Tries on the built page what a page test's mouse can't do, in real time."""
import functools
import http.server
import itertools
import json
import os
import shutil
import subprocess
import sys
import tempfile
import threading
import time

BUTTON_BITS = {"left": 1, "right": 2, "middle": 4}


class QuietHandler(http.server.SimpleHTTPRequestHandler):
    def log_message(self, *_):
        pass


class Tab:
    """A tab of Chromium, driven by its DevTools protocol."""

    def __init__(self, chromium, address):
        self.chromium, self.address = chromium, address
        self.unread, self.last_id, self.session = b"", 0, {}
        self.buttons, self.x, self.y = 0, 0, 0
        target = self.send("Target.createTarget", url=address)["targetId"]
        self.session = self.send("Target.attachToTarget", targetId=target, flatten=True)
        self.send("Emulation.setFocusEmulationEnabled", enabled=True)
        self.wait_until("document.querySelector('canvas') != null")

    def send(self, method, **params):
        self.last_id += 1
        request = {"id": self.last_id, "method": method, "params": params, **self.session}
        self.chromium.stdin.write(json.dumps(request).encode() + b"\0")
        while True:
            while b"\0" not in self.unread:
                self.unread += self.chromium.stdout.read(65536) or sys.exit("Chromium has gone")
            line, self.unread = self.unread.split(b"\0", 1)
            reply = json.loads(line)
            if reply.get("id") == self.last_id:
                assert "result" in reply, reply
                return reply["result"]

    def ask(self, script):
        reply = self.send("Runtime.evaluate", expression=script, returnByValue=True)
        assert "exceptionDetails" not in reply, reply
        return reply["result"].get("value")

    def wait_until(self, script):
        deadline = time.monotonic() + 30
        while not self.ask(script):
            assert time.monotonic() < deadline, f"it never came true that {script}"
            time.sleep(0.01)

    def visit(self, width, height, query="", is_tapping=False):
        self.send("Emulation.setDeviceMetricsOverride", width=width, height=height,
                  deviceScaleFactor=1, mobile=False)
        self.ask(f"localStorage.tapping = {json.dumps(is_tapping)}; window.isOld = true")
        self.send("Page.navigate", url=self.address + query)

        # The canvas is sized when it's first painted, so the page's script is then running.
        self.wait_until("!window.isOld && document.querySelector('canvas[width]') != null")

    def box(self, selector):
        return self.ask(f"document.querySelector({selector!r}).getBoundingClientRect().toJSON()")

    def texts(self, selector):
        return self.ask(f"[...document.querySelectorAll({selector!r})].map(it => it.textContent)")

    def prompt(self):
        return self.texts("#hold")[0]

    def mouse(self, kind, button, **more):
        self.send("Input.dispatchMouseEvent", type=kind, x=self.x, y=self.y, button=button,
                  buttons=self.buttons, **more)

    def point_at(self, x, y):
        self.x, self.y = x, y
        self.mouse("mouseMoved", "left" if self.buttons & BUTTON_BITS["left"] else "none")

    def hover(self, selector):
        box = self.box(selector)
        self.point_at(box["left"] + box["width"] / 2, box["top"] + box["height"] / 2)

    def toggle(self, button):
        """Presses a button of the mouse if it's up, and lets go of it if it's down."""
        self.buttons ^= BUTTON_BITS[button]
        is_down = self.buttons & BUTTON_BITS[button]
        self.mouse("mousePressed" if is_down else "mouseReleased", button, clickCount=1)

    def chord(self, buttons, pause=0):
        """Toggles four buttons in turn, and keeps the first two down for `pause` seconds."""
        for index, button in enumerate(buttons):
            time.sleep(pause if index == 2 else 0)
            self.toggle(button)

    def space(self, kind):
        self.send("Input.dispatchKeyEvent", type=kind, key=" ", code="Space",
                  windowsVirtualKeyCode=32)

    def click_without_pressing(self, selector):
        self.ask(f"document.querySelector({selector!r}).click()")

    def start_again(self):
        self.click_without_pressing("[aria-label='Start this night again']")

    def hold_first_leg(self, length):
        """Returns the length that it's set at, which a busy machine may make longer."""
        self.space("keyDown")
        self.wait_until(f"document.querySelector('.legs li:last-child b').textContent >= {length}")
        self.space("keyUp")
        return self.texts(".legs b")[3]


def expect(actual, expected, case):
    assert actual == expected, f"{case}: expected {expected!r}, but got {actual!r}"


def the_opening_card_scrolls_by_its_bar(tab):
    tab.visit(568, 260, "?special=9")
    card = tab.box(".opening")
    assert tab.box(".opening > :last-child")["bottom"] > 260
    tab.point_at(card["right"] - 7, card["top"] + 60)
    tab.toggle("left")
    for step in range(1, 6):
        tab.point_at(card["right"] - 7, card["top"] + 60 + 25 * step)
    tab.toggle("left")
    time.sleep(0.3)
    expect(tab.prompt(), "Start the climb", "after a drag of the scroll bar")
    tab.wait_until(
        "document.querySelector('.opening > :last-child').getBoundingClientRect().bottom <= 260")

    tab.point_at(card["left"] + 100, card["top"] + 100)
    tab.toggle("left")
    tab.toggle("left")
    expect(tab.prompt(), "Hold to stretch the back right leg", "after a click on the words")


def two_buttons_repeat_one_leg(tab):
    tab.visit(640, 480)
    for buttons, pause in [
        (["left", "right", "left", "right"], 0),
        (["left", "middle", "left", "middle"], 0),
        (["left", "right", "right", "left"], 0),
        (["left", "right", "left", "right"], 1),
    ]:
        tab.start_again()
        length = tab.hold_first_leg(8)
        tab.hover(".legs button")
        tab.chord(buttons, pause)
        expect(tab.texts(".legs b"), ["4", "4", length, length], buttons)
        expect(len(tab.texts(".legs .set")), 2, buttons)


def two_buttons_only_start_a_tapped_leg(tab):
    tab.visit(640, 480, is_tapping=True)
    for part in ["#hold", "canvas"]:
        tab.start_again()
        tab.hover(part)
        tab.chord(["left", "right", "left", "right"], pause=1)
        expect(tab.prompt(), "Tap to set it", part)
        time.sleep(1)
        tab.click_without_pressing(part)
        expect(tab.prompt(), "Tap to stretch the back right leg", part)


def any_two_buttons_act_once_at_most(tab):
    def count_repeats():
        return len(tab.texts(".legs .set")) - 1

    def count_taps():
        return 2 * len(tab.texts(".legs .set")) + (tab.prompt() == "Tap to set it")

    controls = [
        (".legs button", False, count_repeats),
        ("#hold", True, count_taps),
        ("canvas", True, count_taps),
    ]
    for selector, is_tapping, count_acts in controls:
        tab.visit(640, 480, is_tapping=is_tapping)
        for other in ["right", "middle"]:
            orders = [["left", other], [other, "left"]]
            for downs, ups in itertools.product(orders, orders):
                tab.start_again()
                if not is_tapping:
                    tab.hold_first_leg(5)
                tab.hover(selector)
                tab.chord(downs + ups, pause=0.4)

                # If the other button is first, the browser reports no press of the left.
                acts = count_acts()
                assert acts == 1 or (acts == 0 and downs[0] == other), (selector, downs + ups, acts)


CHECKS = [
    the_opening_card_scrolls_by_its_bar,
    two_buttons_repeat_one_leg,
    two_buttons_only_start_a_tapped_leg,
    any_two_buttons_act_once_at_most,
]


def main():
    program = os.environ.get("CHROME_PATH") or shutil.which("chromium")
    if not program:
        with open(os.environ["SKIP_FILE"], "w") as reason:
            reason.write("Chromium isn't on the PATH")
        return

    handler = functools.partial(QuietHandler, directory=os.environ["SITE"])
    server = http.server.ThreadingHTTPServer(("127.0.0.1", 0), handler)
    threading.Thread(target=server.serve_forever, daemon=True).start()
    with tempfile.TemporaryDirectory(ignore_cleanup_errors=True) as profile:
        flags = ["--headless", "--remote-debugging-pipe", f"--user-data-dir={profile}"]
        if os.geteuid() == 0:
            flags.append("--no-sandbox")  # Chromium has none for root.

        # Chromium reads its commands from file 3, and answers on file 4.
        chromium = subprocess.Popen(
            ["sh", "-c", 'exec "$@" 3<&0 4>&1 </dev/null >/dev/null 2>&1', "sh", program, *flags],
            stdin=subprocess.PIPE, stdout=subprocess.PIPE, bufsize=0)
        try:
            tab = Tab(chromium, f"http://127.0.0.1:{server.server_port}/")
            for check in CHECKS:
                check(tab)
        finally:
            chromium.terminate()
            chromium.wait()


main()
