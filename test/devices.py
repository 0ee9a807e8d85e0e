#!/usr/bin/env python3
"""Tries the built site in Chromium with what a page test hasn't got: a middle button, a pen, and a
clipboard that's refused."""
import functools, http.server, json, os, shutil, subprocess, sys, tempfile, threading, time


class Files(http.server.SimpleHTTPRequestHandler):
    def log_message(self, *_):
        pass


class Tab:
    """Chromium's one tab, driven by the DevTools protocol over file descriptors 3 and 4."""

    def __init__(self, chromium, profile, address):
        self.address, self.sent, self.unread, self.session = address, 0, b"", {}
        self.browser = subprocess.Popen(
            ["sh", "-c", 'exec "$@" 3<&0 4>&1 >/dev/null 2>&1', "sh", chromium, "--headless",
             "--no-sandbox", "--remote-debugging-pipe", f"--user-data-dir={profile}"],
            stdin=subprocess.PIPE, stdout=subprocess.PIPE, bufsize=0)
        target = self.call("Target.createTarget", url="about:blank")
        self.session = self.call("Target.attachToTarget", flatten=True, **target)

    def call(self, method, **params):
        self.sent += 1
        request = {"id": self.sent, "method": method, "params": params, **self.session}
        self.browser.stdin.write(json.dumps(request).encode() + b"\0")
        while True:
            while b"\0" not in self.unread:
                self.unread += self.browser.stdout.read(65536) or sys.exit("Chromium has gone")
            message, self.unread = self.unread.split(b"\0", 1)
            reply = json.loads(message)
            if reply.get("id") == self.sent:
                return reply.get("result") if "result" in reply else sys.exit(str(reply))

    def ask(self, script):
        reply = self.call("Runtime.evaluate", expression=script, returnByValue=True)
        return reply["result"].get("value")

    def expect(self, script, wanted):
        deadline = time.monotonic() + 30
        while (found := self.ask(script)) != wanted:
            assert time.monotonic() < deadline, f"{script} is {found!r}, and not {wanted!r}"
            time.sleep(0.02)

    def load(self, stops):
        self.call("Page.navigate", url=self.address + "/licenses.txt")
        self.expect("location.pathname", "/licenses.txt")
        self.ask(f"""localStorage.progress = '{{"year":1953,"stops":{stops}}}'""")
        self.call("Page.navigate", url=self.address)
        self.expect("!!document.querySelector('#lever:focus, #newsletter:focus')", True)

    def middle_of(self, selector, label=""):
        return self.ask(f"""{{
            const part = [...document.querySelectorAll({selector!r})]
                .find(it => it.textContent.startsWith({label!r}))
            const box = part.getBoundingClientRect();
            ({{ x: box.x + box.width / 2, y: box.y + box.height / 2 }})
        }}""")

    def point(self, step, place, button="left", device="mouse"):
        self.call("Input.dispatchMouseEvent", type=f"mouse{step}", button=button, clickCount=1,
                  pointerType=device, **place)

    def touch(self, step, *places):
        self.call("Input.dispatchTouchEvent", type=f"touch{step}", touchPoints=places)

    def press_space(self):
        for step in ["keyDown", "keyUp"]:
            self.call("Input.dispatchKeyEvent", type=step, key=" ", code="Space",
                      windowsVirtualKeyCode=32)


LEVER = "document.querySelector('#lever').textContent.replace('Space', '')"
SCORE = "document.querySelector('.score dd').textContent"
GOOD_YEAR = "[[0,2,0,0],[0,3,3,0,0,0],[5,9,8,0,2,0,0],[0,0,5,13,11,8,0,0],[0,0,0,3,8,9,8,12,0,0]]"


def middle_click(tab, place):
    for step in ["Pressed", "Released"]:
        tab.point(step, place, button="middle")


def slide_pen_off(tab, place):
    tab.point("Pressed", place, device="pen")
    for step in ["Moved", "Released"]:
        tab.point(step, {**place, "x": place["x"] - 200}, device="pen")


def test_space_spins_after_an_abandoned_press_on_restart(tab):
    for abandon in [middle_click, slide_pen_off]:
        tab.load("[[0,2]]")
        abandon(tab, tab.middle_of("button", "Restart"))
        tab.press_space()
        tab.expect(f"[{LEVER}, {SCORE}]", ["Stop!", "13"])


def test_a_pen_draws_by_lifting_and_not_by_sliding(tab):
    for part in [".hub", "#lever"]:
        tab.load("[[0,2,4]]")
        place = tab.middle_of(part)
        tab.press_space()
        slide_pen_off(tab, place)
        tab.expect(f"[{LEVER}, {SCORE}]", ["Spin the wheel", "17"])
        tab.press_space()
        tab.point("Pressed", place, device="pen")
        tab.expect(f"[{LEVER}, {SCORE}]", ["Stop!", "17"])
        tab.point("Released", place, device="pen")
        tab.expect("JSON.parse(localStorage.progress).stops[0].length", 4)


def test_a_finger_that_joins_a_pen_draws_nothing(tab):
    for part in [".hub", "#lever", "h1"]:
        tab.load("[[0,2,4]]")
        place = tab.middle_of("#lever")
        tab.press_space()
        tab.point("Pressed", place, device="pen")
        tab.touch("Start", tab.middle_of(part))
        tab.touch("End")
        tab.point("Released", place, device="pen")
        tab.expect(f"[{LEVER}, {SCORE}]", ["Spin the wheel", "17"])


def test_a_refused_clipboard_is_reported(tab):
    tab.load(GOOD_YEAR)
    saved = tab.ask("localStorage.progress")
    tab.call("Browser.setPermission", permission={"name": "clipboard-write"}, setting="denied")
    tab.ask("document.querySelector('.verdict button').focus()")
    tab.press_space()
    tab.expect("""document.body.innerText.includes("This browser wouldn't copy it.")""", True)
    tab.expect("document.body.innerText.includes('Copied')", False)
    tab.expect("localStorage.progress", saved)


def main():
    names = [os.environ.get("CHROME"), os.environ.get("CHROME_PATH"), "chromium", "google-chrome"]
    chromium = next((name for name in names if name and shutil.which(name)), None)
    if chromium is None:
        with open(os.environ["SKIP_FILE"], "w") as reason:
            return reason.write("It needs Chromium.")

    files = functools.partial(Files, directory=os.environ["SITE"])
    server = http.server.ThreadingHTTPServer(("127.0.0.1", 0), files)
    threading.Thread(target=server.serve_forever, daemon=True).start()
    with tempfile.TemporaryDirectory(ignore_cleanup_errors=True) as profile:
        tab = Tab(chromium, profile, f"http://127.0.0.1:{server.server_port}")
        try:
            tab.call("Emulation.setDeviceMetricsOverride", width=1280, height=800,
                     deviceScaleFactor=1, mobile=False)
            test_space_spins_after_an_abandoned_press_on_restart(tab)
            test_a_pen_draws_by_lifting_and_not_by_sliding(tab)
            test_a_finger_that_joins_a_pen_draws_nothing(tab)
            test_a_refused_clipboard_is_reported(tab)
        finally:
            tab.browser.stdin.close()
            tab.browser.wait()


if __name__ == "__main__":
    main()
