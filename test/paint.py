#!/usr/bin/env python3
# Has Chromium paint a few moments of the default match, and looks at the pixels. The viewer in
# src/broadcast says where each shape is, but not whether it can be seen.
import json
import os
import shutil
import signal
import subprocess
import sys


class Browser:
    """Shows a file in Chromium, which takes its commands on descriptor 3 and answers on 4."""

    def __init__(self, path):
        self.process = subprocess.Popen(
            ["sh", "-c", 'exec "$@" 3<&0 4>&1 </dev/null >/dev/null 2>&1', "sh", "chromium",
             "--headless", "--no-sandbox", "--disable-gpu", "--remote-debugging-pipe",
             "--force-color-profile=srgb", "--user-data-dir=" + os.path.abspath("profile")],
            stdin=subprocess.PIPE, stdout=subprocess.PIPE)
        self.unread, self.session = b"", {}
        tab = self.call("Target.createTarget", url="about:blank")
        self.session = self.call("Target.attachToTarget", flatten=True, **tab)
        self.call("Emulation.setDeviceMetricsOverride",
                  width=1280, height=720, deviceScaleFactor=1, mobile=False)
        self.open(path)

    def open(self, path):
        self.call("Page.navigate", url="file://" + os.path.abspath(path))
        while not self.run(f"location.href.endsWith('/{path}') && document.readyState == 'complete'"):
            pass

    def call(self, method, **params):
        request = {"id": 1, "method": method, "params": params, **self.session}
        self.process.stdin.write(json.dumps(request).encode() + b"\0")
        self.process.stdin.flush()
        while True:
            while b"\0" not in self.unread:
                self.unread += self.process.stdout.read1() or sys.exit("Chromium has gone")
            message, self.unread = self.unread.split(b"\0", 1)
            if "id" in (reply := json.loads(message)):
                return reply["result"]

    def run(self, script):
        reply = self.call("Runtime.evaluate", expression=script, returnByValue=True, awaitPromise=True)
        assert "exceptionDetails" not in reply, reply
        return reply["result"].get("value")

    def close(self):
        self.session = {}
        self.call("Browser.close")
        self.process.wait()

    def span_of(self, words):
        """When the caption that begins with these words comes and goes, in seconds."""
        return self.run("""{
          const fade = [...document.querySelectorAll('text')]
            .find(text => text.textContent.startsWith(%s)).previousElementSibling
          const times = fade.getAttribute('keyTimes').split(';')
          ;[times.at(-5), times.at(-2)].map(time => time * fade.getSimpleDuration())
        }""" % json.dumps(words))

    def paint(self, seconds):
        self.run("document.documentElement.pauseAnimations();"
                 f"document.documentElement.setCurrentTime({seconds})")
        self.run("""fetch('data:image/png;base64,%s').then(png => png.blob()).then(createImageBitmap)
          .then(image => {
            window.frame = new OffscreenCanvas(1280, 720).getContext('2d')
            frame.drawImage(image, 0, 0)
          })""" % self.call("Page.captureScreenshot")["data"])

    def count(self, color, x, y, width, height):
        """How many pixels of a box have this color, in the frame that was painted last."""
        data = self.run(f"[...frame.getImageData({x}, {y}, {width}, {height}).data]")
        return sum(color(*data[at:at + 3]) for at in range(0, len(data), 4))


def amber(r, g, b): return r > 230 and 150 < g < 200 and b < 100
def cobalt(r, g, b): return r < 120 and 130 < g < 185 and b > 230
def white(r, g, b): return min(r, g, b) > 140
def blazing(r, g, b): return r > 200 and g > 140  # A torch's white glow, or an orange spark across it.
def red(r, g, b): return r > 120 and r > 2 * g and r > 2 * b
def lit(r, g, b): return max(r, g, b) > 40


def check_words(browser, has_notice):
    assert browser.count(white, 340, 632, 600, 28) > 300, "the commentary"
    assert (browser.count(white, 540, 674, 200, 24) > 30) == has_notice, "the notice of defeat"


def check_score_bar(browser):
    for paint, digits_x, meter_x in [(amber, 355, 442), (cobalt, 865, 828)]:
        assert browser.count(paint, digits_x, 25, 60, 40) > 50, f"{paint.__name__}'s score"
        assert browser.count(paint, meter_x, 31, 10, 8) == 80, f"{paint.__name__}'s part of the meter"


def check_opening(browser):
    browser.paint(3)
    assert browser.count(white, 260, 275, 760, 70) > 2000, "the title"


# On beat 6 the bays hold .SSSS. Arm 2 locks, and arms 4, 6 and 10 weld.
def check_ruinous_beat(browser):
    contact, end = browser.span_of("Amber 7 nodded five beats ago")
    browser.paint(contact + 0.2)
    assert browser.count(red, 198, 416, 40, 40) > 400, "the warning at arm 2"
    for arm, x in [(4, 512), (6, 658), (10, 1098)]:
        assert browser.count(blazing, x - 4, 432, 8, 8) == 64, f"the sparks at arm {arm}"
    check_words(browser, has_notice=False)
    check_score_bar(browser)

    # The line has moved on, arms 2 and 3 are locked, and every one of Amber's others owes a bow.
    browser.paint(end)
    bays = [browser.count(lit, 160 + 220 * bay, 410, 30, 6) > 150 for bay in range(5)]
    assert bays == [True, True, True, True, False], f"the sedans: {bays}"
    for arm in range(1, 11):
        x, (paint, foot_y) = 35 + 110 * arm, (amber, 338) if arm % 2 else (cobalt, 540)
        is_painted = browser.count(paint, x - 30, foot_y - 80, 60, 40) > 200
        assert is_painted == (arm not in (2, 3)), f"the paint of arm {arm}"
        assert browser.count(lit, x - 30, foot_y - 55, 60, 20) > 100, f"arm {arm}"
        if arm % 2:
            assert (browser.count(white, x - 30, 145, 60, 26) > 200) == (arm != 3), f"arm {arm}'s arrow"


def check_pan_after_defeat(browser):
    browser.paint(browser.span_of("The crowd takes it well")[0] + 2)
    assert browser.count(lit, 440, 200, 400, 280) > 20000, "the seats"
    check_words(browser, has_notice=True)
    check_score_bar(browser)


def paint_last_of_page(browser, name, earlier, svg):
    """Paints a broadcast as its first torch is down. Those before it are stopped at their start."""
    with open(name, "w") as page:
        page.write(f"<!doctype html><body style='overflow: hidden'>{earlier}"
                   f"<div id=last style='position: fixed; inset: 0'>{svg}</div>")
    browser.open(name)
    browser.run("""for (const svg of document.querySelectorAll('svg')) {
      svg.pauseAnimations()
      svg.setCurrentTime(svg.closest('#last') ? 9.7 : 0)
    }""")
    return browser.call("Page.captureScreenshot")["data"]


def check_pasting(browser):
    other, svg = (subprocess.check_output([os.environ["PROGRAM"], "--line", "SSSSSS", move], text=True)
                  for move in ["3-4", "9-10"])
    alone = paint_last_of_page(browser, "alone.html", "", svg)
    assert paint_last_of_page(browser, "other.html", "", other) != alone
    for name, earlier in [("after.html", other), ("copy.html", svg),
                          ("hidden.html", f"<div hidden>{other}</div>")]:
        assert paint_last_of_page(browser, name, earlier, svg) == alone, name


if not shutil.which("chromium"):
    with open(os.environ["SKIP_FILE"], "w") as skip:
        skip.write("Chromium isn't installed")
    sys.exit()

signal.alarm(120)  # Chromium ends too, once its pipe is closed.
subprocess.run([os.environ["PROGRAM"], "--out", "match.svg"], check=True)
browser = Browser("match.svg")
try:
    check_opening(browser)
    check_ruinous_beat(browser)
    check_pan_after_defeat(browser)
    check_pasting(browser)
finally:
    browser.close()
