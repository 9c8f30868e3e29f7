#!/usr/bin/env python3
"""Looks at the built site's pixels with forced colors on, which a page test can't do."""
import functools, http.server, json, os, shutil, subprocess, sys, tempfile, threading, time

# These run in the page. `changes` and `spread` give WCAG contrast ratios, from 1 to 21.
HELPERS = """
var find = css => document.querySelector(css) ?? (() => { throw Error("nothing is " + css) })();
var named = name => [...document.querySelectorAll("button")]
  .find(it => (it.ariaLabel ?? it.textContent.trim()) == name);
async function lights(png, box) {
  const picture = await createImageBitmap(new Blob([Uint8Array.from(atob(png), c => c.charCodeAt())]));
  const canvas = new OffscreenCanvas(picture.width, picture.height).getContext("2d");
  canvas.drawImage(picture, 0, 0);
  const {data} = canvas.getImageData(box.x, box.y, box.width, box.height);
  const linear = i => ((data[i] / 255 + 0.055) / 1.055) ** 2.4;
  return Array.from({length: data.length / 4}, (_, i) =>
    0.05 + 0.2126 * linear(4 * i) + 0.7152 * linear(4 * i + 1) + 0.0722 * linear(4 * i + 2));
}
async function changes(before, after, box) {
  const [a, b] = [await lights(before, box), await lights(after, box)];
  return a.map((light, i) => Math.max(light / b[i], b[i] / light)).sort((x, y) => y - x)[10];
}
async function spread(png, box) {
  const all = (await lights(png, box)).sort((x, y) => x - y);
  return all.at(-3) / all[2];
}
function labelBox(button) {
  const range = new Range();
  range.selectNodeContents(button);
  return range.getBoundingClientRect().toJSON();
}
function labelsInSight() {
  return [...(document.querySelector("dialog") ?? document).querySelectorAll("button, a")]
    .map(it => [it, labelBox(it)])
    .filter(([it, box]) => it.contains(document.elementFromPoint(box.x + box.width / 2, box.y + box.height / 2)))
    .filter(([_, box]) => box.width > 0)
    .map(([it, box]) => [it.ariaLabel ?? it.textContent, box]);
}
"""


class Browser:
    def __init__(self, program, profile, site):
        # Chromium reads commands from descriptor 3, and answers on 4.
        self.process = subprocess.Popen(
            ["sh", "-c", 'exec "$@" 3<&0 4>&1 </dev/null >/dev/null 2>&1', "sh", program, "--headless",
             "--no-sandbox", "--remote-debugging-pipe", f"--user-data-dir={profile}"],
            stdin=subprocess.PIPE, stdout=subprocess.PIPE)
        self.site, self.count, self.unread = site, 0, b""

    def call(self, method, session=None, **params):
        self.count += 1
        message = {"id": self.count, "method": method, "params": params}
        if session:
            message["sessionId"] = session
        self.process.stdin.write(json.dumps(message).encode() + b"\0")
        self.process.stdin.flush()
        while True:
            while b"\0" not in self.unread:
                self.unread += self.process.stdout.read1() or sys.exit("Chromium has gone")
            line, self.unread = self.unread.split(b"\0", 1)
            reply = json.loads(line)
            if reply.get("id") == self.count:
                assert "error" not in reply, reply
                return reply["result"]


class Tab:
    """A market in a fresh browser, with forced colors on."""

    def __init__(self, browser, theme, query, width=1280, height=1100):
        context = browser.call("Target.createBrowserContext")
        target = browser.call("Target.createTarget", url="about:blank", **context)
        session = browser.call("Target.attachToTarget", flatten=True, **target)["sessionId"]
        self.call = functools.partial(browser.call, session=session)
        self.name = f"{theme} theme, {query}, {width} wide"
        media = {"forced-colors": "active", "prefers-color-scheme": theme, "prefers-reduced-motion": "reduce"}
        self.call("Emulation.setEmulatedMedia", features=[{"name": k, "value": v} for k, v in media.items()])
        self.call("Emulation.setDeviceMetricsOverride", width=width, height=height, deviceScaleFactor=1, mobile=False)
        self.call("Page.navigate", url=browser.site + query)
        self.wait_for("document.readyState == 'complete' && document.querySelector('.tag')")
        self.run(HELPERS)

    def run(self, script):
        reply = self.call("Runtime.evaluate", expression=script, awaitPromise=True, returnByValue=True)
        assert "exceptionDetails" not in reply, (script[:200], reply)
        return reply["result"].get("value")

    def wait_for(self, condition):
        deadline = time.monotonic() + 60
        while not self.run(f"!!({condition})"):
            assert time.monotonic() < deadline, f"{self.name}: never saw {condition}"
            time.sleep(0.02)

    def click(self, *names):
        for name in names:
            self.wait_for(f"named({name!r})")
            self.run(f"named({name!r}).click(); new Promise(done => setTimeout(done))")

    def lay(self, *words):
        for row, word in enumerate(words):
            self.click(word, f"Lay {word} on stall {row + 1}")

    def stop_a_train_at_the_first_stall(self):
        self.run("""{
          const next = requestAnimationFrame;
          requestAnimationFrame = then => document.querySelector(".placard.trades, .placard.shuts") || next(then);
        }""")
        self.click("Run the trains")
        self.wait_for("document.querySelector('.placard.trades, .placard.shuts')")

    def picture(self):
        return json.dumps(self.call("Page.captureScreenshot")["data"])

    def expect(self, what, contrast, least):
        if contrast < least:
            failures.append(f"{self.name}: {what} has a contrast of {contrast:.1f}, and needs {least}")

    def expect_shown(self, css, change="it.style.visibility = 'hidden'"):
        """Expects the first match to look clearly different after `change`, which is then undone."""
        self.run(f"var it = find({css!r}), was = it.cloneNode()")
        box, before = self.run("JSON.stringify(it.getBoundingClientRect())"), self.picture()
        self.run(change)
        after = self.picture()
        self.run("it.style.visibility = ''; it.setAttribute('class', was.getAttribute('class'))")
        self.expect(f"{css}, beside {change},", self.run(f"changes({before}, {after}, {box})"), 3)

    def expect_marked(self, css, mark):
        self.expect_shown(f"{css}.{mark}", f"it.classList.remove({mark!r})")

    def expect_readable(self, name):
        self.expect(name, self.run(f"spread({self.picture()}, labelBox(named({name!r})))"), 4.5)

    def expect_all_readable(self):
        found = self.run(f"""{{
          const png = {self.picture()};
          Promise.all(labelsInSight().map(async ([name, box]) => [name, await spread(png, box)]));
        }}""")
        assert found, f"{self.name}: no button is in sight"
        for name, contrast in found:
            self.expect(name, contrast, 4.5)


def check_a_day(browser, theme):
    tab = Tab(browser, theme, "?day=2")
    tab.lay("FLOUR")
    tab.wait_for("getComputedStyle(named('Clear')).color == getComputedStyle(named('Hint')).color")
    tab.expect_shown(".rail", "document.querySelectorAll('.rail, .rail-shine').forEach(rail => rail.remove())")
    for stall in [2, 3, 4]:
        for train in ["milk", "local"]:
            tab.expect_marked(f":nth-child({stall} of .frame) .train-{train}", "hinged")
    tab.expect_marked("#cart-flour", "is-laid")
    for _ in ["on", "off"]:
        tab.expect_readable("Sound")
        tab.click("Sound")
    tab.stop_a_train_at_the_first_stall()
    tab.expect_shown(".passing")


def lose_a_try(tab):
    tab.lay(*tab.run("[...document.querySelectorAll('.tag')].slice(0, 5).map(it => it.textContent)"))
    tab.click("Run the trains", "Skip to the end")


def check_a_lost_try(browser, theme):
    tab = Tab(browser, theme, "?prize=42")
    lose_a_try(tab)
    tab.expect_shown(".square:not(.traded) svg")


def check_every_screen(browser, theme, width):
    """Every label can be read on each screen, and each state that has a look of its own keeps one."""
    tab = Tab(browser, theme, "?prize=42", width, 1800)
    tab.expect_all_readable()
    for train in ["milk", "local", "timber", "circus"]:
        if tab.run(f"!!document.querySelector('thead .train-{train}')"):
            tab.expect_marked(f".bay.train-{train}", "hinged")
    tab.click("TERRACE")
    tab.expect_all_readable()
    tab.expect_shown(".landing")
    tab.click("TERRACE")

    for _ in range(2):
        tab.click("Hint")
        tab.expect_all_readable()
        tab.click("Use a try")
    tab.click("Clear")
    tab.expect_all_readable()
    lose_a_try(tab)
    tab.expect_all_readable()
    for css, mark in [(".tag", "is-laid"), (".awning", "hinged")]:
        tab.expect_marked(css, mark)
    entries = ".entries-below" if width < 900 else "td"
    for css in [".number-plate", ".word", ".square", ".standing .rosette", f"{entries} .shuts .verdict"]:
        tab.expect_shown(css)
    for dialog in ["Markets", "How to play"]:
        tab.click(dialog)
        tab.expect_all_readable()
        tab.click("Close")

    tab.click(*["Hint"] * 10)
    tab.stop_a_train_at_the_first_stall()
    tab.expect_all_readable()
    for css in [".passing", ".placard"]:
        tab.expect_shown(css)
    tab.click("Skip to the end")
    tab.expect_all_readable()
    tab.expect_shown(f"{entries} .trades .verdict")
    tab.expect_shown(".result .stars .won")


class QuietHandler(http.server.SimpleHTTPRequestHandler):
    def log_message(self, *_):
        pass


failures = []
names = [os.environ.get("CHROME_PATH"), os.environ.get("CHROME"), "chromium", "chrome-headless-shell", "google-chrome"]
program = next((name for name in names if name and shutil.which(name)), None) or sys.exit("Chromium wasn't found")
server = http.server.ThreadingHTTPServer(("127.0.0.1", 0), functools.partial(QuietHandler, directory=os.environ["SITE"]))
threading.Thread(target=server.serve_forever, daemon=True).start()
with tempfile.TemporaryDirectory(ignore_cleanup_errors=True) as profile:
    browser = Browser(program, profile, f"http://127.0.0.1:{server.server_port}/")
    try:
        for theme in ["dark", "light"]:
            check_a_day(browser, theme)
            check_a_lost_try(browser, theme)
            for width in [1280, 390]:
                check_every_screen(browser, theme, width)
    finally:
        browser.call("Browser.close")
        browser.process.wait()
sys.exit("\n".join(dict.fromkeys(failures)) or None)
