#!/usr/bin/env python3
# Checks that the page's words stand out from what's behind them, on a screen and on paper, and
# that the chart's are large enough on a phone. It's a script because a page test can't read a style.
import functools, http.server, json, os, shutil, subprocess, sys, tempfile, threading, time

# This gives each piece of text whose contrast is under WCAG's 4.5. The chart has its own backdrop.
FAINT_TEXT = """(() => {
  const pen = document.createElement("canvas").getContext("2d", { willReadFrequently: true });
  const luminance = layers => {
    for (const color of ["#fff", ...layers]) { pen.fillStyle = color; pen.fillRect(0, 0, 1, 1); }
    const [r, g, b] = [...pen.getImageData(0, 0, 1, 1).data]
      .map(v => v <= 10 ? v / 3294 : ((v / 255 + 0.055) / 1.055) ** 2.4);
    return 0.2126 * r + 0.7152 * g + 0.0722 * b + 0.05;
  };
  const behind = it => it ? [...behind(it.parentElement), getComputedStyle(it).backgroundColor] : [];
  return [...document.querySelectorAll(".page :not(svg *)")].filter(it => {
    const has_text = [...it.childNodes].some(node => node.nodeType == 3 && node.data.trim());
    if (!has_text || !it.checkVisibility()) return false;
    const [a, b] = [luminance(behind(it)), luminance([...behind(it), getComputedStyle(it).color])];
    return Math.max(a / b, b / a) < 4.5;
  }).map(it => it.textContent);
})()"""

# This gives each piece of text in the chart that comes out under 10 px on the screen.
SMALL_TEXT = """[...document.querySelectorAll("#chart text")].filter(it => it.getBBox().width > 0
  && parseFloat(getComputedStyle(it).fontSize) * it.getScreenCTM().a < 10).map(it => it.textContent)"""

TWO_FRAMES = "new Promise(done => requestAnimationFrame(() => requestAnimationFrame(done)))"


class Site(http.server.SimpleHTTPRequestHandler):
    def log_message(self, *_):
        pass


class Tab:
    """Talks to Chromium's DevTools over the pipes that it expects at descriptors 3 and 4."""

    def __init__(self, url, profile):
        program = os.environ.get("CHROME") or os.environ.get("CHROME_PATH") or shutil.which("chromium")
        self.browser = subprocess.Popen(
            ["sh", "-c", 'exec "$@" 3<&0 4>&1 >/dev/null 2>&1', "sh", program, "--headless",
             "--no-sandbox", "--remote-debugging-pipe", "--window-size=1400,1000",
             f"--user-data-dir={profile}"],
            stdin=subprocess.PIPE, stdout=subprocess.PIPE)
        self.session = {}
        target = self.call("Target.createTarget", url=url)
        self.session = self.call("Target.attachToTarget", flatten=True, **target)

    def call(self, method, **params):
        message = {"id": 1, "method": method, "params": params, **self.session}
        self.browser.stdin.write(json.dumps(message).encode() + b"\0")
        self.browser.stdin.flush()
        while True:
            reply = json.loads(b"".join(iter(lambda: self.browser.stdout.read(1) or b"\0", b"\0")))
            if "id" in reply:
                return reply.get("result", {})

    def run(self, code):
        return self.call("Runtime.evaluate", expression=code, returnByValue=True).get("result", {}).get("value")

    def wait_until(self, condition):
        for _ in range(600):
            if self.run(condition):
                return
            time.sleep(0.1)
        sys.exit(f"this never came true: {condition}")

    def wait_for(self, selector):
        self.wait_until(f"!!document.querySelector({json.dumps(selector)})")

    def click(self, selector):
        self.wait_for(selector)
        self.run(f"document.querySelector({json.dumps(selector)}).click()")

    def check(self, scene, showing):
        self.wait_for(showing)
        for media in ["print", "screen"]:
            self.call("Emulation.setEmulatedMedia", media=media)
            self.wait_until("!document.getAnimations().some(it => it instanceof CSSTransition)")
            yield from (f"{scene}, in {media}: can't read {text!r}" for text in self.run(FAINT_TEXT))

    def check_sizes(self, widths):
        for width in widths:
            self.call("Emulation.setDeviceMetricsOverride", width=width, height=800, deviceScaleFactor=1, mobile=True)
            self.wait_until(f"document.documentElement.clientWidth == {width}")
            self.call("Runtime.evaluate", expression=TWO_FRAMES, awaitPromise=True)
            yield from (f"at {width} px: {text!r} is too small" for text in self.run(SMALL_TEXT))
        self.call("Emulation.clearDeviceMetricsOverride")


def faults(tab):
    yield from tab.check("the first example", ".touches-backup")
    # These are phones, upright and on their sides.
    yield from tab.check_sizes(range(320, 940, 10))
    tab.click(".strike")
    yield from tab.check("an accident", ".bulletin")
    tab.click(".sea-name")
    tab.click("[aria-label='Gullet Narrows']")
    tab.wait_for("[data-seeking=false] .bad")
    yield from tab.check("a shared hazard", "aside:has(.touches-both) .touches-main")
    tab.click(".strike")
    yield from tab.check("an outage", ".outage")
    tab.click(".kind-landings")
    tab.click("[aria-label='Add a second landing at Kingsferry']")
    yield from tab.check("a second landing", ".landfall")
    tab.run("localStorage.setItem('drawer', 'torn')")
    tab.click(".sea-name")
    tab.click("[aria-label='Open Water']")
    yield from tab.check("a notice", ".notice")
    tab.click("[aria-label=Guide]")
    yield from tab.check("the guide", ".guide")


handler = functools.partial(Site, directory=os.environ["SITE"])
server = http.server.ThreadingHTTPServer(("127.0.0.1", 0), handler)
threading.Thread(target=server.serve_forever, daemon=True).start()
with tempfile.TemporaryDirectory(ignore_cleanup_errors=True) as profile:
    tab = Tab(f"http://127.0.0.1:{server.server_port}/", profile)
    try:
        found = list(faults(tab))
    finally:
        tab.browser.terminate()
        tab.browser.wait()
sys.exit("\n".join(found) or None)
