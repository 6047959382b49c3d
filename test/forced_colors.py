#!/usr/bin/env python3
"""Looks at the built site's pixels under a light and a dark contrast theme.

A page test can't turn forced colors on, so this drives Chromium itself.
"""
import base64, functools, http.server, itertools, json, os, shutil, struct, subprocess, sys
import tempfile, threading, time, zlib


def march(day):
    """The night of this day of March 2027. Today is the first."""
    return 20877 + day


# Alex has the weeks from 1, 15 and 29 March, and Sam has the others.
WEEKLY = {"start": march(1), "cycle": ["a"] * 7 + ["b"] * 7}
PLAN = {
    "agreement": {
        "parents": {"a": "Alex", "b": "Sam"},
        "children": [
            {"id": 1, "name": "Mia", "pattern": WEEKLY},
            {"id": 2, "name": "Leo", "pattern": WEEKLY},
        ],
        "holidays": [{
            "id": 3,
            "name": "Break",
            "timing": {"anchor": {"date": [3, 24]}, "nights": 3},
            "sharing": "as_usual",
        }],
        "swaps": [{"id": 4, "title": "", "moves": [[[1, march(12)], "a"]], "agreed_on": march(1)}],
    },
    "proposals": [{"id": 5, "title": "", "moves": [[[1, march(d)], "b"] for d in (17, 18, 19)]}],
    "next_id": 6,
}


class Browser:
    """One tab of Chromium, reached through its debugging pipes."""

    def __init__(self, program, profile):
        (commands, self.sending), (receiving, replies) = os.pipe(), os.pipe()
        flags = ["--headless", "--no-sandbox", "--remote-debugging-pipe", f"--user-data-dir={profile}"]
        self.process = subprocess.Popen(
            ["bash", "-c", f'exec "$@" 3<&{commands} 4>&{replies}', "bash", program, *flags],
            pass_fds=(commands, replies),
            stderr=subprocess.DEVNULL,
        )
        os.close(commands)
        os.close(replies)
        self.receiving, self.unread, self.count, self.session = receiving, b"", 0, {}
        tab = self.call("Target.createTarget", url="about:blank")
        self.session = self.call("Target.attachToTarget", flatten=True, **tab)

    def call(self, method, **params):
        self.count += 1
        command = {"id": self.count, "method": method, "params": params, **self.session}
        os.write(self.sending, json.dumps(command).encode() + b"\0")
        while True:
            while b"\0" not in self.unread:
                self.unread += os.read(self.receiving, 1 << 16) or sys.exit("Chromium has gone")
            message, self.unread = self.unread.split(b"\0", 1)
            reply = json.loads(message)
            if reply.get("id") == self.count:
                return reply["result"] if "result" in reply else sys.exit(str(reply))

    def run(self, script):
        reply = self.call("Runtime.evaluate", expression=script, returnByValue=True)
        assert "exceptionDetails" not in reply, (script, reply)
        return reply["result"].get("value")

    def wait_for(self, selector):
        for _ in range(600):
            if self.run(f"!!{find(selector)}"):
                return
            time.sleep(0.1)
        sys.exit(f"{selector} never appeared")

    def look(self, selector):
        """The rows of an element's pixels, each as its luminance."""
        box = self.run(f"{find(selector)}.getBoundingClientRect().toJSON()")
        clip = {side: round(box[side]) for side in ("x", "y", "width", "height")}
        shot = self.call("Page.captureScreenshot", clip={**clip, "scale": 1})
        return luminances(base64.b64decode(shot["data"]))

    def look_with(self, selector, attribute, value):
        """How an element would look with another class or style."""
        element = find(selector)
        was = self.run(f"{element}.getAttribute('{attribute}') ?? ''")
        self.run(f"{element}.setAttribute('{attribute}', {json.dumps(value)})")
        pixels = self.look(selector)
        self.run(f"{element}.setAttribute('{attribute}', {json.dumps(was)})")
        return pixels

    def shows(self, selector):
        return differ(self.look(selector), self.look_with(selector, "style", "visibility: hidden"))

    def paint(self, selector):
        """The colors and patterns that an element is drawn with, wherever its dot is."""
        return self.run(f"""(style => [
            style.backgroundColor,
            style.backgroundImage.replace(/circle at [^,]*/, "circle"),
            style.boxShadow,
            style.borderBottomWidth != "0px" && style.borderBottom,
        ])(getComputedStyle({find(selector)}))""")

    def close(self):
        self.session = {}
        self.call("Browser.close")
        self.process.wait()


def find(selector):
    return f"document.querySelector({json.dumps(selector)})"


def luminances(png):
    width, height, _, kind = struct.unpack(">IIBB", png[16:26])
    size, data, at = {2: 3, 6: 4}[kind], b"", 8
    while at < len(png):
        length, name = struct.unpack(">I4s", png[at:at + 8])
        data += png[at + 8:at + 8 + length] if name == b"IDAT" else b""
        at += length + 12

    data, stride = zlib.decompress(data), width * size + 1
    rows, above = [], [0] * (stride + size)
    for start in range(0, height * stride, stride):
        row = [0] * size
        for byte in data[start + 1:start + stride]:
            left, up, corner = row[-size], above[len(row)], above[len(row) - size]
            nearest = min((left, up, corner), key=lambda it: abs(left + up - corner - it))
            row.append((byte + (0, left, up, (left + up) // 2, nearest)[data[start]]) % 256)
        above = row
        light = [(it / 255) ** 2.2 for it in row[size:]]
        rows.append([
            0.2126 * light[i] + 0.7152 * light[i + 1] + 0.0722 * light[i + 2]
            for i in range(0, len(light), size)
        ])
    return rows


def differ(this, that):
    """Whether enough pixels have the contrast of 3 to 1 that WCAG asks of a graphic."""
    pairs = [pair for rows in zip(this, that) for pair in zip(*rows)]
    return sum(max(pair) + 0.05 >= 3 * (min(pair) + 0.05) for pair in pairs) >= 6


def day(number):
    return f"#night-{march(number)}"


ON_THE_CALENDAR = {
    "Alex": f"{day(3)} .ribbon",
    "Sam": f"{day(10)} .ribbon",
    "Holiday": day(25),
    "Proposed": f"{day(18)} .ribbon",
    "Agreed swap": f"{day(12)} .ribbon",
    "New handover": f"{day(17)} .new-handover",
    "Siblings apart": f"{day(12)} .apart",
}


def problems_in(tab):
    alex, sam, proposed = (tab.look(f"{day(number)} .ribbon") for number in (3, 10, 18))
    if not differ(alex, sam):
        yield "Alex's nights look like Sam's"
    if not differ(alex, proposed) or not differ(sam, proposed):
        yield "a proposed night looks like any other"

    # Every kind of night has a look of its own, on every kind of day.
    kinds = [f"home-{home} {kind}" for home in "ab" for kind in ("", "swapped", "proposed")]
    for kind_of_day, number in (("an ordinary day", 3), ("a holiday", 25), ("today", 1)):
        ribbon = f"{day(number)} .ribbon"
        looks = {kind: tab.look_with(ribbon, "class", f"ribbon {kind}") for kind in kinds}
        looks["no night"] = tab.look_with(ribbon, "style", "visibility: hidden")
        for this, that in itertools.combinations(looks, 2):
            if not differ(looks[this], looks[that]):
                yield f"on {kind_of_day}, '{this}' looks like '{that}'"

    for number in (3, 1):
        classes = tab.run(f"{find(day(number))}.className")
        if not differ(tab.look(day(number)), tab.look_with(day(number), "class", f"{classes} holiday")):
            yield f"a holiday on {number} March looks like any other day"

    # Every sample in the key shows, and is drawn as it is on the calendar.
    names = tab.run("[...document.querySelectorAll('.legend li:has(span)')].map(it => it.textContent)")
    for at, name in enumerate(names):
        sample, drawn = f".legend li:nth-child({at + 1}) span", ON_THE_CALENDAR[name]
        if not tab.shows(sample) or not tab.shows(drawn):
            yield f"'{name}' doesn't show"
        elif tab.paint(sample) != tab.paint(drawn):
            yield f"the key's '{name}' is {tab.paint(sample)}, and the calendar's {tab.paint(drawn)}"

    if not differ(tab.look(".dot.home-a"), tab.look(".dot.home-b")):
        yield "the parents' dots look alike"


class Files(http.server.SimpleHTTPRequestHandler):
    def log_message(self, *_):
        pass


def open_page(tab, address):
    tab.call("Page.enable")
    tab.call(
        "Emulation.setDeviceMetricsOverride", width=1400, height=1400, deviceScaleFactor=1, mobile=False
    )
    tab.call("Emulation.setTimezoneOverride", timezoneId="UTC")
    tab.call("Page.addScriptToEvaluateOnNewDocument", source=f"""
        Date.now = () => Date.UTC(2027, 2, 1, 9);
        localStorage.setItem("plan", {json.dumps(json.dumps(PLAN))});
    """)
    tab.call("Page.navigate", url=address)
    tab.wait_for(".day")


def show(tab, screen, theme):
    features = {"forced-colors": "active", "prefers-color-scheme": theme, "prefers-reduced-motion": "reduce"}
    tab.call("Emulation.setEmulatedMedia", features=[{"name": k, "value": v} for k, v in features.items()])
    tab.run(f"[...document.querySelectorAll('[role=tab]')].find(it => it.textContent == '{screen}').click()")
    tab.wait_for(".month.large" if screen == "Month" else ".month:not(.large)")


def main():
    names = [os.environ.get("CHROME"), os.environ.get("CHROME_PATH"), "chromium", "google-chrome"]
    program = next(filter(None, (name and shutil.which(name) for name in names)), None)
    if not program:
        with open(os.environ["SKIP_FILE"], "w") as reason:
            reason.write("Chromium wasn't found")
        return 0

    files = functools.partial(Files, directory=os.environ["SITE"])
    server = http.server.ThreadingHTTPServer(("127.0.0.1", 0), files)
    threading.Thread(target=server.serve_forever, daemon=True).start()
    problems = []
    with tempfile.TemporaryDirectory(ignore_cleanup_errors=True) as profile:
        tab = Browser(program, profile)
        try:
            open_page(tab, f"http://127.0.0.1:{server.server_port}/")
            for screen in ("Year", "Month"):
                for theme in ("light", "dark"):
                    show(tab, screen, theme)
                    problems += [f"{screen}, {theme}: {it}" for it in problems_in(tab)]
        finally:
            tab.close()

    return "\n".join(problems) or 0


if __name__ == "__main__":
    sys.exit(main())
