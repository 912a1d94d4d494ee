"""Drives the built site in Chromium, for what a page test can't set."""
import functools, http.server, json, os, shutil, subprocess, sys, tempfile, threading, time


class QuietHandler(http.server.SimpleHTTPRequestHandler):
    def log_message(self, *_):
        pass


class Tab:
    def __enter__(self):
        handler = functools.partial(QuietHandler, directory=os.environ["SITE"])
        server = http.server.ThreadingHTTPServer(("127.0.0.1", 0), handler)
        threading.Thread(target=server.serve_forever, daemon=True).start()
        self.address = f"http://127.0.0.1:{server.server_port}/"

        # Chromium reads its commands from descriptor 3, and answers on 4.
        program = os.environ.get("CHROME") or os.environ.get("CHROME_PATH") or "chromium"
        self.profile = tempfile.mkdtemp()

        # Stet gives its scripts this variable where its own Chromium has no sandbox, as under root.
        sandbox = ["--no-sandbox"] if os.environ.get("STET_NO_BROWSER_SANDBOX") == "1" else []
        self.browser = subprocess.Popen(
            ["sh", "-c", 'exec "$@" 3<&0 4>&1 </dev/null >/dev/null 2>&1', "sh", program,
             "--headless", *sandbox, "--remote-debugging-pipe",
             f"--user-data-dir={self.profile}"],
            stdin=subprocess.PIPE, stdout=subprocess.PIPE)
        self.calls, self.unread, self.session = 0, b"", {}
        target = self.call("Target.createTarget", url="about:blank")
        self.session = self.call("Target.attachToTarget", flatten=True, **target)
        self.call("Page.enable")
        self.call("Emulation.setEmulatedMedia",
                  features=[{"name": "prefers-reduced-motion", "value": "reduce"}])
        return self

    def __exit__(self, *_):
        self.browser.stdin.close()
        self.browser.wait()
        shutil.rmtree(self.profile, ignore_errors=True)

    def call(self, method, **params):
        self.calls += 1
        command = {"id": self.calls, "method": method, "params": params, **self.session}
        self.browser.stdin.write(json.dumps(command).encode() + b"\0")
        self.browser.stdin.flush()
        while True:
            while b"\0" not in self.unread:
                self.unread += self.browser.stdout.read1() or sys.exit("Chromium has gone")
            message, self.unread = self.unread.split(b"\0", 1)
            answer = json.loads(message)
            if answer.get("id") == self.calls:
                assert "error" not in answer, answer
                return answer["result"]

    def run(self, script):
        answer = self.call("Runtime.evaluate", expression=script, returnByValue=True, awaitPromise=True)
        assert "exceptionDetails" not in answer, answer
        return answer["result"].get("value")

    def wait_for(self, condition):
        deadline = time.monotonic() + 120
        while not self.run(f"Boolean({condition})"):
            assert time.monotonic() < deadline, f"this never came true: {condition}"
            time.sleep(0.02)

    def settle(self):
        self.run("new Promise(done => requestAnimationFrame(() => requestAnimationFrame(done)))")

    def open(self, font_size, is_touch=False):
        """Opens the page afresh at 1280 by 800, with the browser's own setting for the font."""
        self.call("Page.navigate", url="about:blank")
        self.wait_for("!document.querySelector('main')")
        self.call("Storage.clearDataForOrigin", origin=self.address, storageTypes="local_storage")
        self.call("Page.setFontSizes", fontSizes={"standard": font_size})
        self.call("Emulation.setTouchEmulationEnabled", enabled=is_touch)
        self.resize(1280, 800)
        self.call("Page.navigate", url=self.address)
        self.wait_for("document.querySelector('.dock')")

    def resize(self, width, height):
        self.width, self.height = width, height
        self.call("Emulation.setDeviceMetricsOverride",
                  width=width, height=height, deviceScaleFactor=1, mobile=False)

    def press(self, name):
        button = f"""[...document.querySelectorAll('button')]
            .find(it => (it.ariaLabel ?? it.innerText).trim() == {json.dumps(name)})"""
        self.wait_for(button)
        self.run(f"{button}.click()")
        self.settle()

    def click(self, x, y):
        for kind in ["mousePressed", "mouseReleased"]:
            self.call("Input.dispatchMouseEvent", type=kind, x=x, y=y, button="left", clickCount=1)
        self.settle()

    def text(self, selector):
        return self.run(f"document.querySelector({json.dumps(selector)})?.innerText")

    def obstacles(self, selector, others):
        """Those of `others` that a match overlaps, or "edge" unless all of it is in the window."""
        return self.run(f"""{{
            const all = selector => [...document.querySelectorAll(selector)]
            const box = element => element.getBoundingClientRect()
            const overlap = (a, b) =>
                a.left < b.right && b.left < a.right && a.top < b.bottom && b.top < a.bottom
            const whole = a => a.left >= 0 && a.top >= 0 && a.right <= innerWidth && a.bottom <= innerHeight
            const ours = all({json.dumps(selector)})
            !ours.length || !ours.map(box).every(whole) ? ["edge"] : {json.dumps(others)}.filter(part =>
                all(part).some(other => ours.some(it => it != other && overlap(box(it), box(other)))))
        }}""")
