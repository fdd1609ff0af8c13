"""Drives Chromium, for what a scene can't see: the pixels of a page, and all that it has stored."""
import json
import os
import shutil
import subprocess
import sys
import tempfile
import time
from contextlib import contextmanager

from harness import PASSWORD


@contextmanager
def browser():
    program = os.environ.get("CHROME_PATH") or shutil.which("chromium")
    if not program:
        with open(os.environ["SKIP_FILE"], "w") as reason:
            reason.write("Chromium isn't installed.")
        sys.exit()

    with tempfile.TemporaryDirectory(ignore_cleanup_errors=True) as profile:
        flags = ["--headless", "--remote-debugging-pipe", f"--user-data-dir={profile}"]
        if os.environ.get("STET_NO_BROWSER_SANDBOX"):
            flags.append("--no-sandbox")

        # Chromium reads its commands from descriptor 3, and answers on 4.
        command = ["sh", "-c", 'exec "$@" 3<&0 4>&1 >/dev/null 2>&1', "sh", program, *flags]
        process = subprocess.Popen(command, stdin=subprocess.PIPE, stdout=subprocess.PIPE)
        try:
            yield Browser(process)
        finally:
            process.terminate()
            process.wait()


class Browser:
    def __init__(self, process):
        self.process, self.last_id, self.unread = process, 0, b""

    def send(self, method, params, session=None):
        self.last_id += 1
        message = {"id": self.last_id, "method": method, "params": params}
        message |= {"sessionId": session} if session else {}
        self.process.stdin.write(json.dumps(message).encode() + b"\0")
        self.process.stdin.flush()
        while True:
            while b"\0" not in self.unread:
                piece = self.process.stdout.read1()
                assert piece, "Chromium has stopped"
                self.unread += piece
            reply, self.unread = self.unread.split(b"\0", 1)
            reply = json.loads(reply)
            if reply.get("id") == self.last_id:
                if "error" in reply:
                    raise RuntimeError(reply["error"])
                return reply["result"]

    def open_tab(self, path):
        tab = Tab(self)
        tab.visit(path)
        return tab


class Tab:
    def __init__(self, browser):
        self.browser = browser
        self.target = browser.send("Target.createTarget", {"url": "about:blank"})
        attached = browser.send("Target.attachToTarget", self.target | {"flatten": True})
        self.session = attached["sessionId"]
        size = {"width": 1366, "height": 768, "deviceScaleFactor": 1, "mobile": False}
        self.send("Emulation.setDeviceMetricsOverride", **size)

    def send(self, method, **params):
        return self.browser.send(method, params, self.session)

    def run(self, function, *arguments):
        """Calls a JavaScript function in the page, and returns its result."""
        call = f"({function})(...{json.dumps(arguments)})"
        reply = self.send("Runtime.evaluate", expression=call, awaitPromise=True, returnByValue=True)
        assert "exceptionDetails" not in reply, reply
        return reply["result"].get("value")

    def wait_for(self, function, *arguments):
        for _ in range(1200):
            try:
                if result := self.run(function, *arguments):
                    return result
            except RuntimeError:
                pass  # The page was being replaced.
            time.sleep(0.05)
        raise TimeoutError(arguments, self.run("() => document.body.innerText"))

    def wait_for_text(self, text):
        self.wait_for("text => document.body?.innerText.includes(text)", text)

    def visit(self, path):
        self.send("Page.navigate", url=f"http://127.0.0.1:{os.environ['PORT']}{path}")
        self.wait_for("() => location.host && document.readyState == 'complete'")

    def click(self, label):
        """Clicks the control that has this label, once it's there and nothing covers it."""
        self.send("Page.bringToFront")
        x, y = self.wait_for(
            """label => {
                // A screen that the server drew can show before its script has taken over.
                if (document.getElementById('first-draw')) return
                for (const it of document.querySelectorAll('a, button:enabled, label')) {
                    if ((it.ariaLabel ?? it.innerText).trim() != label) continue
                    it.scrollIntoView({ block: 'center' })
                    const box = it.getBoundingClientRect()
                    const middle = [box.x + box.width / 2, box.y + box.height * .75]
                    if (it.contains(document.elementFromPoint(...middle))) return middle
                }
            }""",
            label,
        )
        for kind in ["mouseMoved", "mousePressed", "mouseReleased"]:
            button = "none" if kind == "mouseMoved" else "left"
            self.send("Input.dispatchMouseEvent", type=kind, x=x, y=y, button=button, clickCount=1)

    def type(self, label, text):
        self.click(label)
        self.run("() => document.activeElement.select()")
        self.send("Input.insertText", text=text)

    def sign_in(self, name):
        self.type("Email", f"{name}@example.com")
        self.type("Password", PASSWORD)
        self.click("Sign in")
        self.wait_for_text("Sign out")

    def close(self):
        self.browser.send("Target.closeTarget", self.target)

    def block(self, *addresses):
        """Requests for these addresses fail, until the next call. They may have a * in them."""
        self.send("Network.enable")
        self.send("Network.setBlockedURLs", urls=addresses)

    def pixels(self, selector):
        """For each element that matches, the red, green and blue of each pixel that's drawn there."""
        picture = self.send("Page.captureScreenshot", optimizeForSpeed=True)["data"]
        drawn = self.run(
            """async (picture, selector) => {
                const bytes = Uint8Array.from(atob(picture), it => it.charCodeAt())
                const pen = new OffscreenCanvas(innerWidth, innerHeight).getContext('2d')
                pen.drawImage(await createImageBitmap(new Blob([bytes])), 0, 0)
                return [...document.querySelectorAll(selector)].map(it => {
                    const { x, y, width, height } = it.getBoundingClientRect()
                    return pen.getImageData(x, y, width, height).data.join()
                })
            }""",
            picture,
            selector,
        )
        channels = [list(map(int, it.split(","))) for it in drawn]
        return [list(zip(it[0::4], it[1::4], it[2::4])) for it in channels]

    def set_theme(self, scheme, forced_colors):
        features = {"prefers-color-scheme": scheme, "forced-colors": forced_colors}
        listed = [{"name": name, "value": value} for name, value in features.items()]
        self.send("Emulation.setEmulatedMedia", features=listed)
        self.run("() => document.getAnimations().forEach(it => it.finish())")

    def stored(self):
        """Every key and value that this tab can find in the browser's storage, as one text."""
        return self.run(
            """async () => {
                const answer = it => new Promise(done => it.onsuccess = () => done(it.result))
                const found = [{ ...localStorage }, { ...sessionStorage }, history.state]
                for (const { name } of await indexedDB.databases()) {
                    const database = await answer(indexedDB.open(name))
                    for (const table of database.objectStoreNames) {
                        const rows = () => database.transaction(table).objectStore(table)
                        found.push(await answer(rows().getAllKeys()))
                        for (const row of await answer(rows().getAll())) {
                            found.push(row instanceof Blob ? await row.text() : row)
                        }
                    }
                    database.close()
                }
                found.push(document.cookie, await caches.keys())
                return JSON.stringify(found, (_, it) => it instanceof Map ? [...it] : it)
            }"""
        )
