"""Drives Chromium over its debugging pipe, with nothing but Python's own library."""
import json
import os
import select
import shutil
import subprocess
import time

PATIENCE = 60  # seconds


class Chromium:
    def __init__(self, profile):
        names = [os.environ.get("CHROME_PATH", ""), "chromium", "chromium-browser", "google-chrome"]
        program = next(filter(None, map(shutil.which, names)))
        flags = ["--headless", "--remote-debugging-pipe", f"--user-data-dir={profile}"]
        flags += ["--lang=en-US", "--window-size=1280,1400", "--disable-background-networking"]
        if os.geteuid() == 0 or os.environ.get("STET_NO_BROWSER_SANDBOX"):
            flags.append("--no-sandbox")

        # It reads commands from descriptor 3, and answers on 4.
        self.process = subprocess.Popen(
            ["sh", "-c", 'exec "$@" 3<&0 4>&1 </dev/null >/dev/null 2>&1', "sh", program, *flags],
            stdin=subprocess.PIPE, stdout=subprocess.PIPE, bufsize=0,
        )
        self.unread, self.last_id = b"", 0

    def call(self, method, session=None, **params):
        self.last_id += 1
        command = {"id": self.last_id, "method": method, "params": params}
        if session:
            command["sessionId"] = session
        self.process.stdin.write(json.dumps(command).encode() + b"\0")
        while (reply := self.receive()).get("id") != self.last_id:
            pass
        assert "error" not in reply, reply
        return reply["result"]

    def receive(self):
        while b"\0" not in self.unread:
            assert select.select([self.process.stdout], [], [], PATIENCE)[0], "Chromium hangs"
            more = self.process.stdout.read(1 << 16)
            assert more, "Chromium has stopped"
            self.unread += more
        message, self.unread = self.unread.split(b"\0", 1)
        return json.loads(message)

    def close(self):
        self.process.stdin.close()
        try:
            self.process.wait(PATIENCE)
        finally:
            self.process.kill()


class Tab:
    """A tab with a cache and a storage of its own. A target is a control's whole label."""

    FIND = """[...document.querySelectorAll('input, select, button, a')].find(control =>
      control.checkVisibility() && [control.ariaLabel, control.innerText,
        control.labels?.[0]?.firstChild.textContent, control.labels?.[0]?.innerText]
        .some(name => name?.trim() === %s))"""

    def __init__(self, browser, address):
        self.browser = browser
        self.context = browser.call("Target.createBrowserContext")["browserContextId"]
        target = browser.call("Target.createTarget", url="about:blank", browserContextId=self.context)
        self.session = browser.call("Target.attachToTarget", flatten=True, **target)["sessionId"]
        self.call("Page.navigate", url=address)

    def call(self, method, **params):
        return self.browser.call(method, self.session, **params)

    def run(self, script):
        reply = self.call("Runtime.evaluate", expression=script, returnByValue=True, awaitPromise=True)
        assert "exceptionDetails" not in reply, reply
        return reply["result"].get("value")

    def wait_for(self, script):
        deadline = time.monotonic() + PATIENCE
        while not self.run(f"Boolean({script})"):
            assert time.monotonic() < deadline, f"never true: {script}\n{self.text('body')}"
            time.sleep(0.05)

    def settle(self):
        self.run("new Promise(done => requestAnimationFrame(() => setTimeout(done, 50)))")

    def text(self, selector):
        return self.run(f"document.querySelector({json.dumps(selector)})?.innerText")

    def find(self, target):
        control = self.FIND % json.dumps(target)
        self.wait_for(control)
        return control

    def click(self, target, times=1):
        x, y = self.run(f"""{{
          const control = {self.find(target)}
          control.scrollIntoView({{ block: 'center', behavior: 'instant' }})
          const box = control.getBoundingClientRect();
          [box.x + box.width / 2, box.y + box.height / 2] }}""")
        for count in range(1, times + 1):
            for kind in ["mousePressed", "mouseReleased"]:
                self.call("Input.dispatchMouseEvent", type=kind, x=x, y=y, button="left", clickCount=count)
            self.settle()

    def type(self, target, text):
        """Replaces what's in a field, or picks the option of a select that begins with the text."""
        control = self.find(target)
        if self.run(f"{control}.tagName") == "SELECT":
            self.run(f"""{{
              const select = {control}
              select.value = [...select.options].find(o => o.text.startsWith({json.dumps(text)})).value
              for (const name of ['input', 'change']) select.dispatchEvent(new Event(name, {{ bubbles: true }})) }}""")
        else:
            self.run(f"{{ const field = {control}; field.focus(); field.select() }}")
            self.call("Input.insertText", text=text)
        self.settle()

    def press_enter(self):
        for kind in ["keyDown", "keyUp"]:
            self.call("Input.dispatchKeyEvent", type=kind, key="Enter", code="Enter", text="\r", windowsVirtualKeyCode=13)
        self.settle()

    def close(self):
        self.browser.call("Target.disposeBrowserContext", browserContextId=self.context)
