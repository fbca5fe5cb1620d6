#!/usr/bin/env python3
"""Solves the lobby in the built site, kills the browser, and checks that the win is still there.

A page test can't kill its browser, so this drives a Chromium of its own.
"""
import contextlib, functools, http.server, json, os, signal, subprocess, tempfile, threading, time


class Tab:
    """The one tab of a Chromium that takes DevTools commands through its pipes."""

    def __init__(self, chromium, address):
        self.chromium, self.session = chromium, {}
        target = self.call("Target.createTarget", url=address)
        self.session = self.call("Target.attachToTarget", flatten=True, **target)

    def call(self, method, **params):
        command = {"id": 1, "method": method, "params": params, **self.session}
        self.chromium.stdin.write(json.dumps(command).encode() + b"\0")
        self.chromium.stdin.flush()
        while True:
            reply = json.loads(b"".join(iter(lambda: self.chromium.stdout.read(1) or b"\0", b"\0")))
            if "id" in reply:
                return reply.get("result", {})

    def expect_tally(self, wanted):
        for _ in range(100):
            reply = self.call("Runtime.evaluate", expression="document.querySelector('.tally')?.innerText")
            shown = reply.get("result", {}).get("value")
            if shown == wanted:
                return
            time.sleep(0.1)
        raise SystemExit(f"FAILED: the page shows {shown!r}, and not {wanted!r}")


@contextlib.contextmanager
def tab_that_crashes(profile, address):
    command = ('exec "${CHROME_PATH:-chromium}" --headless --no-sandbox --disable-background-networking'
               ' --remote-debugging-pipe --user-data-dir="$0" 3<&0 4>&1 >/dev/null 2>&1')
    chromium = subprocess.Popen(["sh", "-c", command, profile], start_new_session=True,
                                stdin=subprocess.PIPE, stdout=subprocess.PIPE)
    try:
        yield Tab(chromium, address)
    finally:
        os.killpg(chromium.pid, signal.SIGKILL)
        chromium.wait()


class QuietHandler(http.server.SimpleHTTPRequestHandler):
    def log_message(self, *_):
        pass


with tempfile.TemporaryDirectory() as folder:
    site, profile = f"{folder}/site", f"{folder}/profile"
    subprocess.run(["stet", "build", "-o", site], cwd=f"{os.path.dirname(__file__)}/..", check=True)
    handler = functools.partial(QuietHandler, directory=site)
    server = http.server.ThreadingHTTPServer(("127.0.0.1", 0), handler)
    threading.Thread(target=server.serve_forever, daemon=True).start()
    address = f"http://127.0.0.1:{server.server_port}/"

    with tab_that_crashes(profile, address) as tab:
        tab.expect_tally("3 tiles to lay")
        for key in ["c", "ArrowRight", "m", "ArrowRight", "w"]:
            tab.call("Input.dispatchKeyEvent", type="keyDown", key=key)
        tab.expect_tally("0 tiles to lay")
        time.sleep(2)

    with tab_that_crashes(profile, address) as tab:
        tab.expect_tally("0 tiles to lay")

print("The win outlasted the crash.")
