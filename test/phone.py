"""A phone of 390 by 780, whose taps are made on time, without waiting for the page to answer."""
import time
from chromium import BrowserTest


class PhoneTest(BrowserTest):
    def setUp(self):
        super().setUp()
        self.tab.call("Emulation.setDeviceMetricsOverride", width=390, height=780,
                      deviceScaleFactor=1, mobile=True)
        self.tab.call("Emulation.setTouchEmulationEnabled", enabled=True)

    def slow_down(self, times):
        self.tab.call("Emulation.setCPUThrottlingRate", rate=times)

    def settle(self):
        """Waits for the page to draw what it has to, and then for a second."""
        self.tab.evaluate("new Promise(done => requestAnimationFrame(() => requestAnimationFrame(done)))")
        time.sleep(1)

    def find(self, selector, words="", across=0.5):
        """The point that's that far across the first match with those words."""
        return self.tab.evaluate(f"""(() => {{
            const match = [...document.querySelectorAll({selector!r})].find(it => it.textContent.includes({words!r}))
            const box = match.getBoundingClientRect()
            return {{x: box.x + box.width * {across}, y: box.y + box.height / 2}}
        }})()""")

    def tap(self, *points, apart=0.15):
        """Each touch says when it was made, so a busy machine that sends it late changes nothing."""
        start = time.time()
        for count, point in enumerate(points):
            for kind, touches, delay in [("touchStart", [point], 0), ("touchEnd", [], 0.04)]:
                made_at = start + count * apart + delay
                time.sleep(max(0, made_at - time.time()))
                self.tab.send("Input.dispatchTouchEvent", type=kind, touchPoints=touches, timestamp=made_at)

        # DevTools answers this once the page has had all the taps.
        self.tab.call("Input.dispatchMouseEvent", type="mouseMoved", x=0, y=0)
        self.settle()

    def open_lift(self):
        self.settle()
        self.tap(self.find(".floor"))
