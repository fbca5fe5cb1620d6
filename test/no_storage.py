#!/usr/bin/env python3
"""Opens the page in a browser whose storage never answers, and in one that refuses it."""
import json, pathlib, time, unittest
from chromium import BrowserTest, flawless

never_answer = "IDBFactory.prototype.open = () => new EventTarget()"

# This is Chromium's own setting, "Don't allow sites to save data on your device".
block_site_data = {"profile": {"default_content_setting_values": {"cookies": 2}}}


class NoStorage(BrowserTest):
    def test_no_floor_shows_while_storage_hangs(self):
        self.tab.call("Page.addScriptToEvaluateOnNewDocument", source=never_answer)
        self.tab.load("/")
        self.tab.expect_text(".loading", "Loading your games…")
        time.sleep(3)
        self.assertEqual(self.tab.evaluate("document.body.innerText"), "Loading your games…")
        self.assertIsNone(self.tab.evaluate("document.querySelector('.plan')"))

    def test_a_floor_can_be_won_when_storage_is_refused(self):
        self.chromium.kill()
        settings = pathlib.Path(self.profile, "Default", "Preferences")
        settings.parent.mkdir(exist_ok=True)
        settings.write_text(json.dumps(block_site_data))
        self.start()
        self.tab.visit("/")
        self.tab.expect("try { localStorage } catch (error) { error.name }", "SecurityError")
        self.tab.expect_text(".floor", "Floor 1: Lobby")
        self.tab.lay("cmw")
        self.tab.expect_text(".victory p", flawless)


unittest.main()
