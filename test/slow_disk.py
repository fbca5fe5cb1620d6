#!/usr/bin/env python3
"""However late the saves come back after a crash, the page is as it would be without one.

A crash takes what's in localStorage, and leaves the copy in IndexedDB. So these tests empty the one,
and have a second tab hold up the other.
"""
import json, time, unittest
from chromium import BrowserTest, key_script

# The floors are the last played, a won one, a begun one and a new one.
addresses = ["/", "/?floor=1", "/?floor=7", "/?floor=2"]

moves = {
    "lay a tile": key_script("w"),
    "take a hint": key_script("h"),
    "make a mark": key_script("p") + ";" + key_script("m"),
    "choose a level": "document.querySelector('.segmented button').click()",
}

look = "window.seen = document.body.innerText"

# An empty database is left free, so that waiting for just any of them won't pass.
hold_up_databases = """(async () => {
  const result = request => new Promise(done => request.onsuccess = () => done(request.result))
  window.isHolding = true
  for (const {name} of await indexedDB.databases()) {
    const database = await result(indexedDB.open(name))
    for (const storeName of database.objectStoreNames) {
      const store = database.transaction(storeName, 'readwrite').objectStore(storeName)
      if (await result(store.count())) (async () => { while (isHolding) await result(store.count()) })()
    }
    database.close()
  }
})()"""


class SlowDisk(BrowserTest):
    def setUp(self):
        super().setUp()
        self.play(1, "cmw")
        self.tab.evaluate("document.querySelector('.segmented :last-child').click()")
        self.play(7, "cwc")
        time.sleep(2)
        self.holder = self.new_tab()
        self.holder.load("/icon.svg")
        self.tab.call("Page.bringToFront")

    def let_go(self):
        time.sleep(0.3)
        self.holder.evaluate("isHolding = false")

    def reopen_and_at_once(self, address, script):
        self.tab.load("/icon.svg")
        self.tab.evaluate("localStorage.clear()")
        self.holder.evaluate(hold_up_databases)
        self.tab.visit_and_at_once(address, script, meanwhile=self.let_go)

    def saved_games(self):
        text = self.tab.evaluate("Object.entries(localStorage).find(([key]) => key.endsWith('floors'))[1]")
        return {game["number"]: game for game in json.loads(text)["attempts"]}

    def test_the_first_screen_is_the_usual_one(self):
        usual = {}
        for address in addresses:
            self.tab.visit_and_at_once(address, look)
            usual[address] = self.tab.evaluate("seen")

        for address in addresses:
            with self.subTest(address):
                self.reopen_and_at_once(address, look)
                self.assertEqual(self.tab.evaluate("seen"), usual[address])

    def test_no_first_move_costs_a_tile_or_a_result(self):
        before = self.saved_games()
        self.assertEqual([game["best"] for game in before.values()], ["flawless", "unsolved"])
        for address in addresses:
            for name, move in moves.items():
                self.reopen_and_at_once(address, move)
                after, case = self.saved_games(), f"{name} at {address}"
                for number, game in before.items():
                    self.assertIn(number, after, case)
                    self.assertEqual(after[number]["best"], game["best"], case)
                    kept = [was and now for was, now in zip(game["laid"], after[number]["laid"])]
                    self.assertEqual(kept, game["laid"], case)

    def test_a_reload_that_cuts_a_save_short_leaves_nothing_for_a_crash_to_take(self):
        for name, move in moves.items():
            self.tab.visit("/?floor=2")
            self.holder.evaluate(hold_up_databases)
            self.tab.evaluate(move)
            self.tab.visit_and_at_once("/?floor=2", look, meanwhile=self.let_go)
            reloaded = (self.tab.evaluate("seen"), self.saved_games())
            time.sleep(2)
            self.reopen_and_at_once("/?floor=2", look)
            self.assertEqual((self.tab.evaluate("seen"), self.saved_games()), reloaded, name)


unittest.main()
