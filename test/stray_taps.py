#!/usr/bin/env python3
"""However a tap brings a new floor or a win, and whenever the phone is busy, stray taps change nothing."""
import unittest
from phone import PhoneTest

right = "ArrowRight"
won = ["c", right, "m", right, "w"]

# The keys that lead up to it in the lobby, and then the control's selector and words.
ways_to_a_new_screen = [
    (won, "button", "Up to floor 2"),
    (won, "button", "Play again"),
    (won[:-1], ".material", "Wood"),
    (won[:-1] + ["p", "c", "m"], "button", "Ink in"),
    ([], ".stop", "Mail Room"),
]

# This notes each click that gets through, and keeps the page busy some frames after the first.
watch_clicks = """
    window.pressed = []
    addEventListener('click', event => {
      const stall = frames => {
        if (frames > 0) return requestAnimationFrame(() => stall(frames - 1))
        for (const end = Date.now() + 1200; Date.now() < end;);
      }
      if (pressed.push(event.target.textContent) == 1) stall(%d)
    })"""


class StrayTaps(PhoneTest):
    def only_the_first_counts(self, busy_after_frames, later_taps, apart):
        for keys, selector, words in ways_to_a_new_screen:
            with self.subTest(words):
                self.tab.load("/icon.svg")
                self.tab.call("Storage.clearDataForOrigin", origin=self.site, storageTypes="all")
                self.tab.visit("/?floor=1")
                self.tab.press(*keys)
                if selector == ".stop":
                    self.open_lift()
                self.tab.evaluate("scrollTo(0, %d)" % (1000 if words == "Ink in" else 0))
                self.settle()
                first = self.find(selector, words)
                self.tab.evaluate(watch_clicks % busy_after_frames)
                self.tap(first, *later_taps(first), apart=apart)
                self.assertEqual(len(self.tab.evaluate("pressed")), 1)

    def test_no_tap_counts_that_was_made_before_the_screen_was_drawn(self):
        elsewhere = [{"x": 190, "y": 20}, {"x": 350, "y": 450}, {"x": 80, "y": 745}]
        self.only_the_first_counts(0, lambda first: [first, *elsewhere, first], apart=0.2)

    def test_no_second_half_counts_though_the_screen_was_drawn_in_time(self):
        self.only_the_first_counts(4, lambda first: [{"x": first["x"] - 10, "y": first["y"] + 5}], apart=0.4)


unittest.main()
