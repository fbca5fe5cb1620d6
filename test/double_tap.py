#!/usr/bin/env python3
"""Double taps on a slow phone."""
import unittest
from chromium import flawless
from phone import PhoneTest

# The keys that win a floor, in reading order.
answers = {9: "ccmcwmcwccmmccwwccccc", 11: "mcccccmmmcmcmccmcmwwccwcccmcwcmc"}


class DoubleTap(PhoneTest):
    def test_the_way_up_lays_no_tile(self):
        self.play(11, answers[11])
        for apart in [0.15, 0.3]:
            self.slow_down(1)
            self.tab.visit("/?floor=11")
            self.settle()
            self.slow_down(4)
            self.tap(*[self.find("button", "Up to floor 12")] * 2, apart=apart)
            self.tab.expect_text(".floor", "Floor 12: Penthouse")
            self.tab.expect_text(".tally", "31 tiles to lay")

        self.tap(self.find(".material", "Carpet"))
        self.tab.expect_text(".tally span", "30 tiles to lay")

    def test_the_lift_spends_no_hint(self):
        self.tab.visit("/?floor=1")
        self.slow_down(4)
        self.open_lift()
        self.tap(*[self.find(".stop", "Server Room", across=0.9)] * 2)
        self.tab.expect_text(".floor", "Floor 8: Server Room")
        self.tab.expect_text(".tally", "22 tiles to lay")
        self.tab.expect("document.querySelector('.hinting')", None)
        self.open_lift()
        self.tab.expect_text(".stop[aria-current] small", "New")

    def test_the_last_tile_leaves_the_win_on_show(self):
        self.play(9, answers[9][:-1])
        self.slow_down(6)
        self.settle()
        self.tap(*[self.find(".material", "Carpet")] * 2)
        self.tab.expect_text(".floor", "Floor 9: Archive")
        self.tab.expect_text(".victory p", flawless)

    def test_quick_taps_in_ordinary_play_all_count(self):
        self.tab.visit("/?floor=1")
        self.slow_down(4)
        self.settle()
        self.tap(*[self.find(".tile, .material", words) for words in ["B2", "Carpet", "C2", "Metal", "B3", "Wood"]])
        self.tab.expect_text(".victory p", flawless)


unittest.main()
