#!/usr/bin/env python3
"""Kills the browser, and checks what's still there when it starts again."""
import unittest
from chromium import BrowserTest, flawless, key_script

chosen_level = ".segmented [aria-pressed=true]"


class Crash(BrowserTest):
    def test_a_win_is_kept(self):
        self.tab.visit("/")
        self.tab.lay("cmw")
        self.tab.expect_text(".tally", "0 tiles to lay")
        self.crash()
        self.tab.visit("/")
        self.tab.expect_text(".tally", "0 tiles to lay")

    def test_an_early_move_keeps_the_other_floors(self):
        self.play(1, "cmw")
        self.play(7, "cwc")
        self.crash()
        self.tab.visit_and_at_once("/?floor=2", key_script("c"))
        self.tab.visit("/?floor=1")
        self.tab.expect_text(".victory p", flawless)
        self.tab.visit("/?floor=7")
        self.tab.expect_text(".tally", "17 tiles to lay")

    def test_an_early_move_keeps_its_own_floor(self):
        self.play(1, "cmw")
        self.crash()
        self.tab.visit_and_at_once("/?floor=1", key_script("w"))
        for _ in ["a moment later", "after a reload"]:
            self.tab.expect_text(".victory p", flawless)
            self.tab.expect("""!!document.querySelector('[aria-label="B2, carpet"]')""")
            self.tab.visit("/?floor=1")

    def test_the_plain_address_opens_the_last_floor_and_stays_there(self):
        self.play(7, "c")
        self.crash()
        self.tab.visit("/")
        self.tab.expect_text(".floor", "Floor 7: Legal")
        self.tab.expect_text(".tally", "19 tiles to lay")

        other = self.new_tab()
        other.visit("/?floor=3")
        other.press("c")

        # The lift shows when the first tab has heard of that move.
        self.tab.evaluate("document.querySelector('.floor').click()")
        self.tab.expect_text(".stop:nth-child(3) small", "Begun")
        self.tab.expect_text(".floor", "Floor 7: Legal")

    def test_the_level_of_help_is_kept(self):
        self.tab.visit("/?floor=7")
        self.tab.evaluate("document.querySelector('.segmented :last-child').click()")
        self.tab.lay("c")
        self.crash()
        self.tab.visit("/")
        self.tab.expect_text(".tally", "19 tiles to lay")
        self.tab.expect_text(chosen_level, "Expert")


unittest.main()
