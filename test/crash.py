#!/usr/bin/env python3
"""Kills the browser, and checks what's still there when it starts again."""
import unittest
from chromium import BrowserTest


class Crash(BrowserTest):
    def test_a_win_is_kept(self):
        self.tab.visit("/")
        self.tab.lay("cmw")
        self.tab.expect_text(".tally", "0 tiles to lay")
        self.crash()
        self.tab.visit("/")
        self.tab.expect_text(".tally", "0 tiles to lay")


unittest.main()
