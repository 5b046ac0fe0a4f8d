#!/usr/bin/env python3
"""Tests the old Python module by itself."""
import pathlib
import sys
import unittest

sys.dont_write_bytecode = True
sys.path.insert(0, str(pathlib.Path(__file__).resolve().parent.parent / "legacy"))

from pageplan import COVER, color_pages, make_plan, sheet_pages


class ColorPages(unittest.TestCase):
    def test_sheets_are_nested(self):
        self.assertEqual(sheet_pages([4, 8]), [[1, 2, 11, 12], [3, 4, 5, 6, 7, 8, 9, 10]])

    def test_the_two_sides_of_a_sixteen_page_sheet(self):
        self.assertEqual(color_pages([(16, True, False)]), [1, 4, 5, 8, 9, 12, 13, 16])
        self.assertEqual(color_pages([(16, False, True)]), [2, 3, 6, 7, 10, 11, 14, 15])

    def test_a_color_cover_around_a_black_sheet(self):
        self.assertEqual(color_pages([(4, True, True), (8, False, False)]), [1, 2, 11, 12])


class FirstGaps(unittest.TestCase):
    def test_ads_fill_the_gaps_around_an_article(self):
        plan = make_plan(8, [], [(3, 2)], [("A", False), ("B", False)], [])
        self.assertEqual(
            plan, {1: COVER, 2: ("ad", 0), 3: ("article", 0, 0), 4: ("article", 0, 1), 5: ("ad", 1)}
        )

    def test_a_color_ad_waits_for_a_color_page_or_is_left_out(self):
        plan = make_plan(4, [1, 4], [], [("A", True), ("B", True)], [])
        self.assertEqual(plan, {1: COVER, 4: ("ad", 0)})

    def test_an_ad_may_face_its_own_advertiser_but_not_a_competitor(self):
        ads = [("A", False), ("B", False), ("A", False)]
        plan = make_plan(4, [], [], ads, [["A", "B"]])
        self.assertEqual(plan, {1: COVER, 2: ("ad", 0), 3: ("ad", 2), 4: ("ad", 1)})

    def test_an_advertiser_in_two_groups_avoids_both_of_them(self):
        groups = [["A", "B"], ["B", "C"]]
        for rival in "AC":
            plan = make_plan(4, [], [], [(rival, False), ("B", False)], groups)
            self.assertEqual(plan, {1: COVER, 2: ("ad", 0), 4: ("ad", 1)})


unittest.main()
