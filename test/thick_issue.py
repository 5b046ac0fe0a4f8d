#!/usr/bin/env python3
"""Plans issues of 196 pages with the built program, and checks what it draws.

The pages are read back from the drawing, so this judges them as the production desk would.
"""
import json
import os
import random
import re
import subprocess
import unittest
from typing import NamedTuple

PAGES, ADS = 196, 60
POSITIONS = ["back_cover", "front_half", "left_page", {"facing": "review"}, {"page": 50}]


class Page(NamedTuple):
    is_color: bool
    heading: str  # such as "2/3 review", "AD 4, color" or "(filler)"
    name: str  # the article's title, or the advertiser


class Plans(NamedTuple):
    old: str
    new: str


def run(issue, tries=None):
    """Returns the text of each plan."""
    with open("issue.json", "w") as file:
        json.dump(issue, file)
    options = [] if tries is None else ["--tries", str(tries)]
    command = [os.environ["PROGRAM"], *options, "issue.json"]
    return Plans(*subprocess.check_output(command, encoding="utf-8").split("THE NEW PLAN"))


def read_drawing(text):
    """Returns each Page by its number, in the order of the numbers."""
    lines, found = text.splitlines(), []
    for row, line in enumerate(lines):
        for box in re.finditer(r"(?P<corner>[┌╔])[─═]+ (?P<number>\d+) ", line):
            heading, name = (lines[row + n][box.start() + 2 : box.start() + 17].strip() for n in (1, 2))
            found.append((int(box["number"]), Page(box["corner"] == "╔", heading, name)))
    found.sort()
    assert [number for number, _ in found] == list(range(1, PAGES + 1))
    return dict(found)


def across(number):
    """Returns the other page of the spread. For a cover, that's a page that doesn't exist."""
    return number ^ 1


def trades(firm_count, trade_count):
    """Deals the firms into groups of competitors."""
    return [[f"Firm {n}" for n in range(trade, firm_count, trade_count)] for trade in range(trade_count)]


def are_rivals(issue, name, other):
    return name != other and any(name in group and other in group for group in issue["competitors"])


def fully_booked(rng):
    """Returns an issue with no spare page, in which every other advertisement has a contract."""
    articles, left = [], PAGES - 1 - ADS
    while left:
        pages = rng.randint(1, min(left, 5))
        kind = rng.choice(["review", "essay", "poem", "story"])
        articles.append({"title": f"Piece {len(articles)}", "kind": kind, "pages": pages})
        left -= pages

    ads = [
        {"advertiser": f"Firm {n}", "color": n % 3 == 0, "contracted": rng.sample(POSITIONS, n % 2)}
        for n in range(ADS)
    ]
    colors = ["both", "outer", "neither", "inner", "neither", "both", "outer"]
    return {
        "title": "Thick",
        "sheets": [{"pages": n, "color": color} for n, color in zip([4] + [32] * 6, colors)],
        "articles": articles,
        "ads": ads,
        "competitors": trades(ADS, 5),
    }


def with_conditions(rng, issue):
    """Returns a copy in which every other article has two preferences, and one requirement that's
    met as pencilled."""
    pencilled = read_drawing(run(issue, tries=0).old)
    articles = [dict(article) for article in issue["articles"]]
    for article in articles[::2]:
        met = conditions_met(article, pencilled)
        article["required"] = rng.sample([name for name in met if met[name]], 1)
        article["preferred"] = rng.sample(list(met), 2)
    return {**issue, "articles": articles}


def conditions_met(article, pages):
    """Returns whether the pages meet each condition for this article."""
    on = [number for number, page in pages.items() if page.name == article["title"]]
    return {
        "color": all(pages[number].is_color for number in on),
        "unbroken": on[-1] - on[0] == len(on) - 1,
        "full_spread": on[1:2] == [across(on[0])],
        "left_page": on[0] % 2 == 1,
        "right_page": on[0] % 2 == 0,
    }


def is_honored(position, number, pages):
    faces_review = across(number) in pages and pages[across(number)].heading.endswith("review")
    is_met = [number == PAGES, number <= PAGES // 2, number % 2 == 1, faces_review, number == 50]
    return is_met[POSITIONS.index(position)]


def check_articles(issue, text):
    """Checks one plan's articles, and returns how many of their preferences it leaves unmet."""
    pages, unmet = read_drawing(text), []
    assert [(page.heading, page.name) for page in pages.values() if "/" in page.heading] == [
        (f"{part + 1}/{article['pages']} {article['kind']}", article["title"])
        for article in issue["articles"]
        for part in range(article["pages"])
    ]

    for article in issue["articles"]:
        met = conditions_met(article, pages)
        assert all(met[name] for name in article.get("required", []))
        missed = [name for name in article.get("preferred", []) if not met[name]]
        unmet += [(article["title"], name.replace("_", " ")) for name in missed]
    assert re.findall(r"(Piece \d+) wanted to (?:be in|be|open on a) (.*), but", text) == unmet
    return len(unmet)


def check_ads(issue, text):
    """Checks one plan's ads, and returns how many it leaves out and how many contracts it breaks."""
    pages = read_drawing(text)
    ads = {ad["advertiser"]: ad for ad in issue["ads"]}
    firm_on = {number: page.name for number, page in pages.items() if page.heading.startswith("AD")}
    assert len(set(firm_on.values())) == len(firm_on)

    honored = set()
    for number, firm in firm_on.items():
        assert pages[number].is_color or not ads[firm]["color"]
        assert not are_rivals(issue, firm, firm_on.get(across(number)))
        if all(is_honored(position, number, pages) for position in ads[firm]["contracted"]):
            honored.add(firm)

    broken = [firm for firm, ad in ads.items() if ad["contracted"] and firm not in honored]
    assert re.findall(r"\((Firm \d+)\) wanted", text) == broken
    left_out = [firm for firm in ads if firm not in firm_on.values()]
    assert re.findall(r"\((Firm \d+)\)\n", text) == left_out
    return len(left_out), len(broken)


def check(issue, text):
    """Checks one plan, and returns what it loses, with what matters most first."""
    return (*check_ads(issue, text), check_articles(issue, text))


def standby_by_hand(issue, bare_pages, firms):
    """Returns the pages once these firms have had their turns, and a line for each that's unused."""
    pages, unused = dict(bare_pages), []
    for entry, firm in enumerate(firms, start=1):
        barred = [across(number) for number, page in pages.items() if are_rivals(issue, firm, page.name)]
        filler = [number for number, page in pages.items() if page.heading == "(filler)"]
        free = [number for number in filler if number not in barred]
        if free:
            pages[free[0]] = pages[free[0]]._replace(heading=f"STANDBY {entry}", name=firm)
        else:
            unused.append(f"  Standby {entry} ({firm})\n")
    return pages, unused


class ThickIssue(unittest.TestCase):
    def test_every_contract_is_kept_that_can_be(self):
        issue = fully_booked(random.Random(1))
        old, new = (check(issue, text) for text in run(issue))

        # Only one advertisement can have the back cover, and only one page 50. The rest can all be kept.
        wanting = sum(ad["contracted"] in (["back_cover"], [{"page": 50}]) for ad in issue["ads"])
        self.assertEqual(new, (0, wanting - 2, 0))
        self.assertLess(new, old)

    def test_requirements_are_kept_and_the_new_plan_is_better(self):
        rng = random.Random(1)
        issue = with_conditions(rng, fully_booked(rng))
        for tries in (300, 5000):
            old, new = (check(issue, text) for text in run(issue, tries))
            self.assertLess(new, old)

    def test_standby_fills_a_half_booked_issue_and_changes_nothing_else(self):
        rng = random.Random(1)
        issue = with_conditions(rng, fully_booked(rng))
        issue.update(ads=issue["ads"][: ADS // 2], competitors=trades(ADS // 2, 2), standby=[])
        firms = [f"Firm {rng.randrange(ADS // 2)}" for _ in range(1000)]
        with_standby = {**issue, "standby": [firm.upper() for firm in firms]}

        for bare, filled in zip(run(issue, tries=300), run(with_standby, tries=300)):
            pages, unused = standby_by_hand(issue, read_drawing(bare), firms)
            self.assertEqual(read_drawing(filled), pages)

            listed = f"Standby advertisements unused: {len(unused)}\n" + "".join(unused)
            before, after = (text.split("Advertisements left out")[1] for text in (bare, filled))
            self.assertEqual(after, before.replace("Contracted positions", listed + "Contracted positions"))


unittest.main()
