#!/usr/bin/env python3
"""Plans a fully booked issue of 196 pages with the built program, and checks what it draws.

The pages are read back from the drawing, so this judges them as the production desk would. The issue
is then planned again, with conditions on half of its articles, and last with half of its advertisements
canceled and more on standby than it has room for.
"""
import json
import os
import random
import re
import subprocess

PAGES, ADS = 196, 60
rng = random.Random(1)

articles, left = [], PAGES - 1 - ADS
while left:
    pages = rng.randint(1, min(left, 5))
    kind = rng.choice(["review", "essay", "poem", "story"])
    articles.append({"title": f"Piece {len(articles)}", "kind": kind, "pages": pages})
    left -= pages

positions = ["back_cover", "front_half", "left_page", {"facing": "review"}, {"page": 50}]
ads = [
    {"advertiser": f"Firm {n}", "color": n % 3 == 0, "contracted": rng.sample(positions, n % 2)}
    for n in range(ADS)
]
colors = ["both", "outer", "neither", "inner", "neither", "both", "outer"]
with open("issue.json", "w") as file:
    json.dump(
        {
            "title": "Thick",
            "sheets": [{"pages": n, "color": color} for n, color in zip([4] + [32] * 6, colors)],
            "articles": articles,
            "ads": ads,
            "competitors": [[f"Firm {n}" for n in range(trade, ADS, 5)] for trade in range(5)],
        },
        file,
    )


def read_drawing(text):
    """Returns each page's (is color, heading, name), in the order of their numbers."""
    lines, found = text.splitlines(), []
    for row, line in enumerate(lines):
        for box in re.finditer(r"([┌╔])[─═]+ (\d+) ", line):
            labels = [lines[row + n][box.start() + 2 : box.start() + 17].strip() for n in (1, 2)]
            found.append((int(box[2]), box[1] == "╔", *labels))
    found.sort()
    assert [page[0] for page in found] == list(range(1, PAGES + 1))
    return [page[1:] for page in found]


def check(text):
    """Checks one plan, and returns how many ads it leaves out and how many contracts it breaks."""
    pages = read_drawing(text)
    assert [page[1:] for page in pages if "/" in page[1]] == [
        (f"{part + 1}/{article['pages']} {article['kind']}", article["title"])
        for article in articles
        for part in range(article["pages"])
    ]

    ad_on = {at + 1: int(page[2][5:]) for at, page in enumerate(pages) if page[1].startswith("AD")}
    assert len(set(ad_on.values())) == len(ad_on)

    honored = set()
    for page, ad in ad_on.items():
        across = page ^ 1
        assert pages[page - 1][0] or not ads[ad]["color"]
        assert across not in ad_on or ad_on[across] % 5 != ad % 5
        faces_review = across <= PAGES and pages[across - 1][1].endswith("review")
        is_met = [page == PAGES, page <= PAGES // 2, page % 2 == 1, faces_review, page == 50]
        if all(is_met[positions.index(position)] for position in ads[ad]["contracted"]):
            honored.add(ad)

    broken = [ad for ad in range(ADS) if ads[ad]["contracted"] and ad not in honored]
    assert [int(n) for n in re.findall(r"\(Firm (\d+)\) wanted", text)] == broken
    left_out = [ad for ad in range(ADS) if ad not in ad_on.values()]
    assert [int(n) for n in re.findall(r"\(Firm (\d+)\)\n", text)] == left_out
    return len(left_out), len(broken)


output = subprocess.check_output([os.environ["PROGRAM"], "issue.json"], encoding="utf-8")
old, new = map(check, output.split("THE NEW PLAN"))

# Only one advertisement can have the back cover, and only one page 50. The rest can all be kept.
wanting = [sum(ad["contracted"] == [one] for ad in ads) for one in ("back_cover", {"page": 50})]
assert new == (0, sum(wanting) - 2) and new < old, (old, new)


def conditions_met(text):
    """Returns, for each article, whether the drawing meets each condition."""
    pages, found = read_drawing(text), []
    for article in articles:
        on = [at + 1 for at, page in enumerate(pages) if page[2] == article["title"]]
        found.append(
            {
                "color": all(pages[page - 1][0] for page in on),
                "unbroken": on[-1] - on[0] == len(on) - 1,
                "full_spread": on[1:2] == [on[0] ^ 1],
                "left_page": on[0] % 2 == 1,
                "right_page": on[0] % 2 == 0,
            }
        )
    return found


for article, met in list(zip(articles, conditions_met(output.split("THE NEW PLAN")[0])))[::2]:
    article["required"] = rng.sample([name for name in met if met[name]], 1)
    article["preferred"] = rng.sample(list(met), 2)
with open("issue.json") as plain, open("conditions.json", "w") as file:
    json.dump({**json.load(plain), "articles": articles}, file)

for tries in ("300", "5000"):
    command = [os.environ["PROGRAM"], "--tries", tries, "conditions.json"]
    scores = []
    for text in subprocess.check_output(command, encoding="utf-8").split("THE NEW PLAN"):
        unmet = []
        for article, met in zip(articles, conditions_met(text)):
            assert all(met[name] for name in article.get("required", []))
            missed = [name for name in article.get("preferred", []) if not met[name]]
            unmet += [(article["title"], name.replace("_", " ")) for name in missed]
        assert re.findall(r"(Piece \d+) wanted to (?:be in|be|open on a) (.*), but", text) == unmet
        scores.append((*check(text), len(unmet)))
    assert scores[1] < scores[0], scores


def half_booked(standby):
    """Returns the text of each plan."""
    with open("conditions.json") as full:
        issue = {**json.load(full), "ads": ads[: ADS // 2], "standby": standby}
    issue["competitors"] = [[f"Firm {n}" for n in range(trade, ADS // 2, 2)] for trade in (0, 1)]
    with open("standby.json", "w") as file:
        json.dump(issue, file)
    command = [os.environ["PROGRAM"], "--tries", "300", "standby.json"]
    return subprocess.check_output(command, encoding="utf-8").split("THE NEW PLAN")


firms = [rng.randrange(ADS // 2) for _ in range(1000)]
for bare, text in zip(half_booked([]), half_booked([f"FIRM {firm}" for firm in firms])):
    pages, unused = dict(enumerate(read_drawing(bare), start=1)), []
    for number, firm in enumerate(firms, start=1):
        rivals = [f"Firm {n}" for n in range(firm % 2, ADS // 2, 2) if n != firm]
        barred = [page ^ 1 for page in pages if pages[page][2] in rivals]
        free = [page for page in pages if pages[page][1] == "(filler)" and page not in barred]
        if free:
            pages[free[0]] = (pages[free[0]][0], f"STANDBY {number}", f"Firm {firm}")
        else:
            unused.append(f"  Standby {number} (Firm {firm})\n")
    assert read_drawing(text) == list(pages.values())

    listed = f"Standby advertisements unused: {len(unused)}\n" + "".join(unused)
    before, after = (plan.split("Advertisements left out")[1] for plan in (bare, text))
    assert after == before.replace("Contracted positions", listed + "Contracted positions")
