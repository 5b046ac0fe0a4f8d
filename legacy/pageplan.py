"""The production desk's old page planner.

It works out which pages are printed in color, lays the articles where the editor pencilled them,
and drops each advertisement into the first gap that will take it. It never moves an article, and
knows nothing of the positions that the sales desk has promised.

Pages are numbered from 1, the front cover.
"""

COVER = ("cover",)


def sheet_pages(sizes):
    """Returns the page numbers on each folded sheet, given the sheets' sizes, outermost first.

    The sheets are nested, so half of each one's pages come before the staples and half after.
    """
    front, back = 1, sum(sizes)
    sheets = []
    for size in sizes:
        half = size // 2
        sheets.append([*range(front, front + half), *range(back - half + 1, back + 1)])
        front += half
        back -= half
    return sheets


def color_pages(sheets):
    """Returns the color pages in order. Each sheet is (size, outer is color, inner is color).

    The press prints a sheet one side at a time. Once it's folded, the outer side has the sheet's
    1st, 4th, 5th, 8th... pages, and the inner side has its 2nd, 3rd, 6th, 7th...
    """
    found = []
    for (_, outer, inner), pages in zip(sheets, sheet_pages([sheet[0] for sheet in sheets])):
        for nth, page in enumerate(pages, start=1):
            is_color = inner if nth % 4 in (2, 3) else outer
            if is_color:
                found.append(page)
    return sorted(found)


def make_plan(page_count, color, articles, ads, competitors):
    """Returns a dict from a page's number to what's on it. Pages that it lacks are still gaps.

    `articles` has (first page, length) pairs, `ads` has (advertiser, is color) pairs, and
    `competitors` has groups of advertisers. A page holds COVER, ("article", index, part) or
    ("ad", index), all counted from 0. An advertisement that fits no gap is left out.
    """
    plan = {1: COVER}
    for index, (first, length) in enumerate(articles):
        for part in range(length):
            plan[first + part] = ("article", index, part)

    def faces_competitor(advertiser, page):
        across = plan.get(page + 1 if page % 2 == 0 else page - 1)
        if across is None or across[0] != "ad":
            return False
        other = ads[across[1]][0]
        return other != advertiser and any(
            advertiser in group and other in group for group in competitors
        )

    color = set(color)
    for index, (advertiser, is_color) in enumerate(ads):
        for page in range(2, page_count + 1):
            if page in plan or (is_color and page not in color):
                continue
            if not faces_competitor(advertiser, page):
                plan[page] = ("ad", index)
                break
    return plan
