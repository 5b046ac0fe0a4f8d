"""The Python side of old_module.stet, which translates to and from the old module's tuples."""
import pageplan
from stet import ArticlePage, Content


def color_pages(sheets):
    return pageplan.color_pages(
        [(sheet.pages, sheet.is_outer_color, sheet.is_inner_color) for sheet in sheets]
    )


def first_gaps(page_count, color_pages, articles, ads, competitors):
    plan = pageplan.make_plan(
        page_count,
        color_pages,
        [(article.first_page, article.pages) for article in articles],
        [(ad.advertiser, ad.is_color) for ad in ads],
        competitors,
    )
    return [to_content(plan.get(page)) for page in range(1, page_count + 1)]


def to_content(entry):
    match entry:
        case None:
            return Content.filler
        case pageplan.COVER:
            return Content.cover
        case ("article", article, part):
            return Content.article(ArticlePage(article, part))
        case ("ad", ad):
            return Content.ad(ad)
    raise ValueError(f"unknown page content: {entry!r}")
