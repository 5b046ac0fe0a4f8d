import ./issue { Ad, Article, Sheet }

test "prices sort as scores do" {
  ad = Ad {
    advertiser: "M",
    contracted: [:left_page, :front_half],
    preferred: [:page(3), :page(5)],
  }

  article = Article { title: "A", pages: 2, preferred: [:color, :unbroken] }
  prices =
    Prices(Issue { title: "T", sheets: [Sheet { pages: 8 }], articles: [article], ads: [ad] })
  first = Score {
    left_out: each(0..2),
    contracted: each(0..3),
    article_preferred: each(0..3),
    ad_preferred: each(0..3),
  }

  second = Score {
    left_out: each(0..2),
    contracted: each(0..3),
    article_preferred: each(0..3),
    ad_preferred: each(0..3),
  }

  expect (prices.of(first) < prices.of(second)) == (first < second)
}
