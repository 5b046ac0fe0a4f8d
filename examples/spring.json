{
  "title": "Spring",
  "sheets": [{"pages": 4, "color": "both"}, {"pages": 4}],
  "articles": [
    {"title": "White City", "pages": 2, "required": ["unbroken"], "preferred": ["color"]},
    {"title": "Three Novels", "kind": "review", "pages": 2, "starts": 4}
  ],
  "ads": [
    {"advertiser": "Bank Tavor", "color": true, "contracted": ["back_cover"]},
    {"advertiser": "Bank Carmel", "preferred": [{"facing": "review"}]}
  ],
  "standby": ["Subscribe Now", "Alon Books"],
  "competitors": [["Bank Tavor", "Bank Carmel"]]
}
