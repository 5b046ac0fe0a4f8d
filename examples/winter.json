{
  "title": "מרפסת",
  "sheets": [
    {"pages": 4, "color": "both"},
    {"pages": 16, "color": "outer"},
    {"pages": 4}
  ],
  "articles": [
    {"title": "Contents", "kind": "column", "pages": 1, "starts": 3},
    {"title": "White City", "kind": "essay", "pages": 4},
    {"title": "שירים חדשים", "kind": "poetry", "pages": 2, "starts": 9},
    {"title": "A Late Quartet", "kind": "interview", "pages": 3, "starts": 12},
    {"title": "Three Novels", "kind": "review", "pages": 2, "starts": 16},
    {"title": "Haifa on Film", "kind": "review", "pages": 1},
    {"title": "The Night Bus", "kind": "story", "pages": 2, "starts": 20}
  ],
  "ads": [
    {"advertiser": "Cafe Dekel", "preferred": [{"facing": "poetry"}]},
    {"advertiser": "Bank Tavor", "color": true, "contracted": ["back_cover"]},
    {"advertiser": "Bank Carmel", "color": true, "contracted": ["front_half"], "preferred": ["back_cover"]},
    {"advertiser": "Alon Books", "contracted": [{"facing": "Three Novels"}]},
    {"advertiser": "סינמטק הנמל", "color": true, "contracted": [{"facing": "review"}]},
    {"advertiser": "Design Museum", "color": true, "preferred": ["left_page"]},
    {"advertiser": "Cafe Rimon", "preferred": ["center_spread"]}
  ],
  "competitors": [["Bank Tavor", "Bank Carmel"], ["Cafe Dekel", "Cafe Rimon"]]
}
