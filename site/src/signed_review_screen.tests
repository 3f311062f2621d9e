// A real server only signs by today's arithmetic, so here a fake one sends a review whose figures
// that arithmetic wouldn't give. Anything that the screen works out for itself then shows.
import test_server { TestRequest, TestResponse }
import test_tabs { css, open_tab }

const review_by_other_rules = `
  {
    "year": 2026, "rating": 3, "summary": "Fine", "signed_on": "2027-01-05",
    "employee": "Elias", "signer": "Mia",
    "employee_address": "eli@example.com", "signer_address": "mia@example.com",
    "entries": [{
      "id": "n", "author": "Mia", "is_edited": false, "is_withdrawn": false,
      "may_change": false, "may_respond": false,
      "evidence": {
        "observation": {"date": "2026-10-01", "quality": "craft", "mark": 3, "text": "Neat"},
        "marked_on": "2026-10-11"
      }
    }],
    "withdrawn": [],
    "figures": {
      "assessed": {
        "year": 2026, "last_day": "2026-12-31", "count": 1, "result": 310,
        "quarters": [
          {"quarter": 1, "count": 0, "coverage": "missing"},
          {"quarter": 2, "count": 0, "coverage": "missing"},
          {"quarter": 3, "count": 0, "coverage": "missing"},
          {"quarter": 4, "count": 1, "average": 320, "coverage": "crowded"}
        ],
        "recent_days": 92, "recent_count": 1, "recent_average": 290, "is_mostly_recent": true,
        "hindsight_days": 7, "hindsight_count": 1
      },
      "fit": "leans_on_recent_weeks",
      "qualities": [
        {"quality": "craft", "count": 1, "averages": [null, null, null, 330], "result": 340}
      ]
    }
  }
  `

const eli_cover = `
  {
    "id": "eli", "name": "Eli", "address": "eli@example.com", "is_own": true,
    "today": "2027-03-01", "years": [2027, 2026]
  }
  `

type FakeServer {}

FakeServer is Server {
  fn handle(edit self, request: TestRequest) -> TestResponse? {
    body: Text = match request.path.cut('?').0 {
      "/_calls/reviews/signed" => review_by_other_rules
      "/_calls/notebooks/cover" => eli_cover
      "/_calls/account/my_name" => `"Eli"`
      "/_calls/account/is_staff" => "false"
      "/_calls/account/my_id" => `"eli"`
      else => return none
    }

    TestResponse { status: 200, body, headers: [("content-type", "application/json")] }
  }
}

test "a signed review is drawn from the figures that it kept"
    with test_tabs, Server = FakeServer {} {
  tab = open_tab("/reviews/eli/first")
  expect tab.texts(css(".lane > b")) == ["3.10", "3", "2.90"]
  expect tab.texts(css(".chart-heads strong")) == ["–", "–", "–", "3.20"]
  expect tab.is_visible("3.30") and tab.is_visible("3.40")
  expect tab.texts(css(".findings strong")) == [
    "The rating leans on the last six weeks",
    "Q1, Q2, and Q3 are missing",
    "Q4 is crowded",
    "Everything rests on the last six weeks",
    "Marked in hindsight: 1 of 1 note",
  ]

  expect tab.has_text(css(".findings"), "over 7 days later")
    and tab.is_visible("Marked 10 days later")
  expect tab.attribute(css(".recent-band"), "style") == "left: 75%; width: 25%;"
}

test "a signed review calls its employee what it kept, and not what their notebook does"
    with test_tabs, Server = FakeServer {} {
  expect open_tab("/reviews/eli/first").texts(css("h1")) == ["Elias's 2026 review"]
}
