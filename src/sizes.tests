// What happens at each limit on size, and just past it.
import server/scenarios { Reply }
import ./scenes {
  LoadRow, Partners, act, ask, correct, find_gap, journal, partners, place_of, report, send_load,
  standing, with_server,
}

with scenarios

test "a record with 1,000 gaps takes no new report until one is found" {
  set_time_limit(120s)
  with_server(() => {
    Partners { ash, elm, .. } = partners("v.1-", "none")
    for issue in 1..=1_000 { report(elm, `{"volume":1,"issue":` + "{issue}}") }
    one_more = elm.post("/holdings/{journal}/gaps", `{"citation":{"volume":1,"issue":1001}}`)
    expect one_more.status() == 409 and one_more.text_at("error") == "too_many_gaps"
    report(elm, `{"volume":1,"issue":1000}`)

    id = ask(ash, `{"volume":2}`).text_at("id")
    expect place_of(ash, id) == "offered elm"
    refused = act(elm, id, "missing")
    expect refused.status() == 409 and refused.text_at("error") == "too_many_gaps"
    expect place_of(ash, id) == "offered elm"
    expect ash.get("/requests/{id}").int_at("passes.size") == 0

    find_gap(elm)
    expect act(elm, id, "missing").status() == 204 and place_of(ash, id) == "waiting"
  })
}

test "a statement may have 4,000 bytes, and no more" {
  with_server(() => {
    Partners { ash, elm, .. } = partners("v.3-19", "none")
    before = elm.get("/holdings/{journal}").body
    refused = correct(elm, "v.3-20".pad_end(4_001))
    expect refused.status() == 400 and refused.text_at("field") == "statement"
    expect elm.get("/holdings/{journal}").body == before

    expect correct(elm, "v.3-20".pad_end(4_000)).status() == 200
    expect standing(ash, "elm", "volume=20") == "definite"
  })
}

fn issn_for(number: Int) -> Text {
  digits = number.zero_pad(7)
  var sum = 0
  for index, digit in digits.bytes { sum += (8 - index) * (Int(digit) - Int('0')) }
  "{digits[..4]}-{digits[4..]}{Char("0123456789X"[(11 - sum % 11) % 11])}"
}

test "a load may have 1,000 statements, and no more" {
  with_server(() => {
    Partners { admin, ash, .. } = partners("v.3-19", "none")
    rows = List.filled_by(1_001, i => LoadRow { issn: issn_for(i), statement: "v.1-" })
    refused = send_load(admin, "ash", rows)
    expect refused.status() == 400 and refused.text_at("field") == "holdings"
    expect ash.get("/holdings").int_at("holdings.size") == 0

    expect send_load(admin, "ash", rows[..1_000]).int_at("loaded") == 1_000
  })
}

fn volumes_on(page: Reply) -> List<Int> {
  List.filled_by(page.int_at("requests.size"), i => page.int_at("requests.{i}.citation.volume"))
}

test "requests come in pages of 1 to 200, newest first to borrow and oldest first to lend" {
  with_server(() => {
    Partners { ash, elm, .. } = partners("v.3-19", "none")
    for citation in [`{"volume":4}`, `{"volume":5}`, `{"volume":6}`] { _ = ask(ash, citation) }
    for (client, list, order) in [(ash, "/requests", [6, 5, 4]), (elm, "/lending", [4, 5, 6])] {
      first = client.get("{list}?limit=2")
      second = client.get("{list}?limit=2&from={first.text_at("next")}")
      expect volumes_on(first) == order[..2] and volumes_on(second) == order[2..]
      expect not second.contains(`"next"`)
      for limit in [1, 200] { expect client.get("{list}?limit={limit}").status() == 200 }
      for limit in [0, 201] { expect client.get("{list}?limit={limit}").status() == 400 }
    }
  })
}
