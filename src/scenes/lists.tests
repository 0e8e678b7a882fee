// What every route that returns a list takes in its query.
import server/scenarios { fill_in_path, served_routes }
import ../main { with_server }
import ../testing/checks { refuses_field }
import ../testing/clients { add_group, add_member, admin, new_lead }
import ../testing/requests { add_study }

with main

test "a search by a query parameter that the list doesn't take is refused" {
  with_server(() => {
    ann = new_lead("ann")
    study = add_study(ann)
    expect refuses_field(ann.get("/studies?compound=nothing"), "compound")
    expect refuses_field(ann.get("{study}/sweeps?filter=x"), "filter")
  })
}

test "a page's limit is from 1 to 100" {
  with_server(() => {
    ann = new_lead("ann")
    expect ann.get("/studies?limit=100").status() == 200
    for limit in [0, 101] {
      expect refuses_field(ann.get("/studies?limit={limit}"), "limit")
    }
  })
}

// This finds the lists by their replies, so it covers any that's added later.
test "every list refuses just the query parameters that it doesn't take" {
  with_server(() => {
    group = add_group("Volta")
    ann = add_member(group, "ann", "lead").client
    study = add_study(ann).trim_prefix("/studies/")
    var lists = 0
    for (method, pattern) in served_routes() {
      (by, id) = if pattern.starts_with("/groups") { (admin(), group) } else { (ann, study) }
      path = fill_in_path(pattern, [id])[0]
      if method != "GET" or not by.get(path).body.starts_with(`{"items":`) { continue }

      lists += 1
      taken: List<Text> = if pattern == "/studies" {
        ["limit", "after", "filter", "sort"]
      } else {
        ["limit", "after"]
      }

      for name in ["after", "filter", "sort", "compound", "id", "Limit", "limit ", "page[é]"] {
        sent = name.percent_encode()
        for query in ["{sent}=", "limit=1&{sent}", "{sent}=&limit=1&"] {
          reply = by.get("{path}?{query}")
          expect if taken.has(name) { reply.status() == 200 } else { refuses_field(reply, name) }
        }
      }

      expect by.get("{path}?%6cimit=1").status() == 200 and by.get("{path}?=x").status() == 400
    }

    expect lists >= 5
  })
}
