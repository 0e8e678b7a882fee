// Adding, correcting and deleting a study.
import json
import server/scenarios { checkpoint }
import ../main { with_server }
import ../testing/checks { refuses_field }
import ../testing/clients { add_group, add_member, admin, new_lead }
import ../testing/requests { add_study, search_path }

with main

test "a group's members share its studies, which no other group can reach" {
  with_server(() => {
    (group, stranger) = (add_group("Volta"), new_lead("Faraday"))
    (ann, bo) = (add_member(group, "ann", "student"), add_member(group, "bo", "student").client)
    study = add_study(ann.client)
    expect stranger.get(study).status() == 404 and stranger.delete(study).status() == 404
    expect stranger.patch(study, `{"solvent":"water"}`).status() == 404

    expect admin().delete("/members/{ann.id}").status() == 204
    shown = bo.get(study)
    expect shown.text_at("solvent") == "acetonitrile" and shown.text_at("date") == "2027-02-26"
    expect shown.int_at("electrons") == 1 and shown.json_at("temperature_k") == "298.15"
    expect bo.delete(study).status() == 204 and bo.get(study).status() == 404
  })
}

test "a correction changes only the fields that it gives, and bad values are refused" {
  with_server(() => {
    ann = new_lead("ann")
    study = add_study(ann)
    expect ann.patch(study, `{"electrons":2}`).status() == 200
    for bad in [
      `{"electrons":0}`,
      `{"temperature_k":-78}`,
      `{"compound":""}`,
      `{"compound":"a\u0000"}`,
      `{"date":"2027-02-30"}`,
      `{"diffusion_cm2_per_s":1e-5}`,
    ] {
      expect ann.patch(study, bad).status() == 400
    }

    corrected = ann.patch(study, `{"solvent":"DMF"}`)
    expect corrected.text_at("solvent") == "DMF" and corrected.text_at("compound") == "ferrocene"
    expect corrected.int_at("electrons") == 2
  })
}

test "a date in the year 0 is refused by name, as one that doesn't exist is" {
  with_server(() => {
    ann = new_lead("ann")
    study = add_study(ann, date: "0001-01-01")
    for date in ["2027-02-30", "0000-01-01"] {
      body = json.object().put("compound", "Fc").put("solvent", "DMF").put("date", date).finish()
      expect refuses_field(ann.post("/studies", body), "date")
      expect refuses_field(ann.patch(study, body), "date")
    }

    expect ann.get(study).text_at("date") == "0001-01-01"
  })
}

test "a name may have 500 characters, however many bytes they take" {
  with_server(() => {
    ann = new_lead("ann")
    for size in [500, 501] {
      body = json.object()
        .put("compound", "é".repeat(size))
        .put("solvent", "DMF")
        .put("date", "2027-01-07")
      reply = ann.post("/studies", body.finish())
      expect if size == 500 { reply.status() == 201 } else { refuses_field(reply, "compound") }
    }
  })
}

// Dates at the ends of the calendar and of its rules, and names with each sort of odd character.
fn odd_texts() -> List<Text> {
  var texts = List<Text>()
  for year in ["0000", "0001", "1582", "1900", "9999", "10000", "-0001"] {
    for day in ["01-01", "02-29", "10-10", "12-31"] { texts.push("{year}-{day}") }
  }

  codes: [u32] = [0, 1, 9, 10, 31, 34, 39, 92, 127, 128, 0xFEFF, 0xFFFF, 0x10FFFF]
  texts + codes.filter_map(code => Char.of(code)).map(char => "a{char}b")
}

test "any text is either saved as it was sent, or refused by name before it reaches the database" {
  with_server(() => {
    group = add_group("Volta")
    ann = add_member(group, "ann", "lead").client
    study = add_study(ann)
    details =
      Map<Text, Text>.of_pairs([("compound", "Fc"), ("solvent", "DMF"), ("date", "2027-01-07")])
    member = Map<Text, Text>.of_pairs([("name", "bo"), ("role", "student")])
    since = checkpoint()
    for (by, method, path, usual) in [
      (copy ann, "POST", "/studies", copy details),
      (copy ann, "PATCH", study, details),
      (admin(), "POST", "/groups", Map<Text, Text>.of_pairs([("name", "Faraday")])),
      (admin(), "POST", "/groups/{group}/members", member),
    ] {
      for field in usual.keys() {
        for text in odd_texts() {
          var body = copy usual
          body[field] = text
          reply = by.call(method, path, json.encode(body))
          expect refuses_field(reply, field)
            or reply.status() < 300 and reply.text_at(field) == text
        }
      }
    }

    for text in odd_texts() {
      for filter in [
        "date > {text}",
        `compound = "` + text + `"`,
        `solvent contains "` + text + `"`,
      ] {
        expect ann.get(search_path(filter, "")).status() is 200 | 400
      }
    }

    expect not since.was_logged("The database rejected")
  })
}
