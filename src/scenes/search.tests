// Searching and sorting a group's studies.
import json
import unicode
import server/scenarios { TestClient }
import ../analysis
import ../fitting
import ../main { with_server }
import ../testing/checks { has_failed }
import ../testing/clients { new_lead }
import ../testing/requests { add_study, add_study_of, found, search_path, settled }
import ../testing/samples { waves, waves_with_peaks }

with main

// ## What a search finds

test "members search and sort by compound, solvent, date and result" {
  with_server(() => {
    (ann, bo) = (new_lead("ann"), new_lead("bo"))
    _ = add_study(bo, "bo's ferrocene")
    for (compound, solvent, date, gain) in [
      ("Ferrocene", "MeCN", "2027-01-10", 1.0),
      ("ferricyanide", "water", "2026-11-02", 0.5),
      ("α-Tocopherol", "mecn", "2027-02-01", 0.8),
      ("Quinone", "DMF", "2026-12-24", 0.0),
    ] {
      _ = settled(ann, add_study_of(ann, waves(gain), compound, solvent, date))
    }

    for (filter, sort, compounds) in [
      ("", "", "α-Tocopherol, Ferrocene, Quinone, ferricyanide"),
      ("", "compound", "ferricyanide, Ferrocene, Quinone, α-Tocopherol"),
      ("", "solvent,-date", "Quinone, α-Tocopherol, Ferrocene, ferricyanide"),
      ("", "diffusion_cm2_per_s", "ferricyanide, α-Tocopherol, Ferrocene, Quinone"),
      ("", "-diffusion_cm2_per_s", "Ferrocene, α-Tocopherol, ferricyanide, Quinone"),
      (`compound contains "FERR"`, "date", "ferricyanide, Ferrocene"),
      (`compound starts_with "Α-toco"`, "", "α-Tocopherol"),
      (`compound contains "%"`, "", ""),
      (`solvent = "MECN"`, "", "α-Tocopherol, Ferrocene"),
      (`solvent in ("Water", "dmf")`, "", "Quinone, ferricyanide"),
      ("date >= 2026-12-24 and date < 2027-02-01", "", "Ferrocene, Quinone"),
      (`status = "reported" and diffusion_cm2_per_s < 2e-5`, "", "α-Tocopherol, ferricyanide"),
      (`failed_tests contains "peak_current_ratio"`, "", "Quinone"),
    ] {
      expect found(ann, filter, sort) == compounds
    }

    expect found(bo, `true or solvent = "water"`) == "bo's ferrocene"
  })
}

test "a space at the end of a search's text counts" {
  with_server(() => {
    ann = new_lead("ann")
    _ = add_study(ann, "methyl viologen", "50% ethanol")
    _ = add_study(ann, "methylene blue", "methanol")
    expect found(ann, `compound starts_with "methyl "`) == "methyl viologen"
    expect found(ann, `solvent contains " ethanol"`) == "methyl viologen"
  })
}

test "spaces are ignored around a whole name, on either side of a comparison, but not in a pattern" {
  with_server(() => {
    ann = new_lead("ann")
    for name in ["first", "second", "third"] { _ = add_study(ann, name) }
    for (filter, compounds) in [
      (`compound >= " second "`, "second, third"),
      (`" First " = compound`, "first"),
      (`compound like "SEC%"`, "second"),
      (`compound like " sec%"`, ""),
    ] {
      expect found(ann, filter, "compound") == compounds
    }
  })
}

// Every text of up to three of these characters.
fn short_texts() -> List<Text> {
  parts: List<Text> = ["", "a", "É", " "]
  Set.of(parts.flat_map(a => parts.flat_map(b => parts.map(c => a + b + c)))).keys()
}

test "a search for any short text finds the names that a plain comparison does" {
  with_server(() => {
    ann = new_lead("ann")
    names: List<Text> = [" A ", "a A", "a é", "aé", "É", "é A", "éa"]  // in the order of their keys
    for name in names { _ = add_study(ann, name) }
    for text in short_texts() {
      (quoted, part) = (json.quote(text), unicode.lower(text))
      for comparison in ["contains", "starts_with", "=", "in"] {
        expected = names.filter(name => {
          whole = unicode.lower(name.trim())
          match comparison {
            "contains" => whole.contains(part)
            "starts_with" => whole.starts_with(part)
            else => whole == part.trim()
          }
        })

        // The comparison is nested, as a longer filter's would be.
        value = if comparison == "in" { "({quoted})" } else { copy quoted }
        expect found(ann, "not (false or not compound {comparison} {value})", "compound")
          == expected.join(", ")
      }
    }
  })
}

// ## Which searches are refused

test "a search for studies whose failed tests equal a test's name is refused" {
  with_server(() => {
    ann = new_lead("ann")
    expect has_failed(settled(ann, add_study(ann)), ["scan_rates"])
    expect ann.get(search_path(`failed_tests = "scan_rates"`, "")).status() == 400
  })
}

// Whether the search gets a 400 that quotes the word, and lists those that are allowed.
fn refuses_word(by: TestClient, filter: Str, word: Str, allowed: [Text]) -> Bool {
  reply = by.get(search_path(filter, ""))
  reply.status() == 400
    and reply.text_at("error").contains(`"` + word + `"`)
    and reply.text_at("error").ends_with(allowed.join(", "))
}

const status_names: List<Text> = ["pending", "reported", "failed"]

const test_names: List<Text> = [
  "scan_rates", "correlation", "proportionality", "peak_separation", "peak_current_ratio",
  "same_couple", "coefficient_size", "blanks",
]

test "a search for a misspelt status or test is refused, and told the right words" {
  with_server(() => {
    ann = new_lead("ann")
    for (filter, word) in [
      (`status = "Reported"`, "Reported"),
      (`status != "faild"`, "faild"),
      (`"faild" = status`, "faild"),
      (`status in ("failed", "pendng")`, "pendng"),
    ] {
      expect refuses_word(ann, filter, word, status_names)
    }

    for (filter, word) in [
      (`failed_tests contains "ratio"`, "ratio"),
      (`solvent = "mecn" or not failed_tests contains "corelation"`, "corelation"),
    ] {
      expect refuses_word(ann, filter, word, test_names)
    }
  })
}

test "a filter that has two mistakes is refused for the earlier one" {
  with_server(() => {
    ann = new_lead("ann")
    for (filter, why) in [
      (
        `status = "faild" and failed_tests = "blanks"`,
        `"faild" isn't a status, so use one of pending, reported, failed`,
      ),
      (
        `failed_tests = "blanks" and status = "faild"`,
        `failed_tests is a list, so write failed_tests contains "correlation"`,
      ),
    ] {
      refused = ann.get(search_path(filter, ""))
      expect refused.status() == 400 and refused.text_at("error") == why
    }
  })
}

test "a search for a whole status or test finds its studies, and other searches take any word" {
  with_server(() => {
    ann = new_lead("ann")
    for (name, sweeps) in [
      ("first", waves_with_peaks([0.01, 0.04, 1.0], [9.0, 18.0, 90.0])),
      ("second", waves_with_peaks([0.01, 0.04, 1.0], [9.0, 18.0, 117.0])),
      ("third", waves_with_peaks([0.01, 0.04, 0.09, 1.0], [9.0, 21.0, 27.0, 90.0])),
    ] {
      _ = settled(ann, add_study_of(ann, sweeps, name))
    }

    for (filter, compounds) in [
      (`failed_tests contains "proportionality"`, "second, third"),
      (`status = " failed "`, "second, third"),
      (`status starts_with "rep"`, "first"),
      (`failed_tests contains "peak_separation"`, ""),
      (`compound = "faild"`, ""),
      (`status contains "AIL"`, "second, third"),
      (`status like "rep%"`, "first"),
      (`status > "g"`, "first"),
      (`status != null and status != compound`, "first, second, third"),
    ] {
      expect found(ann, filter, "compound") == compounds
    }
  })
}

// Each of the program's statuses and tests, some slips in typing it, and some odd texts.
fn search_words() -> List<Text> {
  names = fitting.Status.all.map(status => "{status}") + analysis.Test.all.map(test => "{test}")
  odd: List<Text> = [
    "",
    " ",
    "%",
    "[]",
    `","`,
    `a\b`,
    "é\n",
    "\{word}",
    "\{allowed}",
    "x".repeat(2000),
  ]
  odd + names.flat_map(name => [
    copy name,
    " {name} ",
    name.upper_ascii(),
    name + "s",
    copy name[1..],
    copy name[..name.size - 1],
  ])
}

// The condition by itself, and in each way that a longer filter can hold it.
fn placements(condition: Str) -> List<Text> {
  [
    "{condition}",
    "true or {condition}",
    "not ({condition}) and false",
    "electrons = 1 and (false or not (true and {condition}))",
  ]
}

test "a search is answered just when each status or test that it names exists" {
  with_server(() => {
    ann = new_lead("ann")
    for word in search_words() {
      text = `"` + word.replace(`\`, `\\`).replace(`"`, `\"`) + `"`
      for (conditions, meant, allowed) in [
        (
          [
            "status = {text}",
            "status != {text}",
            "{text} = status",
            "{text} != status",
            "status in ({text}, 'failed')",
            "status not in ('failed', {text})",
          ][..],
          word.trim(),
          status_names,
        ),
        (
          ["failed_tests contains {text}", "failed_tests not contains {text}"][..],
          word,
          test_names,
        ),
      ] {
        for filter in conditions.flat_map(placements) {
          expect if allowed.has(meant) {
            ann.get(search_path(filter, "")).status() == 200
          } else {
            refuses_word(ann, filter, meant, allowed)
          }
        }
      }
    }
  })
}

// The failed tests are searched as one text, so such a name would find the other's studies too.
test "no test's name is part of another's" {
  for test in analysis.Test.all {
    expect analysis.Test.all.count(other => other.name.contains(test.name)) == 1
  }
}

// This goes by the fields that a study shows, so it covers any that's added later.
test "a search by any value that a study shows either finds it or is refused" {
  with_server(() => {
    ann = new_lead("ann")
    _ = add_study(ann, "empty")
    _ = settled(ann, add_study_of(ann, waves(), "reported", date: "2027-01-10"))
    for study in json.parse(ann.get("/studies").body).at("items").items() {
      name = study.at("compound").text()
      this = "compound = {json.quote(name)}"
      for entry in study.entries() {
        (field, value) = (entry.name, entry.value)
        if value.as_list() is some(items) {
          for item in items {
            expect found(ann, "{this} and {field} contains {item.json()}") == name
            for wrong in [
              "{field} = {item.json()}",
              "{field} != {item.json()}",
              "{field} in ({item.json()})",
              "{field} starts_with {item.json()}",
              "{item.json()} = {field}",
              "{field} = null",
            ] {
              expect ann.get(search_path("{this} and {wrong}", "")).status() == 400
            }
          }
        } else {
          written = if field == "date" { value.text() } else { value.json() }
          expect found(ann, "{this} and {field} = {written}") == name
          expect found(ann, "{this} and {field} != {written}") == ""
        }
      }
    }
  })
}

test "a search follows a corrected name, and refuses what it can't understand" {
  with_server(() => {
    ann = new_lead("ann")
    expect ann.patch(add_study(ann), `{"compound":"TEMPO","solvent":"DCM"}`).status() == 200
    expect found(ann, `compound = "tempo" and solvent = "dcm"`) == "TEMPO"
    for (filter, sort) in [
      ("compound =", ""),
      ("group_id != null", ""),
      (`date > "soon"`, ""),
      ("", "fit_due_at"),
    ] {
      expect ann.get(search_path(filter, sort)).status() == 400
    }
  })
}
