// Searching and sorting a group's studies, by conditions that the member writes.
import error
import filters
import json
import unicode
import server/db { Page, Tx }
import server/db_query { column }
import server/http
import server/verbs { Verbs }
import ./access { Bearer, Member, Studies }
import ./analysis { Test }
import ./fitting { Status }
import ./lists { Paging }
import ./studies { Study }

pub fn add_routes(edit router: http.Router<Bearer>) {
  router.with_errors(send_sentence, quoting => quoting.query("GET /studies", search))
}

data Search is http.Query { filter: Text = "", sort: Text = "" }

fn search(
  me: Member,
  edit tx: Tx,
  wanted: Search,
  request: http.Request,
  paging: Paging,
) -> Page<Study> {
  page = lists.wanted_page(request, paging, ["filter", "sort"])
  var filter = if wanted.filter.is_blank() {
    filters.everything()
  } else {
    filters.parse(wanted.filter)
  }

  // Trimming comes first, so that `status = " failed "` isn't taken for a mistake.
  trim_whole_texts(edit filter)
  refuse_mistakes(filter)

  var sort = filters.parse_sort(if wanted.sort.is_blank() { "-date" } else { wanted.sort })

  // Studies that have no coefficient come last, whichever way it's sorted.
  for edit key in sort { key.null_is_smallest = key.descending }

  query = db_query.build("studies", filter, sort, _ => searchable_studies(me))
  query.page_in<Study>(edit tx, page)
}

// The rows are only the member's group's, so they need no rule. There are no relations to follow.
fn searchable_studies(me: Member) -> db_query.Table {
  from constants

  db_query.table(
    access.studies(me.group).read_only(),
    fields: [
      column("id", :uuid),
      column<Studies>("compound", :text).compared_by(column("compound_key", :text), name_key),
      column<Studies>("solvent", :text).compared_by(column("solvent_key", :text), name_key),
      column("date", :date),
      column("electrons", :int),
      column("temperature_k", :float),
      column("blank_count", :int),
      column("status", :text),
      column("diffusion_cm2_per_s", :float),
      column("failed_tests", :text),
      column("correlation", :float),
      column("slope", :float),
      column("intercept_a", :float),
    ],
    rule: filters.everything(),
  )
}

// The bars keep `unicode.name_key` from trimming the text.
fn name_key(value: filters.Value) -> filters.Value {
  :text(text) = value else return value
  :text(unicode.name_key("|{text}|").trim_prefix("|").trim_suffix("|"))
}

// ## Trimming

// Spaces at the ends of a whole text are ignored, as they are in a saved name. In a part of one
// they count, so that " ethanol" doesn't find methanol.
fn trim_whole_texts(edit filter: filters.Filter) {
  claim terminates

  match edit filter {
    :all_of(parts) | :any_of(parts) | :none_of(parts) => for edit part in parts {
      // allow(deep-input): `filters.parse` refuses a filter that is nested more than 100 deep.
      trim_whole_texts(edit part)
    }
    :compare(left, :equal | :less | :at_most | :greater | :at_least, right) => {
      if edit left is :value(value) { trim(edit value) }
      if edit right is :value(value) { trim(edit value) }
    }
    :one_of(_, values) => for edit value in values { trim(edit value) }
    :compare(_, :contains | :starts_with | :like, _) | :is_null(_) | :exists(_, _) => {}
  }
}

fn trim(edit value: filters.Value) {
  if value is :text(text) { value = :text(unicode.trim(text)) }
}

// ## Refusing mistakes

// Fails at the first condition that would quietly find the wrong studies. That's one that names a
// test or a status that doesn't exist, or compares `failed_tests` in any way but `contains`.
fn refuse_mistakes(filter: filters.Filter) {
  claim terminates

  match filter {
    :all_of(parts) | :any_of(parts) | :none_of(parts) => for part in parts { refuse_mistakes(part) }
    :compare(left, :contains, right) => refuse_unknown_word(test_names, left, right)
    :compare(left, comparison, right) => {
      refuse_list(left)
      refuse_list(right)
      if comparison is :equal {
        refuse_unknown_word(status_names, left, right)
        refuse_unknown_word(status_names, right, left)
      }
    }
    :one_of(operand, values) => {
      refuse_list(operand)
      for value in values { refuse_unknown_word(status_names, operand, :value(value)) }
    }
    :is_null(operand) => refuse_list(operand)
    :exists(_, _) => {}
  }
}

// The failed tests are saved as JSON, and comparing that whole text would quietly find nothing.
fn refuse_list(operand: filters.Operand) {
  if is_field(operand, "failed_tests") {
    fail error.bad_request(`failed_tests is a list, so write failed_tests contains "correlation"`)
  }
}

fn is_field(operand: filters.Operand, wanted: Str) -> Bool {
  operand is :field(name) and name.text == wanted
}

// The only words that a field can have, and what to call one of them.
data Vocabulary { field: Str, kind: Str, words: List<Text> }

const status_names = Vocabulary {
  field: "status",
  kind: "status",
  words: Status.all.map(status => "{status.name}"),
}

const test_names = Vocabulary {
  field: "failed_tests",
  kind: "test",
  words: Test.all.map(test => "{test.name}"),
}

fn refuse_unknown_word(
  known: Vocabulary,
  operand: filters.Operand,
  compared_with: filters.Operand,
) {
  :value(:text(word)) = compared_with else return
  if is_field(operand, known.field) and not known.words.has(word) {
    // The word is filled in last, since it may look like a placeholder.
    fail error.with_sentence(
      error.bad_request("a filter names a status or a test that doesn't exist"),
      `"{word}" isn't a {kind}, so use one of {allowed}`,
      [("kind", known.kind), ("allowed", known.words.join(", ")), ("word", word)],
    )
  }
}

// An error's own message may be logged, so what a member wrote can only be sent back in a sentence.
fn send_sentence(_: http.Request, e: error.Error) -> http.Response {
  (sentence, values) = e.sentence() else fail e
  var message = sentence
  for (name, value) in values { message = message.replace("\{{name}}", value) }
  http.json(e.status, json.object().put("error", message).finish())
}
