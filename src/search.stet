// Searching and sorting a group's studies, by conditions that the member writes.
import error
import filters
import json
import unicode
import server/db { Page, Tx }
import server/db_query { column }
import server/http
import server/verbs { Verbs }
import ./access { Bearer, Member, Studies }
import ./analysis { Test }
import ./fitting { Status }
import ./lists { Paging }
import ./studies { Study }

pub fn add_routes(edit router: http.Router<Bearer>) {
  router.with_errors(send_sentence, quoting => quoting.query("GET /studies", search))
}

data Search is http.Query { filter: Text = "", sort: Text = "" }

fn search(
  me: Member,
  edit tx: Tx,
  wanted: Search,
  request: http.Request,
  paging: Paging,
) -> Page<Study> {
  page = lists.wanted_page(request, paging, ["filter", "sort"])
  var filter = if wanted.filter.is_blank() {
    filters.everything()
  } else {
    filters.parse(wanted.filter)
  }

  prepare(edit filter)

  var sort = filters.parse_sort(if wanted.sort.is_blank() { "-date" } else { wanted.sort })

  // Studies that have no coefficient come last, whichever way it's sorted.
  for edit key in sort { key.null_is_smallest = key.descending }

  query = db_query.build("studies", filter, sort, _ => searchable_studies(me))
  query.page_in<Study>(edit tx, page)
}

// The rows are only the member's group's, so they need no rule. There are no relations to follow.
fn searchable_studies(me: Member) -> db_query.Table {
  from constants

  db_query.table(
    access.studies(me.group).read_only(),
    fields: [
      column("id", :uuid),
      column<Studies>("compound", :text).compared_by(column("compound_key", :text), name_key),
      column<Studies>("solvent", :text).compared_by(column("solvent_key", :text), name_key),
      column("date", :date),
      column("electrons", :int),
      column("temperature_k", :float),
      column("blank_count", :int),
      column("status", :text),
      column("diffusion_cm2_per_s", :float),
      column("failed_tests", :text),
      column("correlation", :float),
      column("slope", :float),
      column("intercept_a", :float),
    ],
    rule: filters.everything(),
  )
}

// Spaces at the ends of a whole name are ignored, as they are in a saved one. In a part of a name
// they count, so that " ethanol" doesn't find methanol.
fn prepare(edit filter: filters.Filter) {
  match edit filter {
    :all_of(parts) | :any_of(parts) | :none_of(parts) => for edit part in parts {
      prepare(edit part)
    }
    :compare(left, :contains, :value(value)) => refuse_unknown_test(left, value)
    :compare(_, :contains, _) | :exists(_, _) => {}
    :compare(left, comparison, right) => {
      refuse_list(left)
      refuse_list(right)
      if comparison is :starts_with | :like { return }
      if edit left is :value(value) { trim(edit value) }
      if edit right is :value(value) { trim(edit value) }
      if comparison is not :equal { return }
      if left is :value(value) { refuse_unknown_status(right, value) }
      if right is :value(value) { refuse_unknown_status(left, value) }
    }
    :one_of(operand, values) => {
      refuse_list(operand)
      for edit value in values {
        trim(edit value)
        refuse_unknown_status(operand, value)
      }
    }
    :is_null(operand) => refuse_list(operand)
  }
}

// The failed tests are saved as JSON, and comparing that whole text would quietly find nothing.
fn refuse_list(operand: filters.Operand) {
  if is_field(operand, "failed_tests") {
    fail error.bad_request(`failed_tests is a list, so write failed_tests contains "correlation"`)
  }
}

fn is_field(operand: filters.Operand, wanted: Str) -> Bool {
  operand is :field(name) and name.text == wanted
}

fn refuse_unknown_status(operand: filters.Operand, value: filters.Value) {
  if is_field(operand, "status") and value is :text(word) and Status.from_name(word) is none {
    fail unknown_word(word, "status", Status.all.map(status => status.name))
  }
}

fn refuse_unknown_test(operand: filters.Operand, value: filters.Value) {
  if is_field(operand, "failed_tests") and value is :text(word) and Test.from_name(word) is none {
    fail unknown_word(word, "test", Test.all.map(test => test.name))
  }
}

// The word is filled in last, since it may look like a placeholder.
fn unknown_word(word: Str, kind: Str, allowed: [Str]) -> error.Error {
  error.with_sentence(
    error.bad_request("a filter names a status or a test that doesn't exist"),
    `"{word}" isn't a {kind}, so use one of {allowed}`,
    [("kind", kind), ("allowed", allowed.join(", ")), ("word", word)],
  )
}

// An error's own message may be logged, so what a member wrote can only be sent back in a sentence.
fn send_sentence(_: http.Request, e: error.Error) -> http.Response {
  (sentence, values) = e.sentence() else fail e
  var message = sentence
  for (name, value) in values { message = message.replace("\{{name}}", value) }
  http.json(e.status, json.object().put("error", message).finish())
}

fn trim(edit value: filters.Value) {
  if value is :text(text) { value = :text(unicode.trim(text)) }
}

// The bars keep `unicode.name_key` from trimming the text.
fn name_key(value: filters.Value) -> filters.Value {
  :text(text) = value else return value
  :text(unicode.name_key("|{text}|").trim_prefix("|").trim_suffix("|"))
}
