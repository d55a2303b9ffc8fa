// Every list is sent a page at a time.
import json { Json }
import server/http
import server/store
import ../carrying { carriers_of }
import ../question { QuestionId }
import ../state { State }

pub type PageSize = Int where 1 <= it <= 100

// `from` is the previous page's `next`.
pub data Wanted is http.Query { from: Text = "", limit: PageSize = 25 }

pub data Page<Item> { items: List<Item>, next: Text? }

pub Page<Item: Json> is Json

pub fn of_rows<Item: Owned>(take rows: store.Page<Item>) -> Page<Item> {
  Page { items: take rows.items, next: take rows.next }
}

// Pages through a list that no id ever leaves, from oldest to newest.
pub fn of_ids<Item: Owned>(ids: [Text], wanted: Wanted, to_item: fn(Str) -> Item) -> Page<Item> {
  page_after(ids, real_cursor(wanted.from, ids, left_at: none), wanted.limit, to_item)
}

// Pages through the `parts` of the question `id`, from oldest to newest. A part leaves that list
// when a delegate replaces it, which may happen between two pages.
pub fn of_parts<Item: Owned>(
  state: State,
  id: Str,
  parts: [QuestionId],
  wanted: Wanted,
  to_item: fn(Str) -> Item,
) -> Page<Item> {
  replaced_by = state.questions.get(wanted.from)?.successors() else []
  if replaced_by.is_empty() { return of_ids(parts, wanted, to_item) }

  // Each question that carries this one was a part when it was made.
  ever_listed = carriers_of(state.questions, state.shares, [id]).into_list()
  cursor = real_cursor(wanted.from, ever_listed, left_at: replaced_by.min())
  page_after(parts, cursor, wanted.limit, to_item)
}

// Returns `from` if the list could have given it as a `next`, and otherwise none, which gets the
// first page. A `next` is the last id on a page that has more after it, so `from` has to have been
// on the list at the same time as a newer id.
//
// Ids rise with time, and each joins a list as it's made. So a newer one was there with `from` just
// if it was made before `from` left. `left_at` marks that moment, by the first id that replaced
// `from`, and is none if `from` hasn't left.
fn real_cursor(from: Str, ever_listed: [Text], left_at: Text?) -> Text? {
  is_real = ever_listed.has(from) and ever_listed.any(other => {
    if left_at is some(successor) { from < other < successor } else { from < other }
  })

  if is_real { from } else { none }
}

fn page_after<Item: Owned>(
  ids: [Text],
  cursor: Text?,
  limit: PageSize,
  to_item: fn(Str) -> Item,
) -> Page<Item> {
  left = ids.filter(id => if cursor is some(last) { id > last } else { true }).sorted()
  Page {
    items: left.first_items(limit).map(id => to_item(id)),
    next: if left.size > limit { left[limit - 1] } else { none },
  }
}
