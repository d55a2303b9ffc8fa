// Every list is sent a page at a time.
import json { Json }
import server/http
import server/store

pub type PageSize = Int where 1 <= it <= 100

// `from` is the previous page's `next`.
pub data Wanted is http.Query { from: Text = "", limit: PageSize = 25 }

pub data Page<Item> { items: List<Item>, next: Text? }

pub Page<Item: Json> is Json

pub fn of_rows<Item: Owned>(take rows: store.Page<Item>) -> Page<Item> {
  Page { items: take rows.items, next: take rows.next }
}

// Pages through ids from oldest to newest. A cursor is the last id that was shown, when more
// followed, and any other `from` gets the first page. `is_former_cursor` vouches for one whose id
// has since left the list.
pub fn of_ids<Item: Owned>(
  ids: [Text],
  wanted: Wanted,
  to_item: fn(Str) -> Item,
  is_former_cursor: Bool = false,
) -> Page<Item> {
  goes_on = is_former_cursor or (ids.has(wanted.from) and ids.any(id => id > wanted.from))
  left = ids.filter(id => not goes_on or id > wanted.from).sorted()
  Page {
    items: left.first_items(wanted.limit).map(id => to_item(id)),
    next: if left.size > wanted.limit { left[wanted.limit - 1] } else { none },
  }
}
