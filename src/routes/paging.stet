// Every list is sent a page at a time.
import json { Json }
import server/http
import server/store

pub type PageSize = Int where 1 <= it <= 100

// `from` is the previous page's `next`.
pub data Wanted is http.Query { from: Text = "", limit: PageSize = 25 }

pub data Page<Item> { items: List<Item>, next: Text? }

pub Page<Item: Json> is Json

pub fn of_rows<Item: Owned>(take rows: store.Page<Item>) -> Page<Item> {
  Page { items: take rows.items, next: take rows.next }
}

// Pages through ids from oldest to newest. The cursor is the last id that was shown.
pub fn of_ids<Item: Owned>(ids: [Text], wanted: Wanted, to_item: fn(Str) -> Item) -> Page<Item> {
  left = ids.filter(id => id > wanted.from).sorted()
  Page {
    items: left.first_items(wanted.limit).map(id => to_item(id)),
    next: if left.size > wanted.limit { left[wanted.limit - 1] } else { none },
  }
}
