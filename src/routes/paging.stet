// Every list is sent a page at a time.
import json { Json }
import server/http
import server/store

pub type PageSize = Int where 1 <= it <= 100

// `from` is the previous page's `next`.
pub data Wanted is http.Query { from: Text = "", limit: PageSize = 25 }

pub data Page<Item> { items: List<Item>, next: Text? }

pub Page<Item: Json> is Json

pub fn of_rows<Item: Owned>(take rows: store.Page<Item>) -> Page<Item> {
  Page { items: take rows.items, next: take rows.next }
}
