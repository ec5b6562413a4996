// How a long list is asked for and sent.
import json { Json }
import server/http
import server/store

pub type PageSize = Int where 1 <= it <= 1_000

// `from` is the `next` of the page before.
pub data Wanted is http.Query { from: Text = "", limit: PageSize = 100 }

pub data Page<T> { items: List<T>, next: Text? }
pub Page<T: Json> is Json { writes_null = true }

pub fn of<T: Owned>(take page: store.Page<T>) -> Page<T> {
  Page { items: page.items, next: page.next }
}
