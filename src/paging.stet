// How a long list is asked for and sent.
import json { Json }
import server/http
import server/store

pub type PageSize = Int where 1 <= it <= 200

// `from` is the `next` of the page before.
pub data Wanted is http.Query { from: Text = "", limit: PageSize = 50 }

pub data Paged<T> { items: List<T>, next: Text? }
pub Paged<T: Json> is Json { writes_null = true }

pub fn reply<T: Owned>(take page: store.Page<T>) -> Paged<T> {
  Paged { items: page.items, next: page.next }
}
