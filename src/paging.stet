// What every list has in common. A client passes a page's `next` as `from` to get the one after it.
import json { Json }
import server/http
import server/store

pub type PageSize = Int where 1 <= it <= 200
pub data Wanted { from: Text = "", limit: PageSize = 50 }
pub Wanted is http.Query

pub data Page<T> { items: List<T>, next: Text? }
pub Page<T: Json> is Json { writes_null = true }

pub fn reply<T: Owned + Copy>(take page: store.Page<T>) -> Page<T> {
  Page { items: page.items, next: page.next }
}
