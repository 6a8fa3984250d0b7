// Long lists come a page at a time. A page's `next` is the `from` of the one after it.
import server/http

pub type PageSize = Int where 1 <= it <= 200
pub data Paging { from: Text = "", limit: PageSize = 50 }
pub Paging is http.Query
