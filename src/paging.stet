// The query string of every list that comes in pages.
import server/http

pub type PageSize = Int where 1 <= it <= 200

// `from` is the previous page's `next`, or is left out for the first page.
pub data Paging is http.Query { from: Text = "", limit: PageSize = 50 }
