import server/owned

// A list's `after` and `limit`, from the query string.
pub type Paging = owned.Wanted<500>
