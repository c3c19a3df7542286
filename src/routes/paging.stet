// A long list is sent in pages. Each has `next`, which the client passes back as `from`.
pub type PageSize = Int where 1 <= it <= 200
