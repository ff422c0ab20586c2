// What the routes that list things have in common.

pub type PageSize = Int where 1 <= it <= 200

pub const default_size = 50
