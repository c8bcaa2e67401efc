// What a week adds to one of its nights. A single shift has none of it.

// `opening_purse` is none if there are no wages, and then Unbraid is free.
pub data Terms { opening_purse: Int? = none }
