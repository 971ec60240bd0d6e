// What the chef's files say, once they've been read.

// `is_complete` is false if there may be others besides those that are listed.
pub data Allergens { listed: List<Text>, is_complete: Bool }
