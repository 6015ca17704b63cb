// The order in which people, headings and groups are listed by name.
import text_search

// Sort by this, so that capitals and accents don't count. Don't use it to tell whether two names
// are the same, since "Café help" and "Cafe help" are different headings. src/spelling.stet does
// that.
pub fn sort_key(name: Str) -> Text { text_search.fold(name) }

expect ["Zoe", "ben", "Ángel", "Cy"].sorted_by(sort_key) == ["Ángel", "ben", "Cy", "Zoe"]
