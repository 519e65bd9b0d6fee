// What the text in Fitters or Courses needed means. Spaces alone count as nothing.
import text_search
import unicode

// Such text looks chosen, but isn't in the record.
pub fn is_unpicked(search: Str) -> Bool { not unicode.trim(search).is_empty() }

// Enter picks the first that's offered after any text, so a stray space mustn't match a name.
pub fn is_offered(name: Str, search: Str) -> Bool {
  search.is_empty() or (is_unpicked(search) and text_search.contains(name, search))
}
