// How facts' wordings are compared, by the server and by the page's search.
import unicode

// Two wordings read alike if they differ only in their capitals, or in the kind or number of spaces
// around their words.
pub fn wording_key(wording: Str) -> Text { unicode.name_key(unicode.words(wording).join(" ")) }
