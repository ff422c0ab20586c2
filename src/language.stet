// Language tags, such as "en" and "pt-br".
import ./terms

// Tags don't depend on case, so they're kept in lower case.
pub type Language = Text where is_tag(it)

// Reads a tag in any case, with dashes or underscores, as in "pt-BR" or "pt_BR". Android's "pt-rBR"
// loses its "r" here, though a tag that's already stored may have one.
pub fn parse(text: Str) -> Language? {
  var parts = text.lower_ascii().replace("_", "-").split('-').map(part => "{part}")
  if parts.get(1)?.strip_prefix("r") is some(region) and is_region(region) { parts[1] = region }
  Language.of(parts.join("-"))
}

fn is_region(text: Str) -> Bool { text.size == 2 and text.bytes.all(byte => byte.is_letter()) }

// Returns true if a piece in the language `offered` suits someone who uses `used`. It does if it's
// the same one or a wider one, as "pt" is for "pt-br", or would be if `used` had no script, as
// "zh-tw" is for "zh-hant-tw". Either may be in an old spelling, as "iw" is of "he". A report asks
// this millions of times, so it builds no text.
pub fn covers(offered: Language, used: Language) -> Bool {
  claim result == terms.is_for(offered, used)

  // A tag's first part has two letters or three, so both have these bytes. A language's old and new
  // codes differ in them, so tags that agree there can only match as they're spelled.
  if offered.bytes[..2] == used.bytes[..2] { return covers_as_spelled(offered.bytes, used.bytes) }

  // Both codes have just two letters, so skipping those skips each tag's whole first part, and
  // leaves nothing or a dash.
  are_two_spellings(offered.bytes, used.bytes)
    and covers_as_spelled(offered.bytes[2..], used.bytes[2..])
}

// Whether the tags' first parts are the old and the new code of one language, in either order.
fn are_two_spellings(a: [u8], b: [u8]) -> Bool {
  other = match (a[0], a[1]) {
    ('i', 'w') => "he"
    ('h', 'e') => "iw"
    ('i', 'n') => "id"
    ('i', 'd') => "in"
    ('j', 'i') => "yi"
    ('y', 'i') => "ji"
    else => return false
  }

  begins_with_parts(b, other) and (a.size == 2 or a[2] == '-')
}

// As `covers`, but it knows only one spelling. The tags may both have lost their first parts.
fn covers_as_spelled(offered: [u8], used: [u8]) -> Bool {
  if begins_with_parts(used, offered) { return true }
  if used.size - script_size < offered.size { return false }  // This spares most tags the search.
  start = script_start(used) else return false
  offered.starts_with(used[..start])
    and begins_with_parts(used[start + script_size..], offered[start..])
}

// "pt-br" begins with the parts "pt", but "fil" doesn't begin with "fi".
fn begins_with_parts(whole: [u8], parts: [u8]) -> Bool {
  whole.starts_with(parts) and (whole.size == parts.size or whole[parts.size] == '-')
}

const script_size = 5  // with the dash before it

// Finds the dash before a tag's script, which is its second part if that's four letters.
fn script_start(tag: [u8]) -> Int? {
  start = try tag.find('-')
  end = start + script_size
  is_script = end <= tag.size
    and (end == tag.size or tag[end] == '-')
    and tag[start + 1..end].all(byte => byte is 'a'..='z')
  if is_script { start } else { none }
}

fn is_tag(text: Str) -> Bool {
  primary = text.cut('-').0
  text.size <= 35
    and 2 <= primary.size <= 3
    and primary.bytes.all(byte => byte is 'a'..='z')
    and text.split('-').all(subtag => is_subtag(subtag))
}

fn is_subtag(text: Str) -> Bool {
  1 <= text.size <= 8 and text.bytes.all(byte => byte is 'a'..='z' | '0'..='9')
}

expect parse(each("pt-BR", "pt_BR", "PT-br")) == "pt-br"
expect parse(each("fil", "es-419", "zh-Hant-TW")) is not none
expect parse(each("", "e", "english", "en-", "-en", "en--gb", "en gb", "12")) is none
expect covers(each("zh", "zh-hant", "zh-hant-tw", "zh-tw"), each("zh-hant-tw", "zh-hant-tw-x"))
expect not covers("fi", "fil") and not covers("pt-br", "pt") and not covers("pt-pt", "pt-br")
expect not covers(each("zh-hant", "zh-hant-tw"), "zh-tw") and not covers("zh-hans-tw", "zh-hant-tw")
expect not covers("de-ch", "de-1996-ch") and not covers("zh-tw", "zh-yue-tw")
