// Language tags, such as "en" and "pt-br".
import ./terms

// Tags don't depend on case, so they're kept in lower case.
pub type Language = Text where is_tag(it)

// Reads a tag in any case, with dashes or underscores, as in "pt-BR" or "pt_BR". Android's "pt-rBR"
// loses its "r" here, though a tag that's already stored may have one.
pub fn parse(text: Str) -> Language? {
  var parts = text.lower_ascii().replace("_", "-").split('-').map(part => "{part}")
  if parts.get(1)?.strip_prefix("r") is some(region) and is_region(region) { parts[1] = region }
  Language.of(parts.join("-"))
}

fn is_region(text: Str) -> Bool { text.size == 2 and text.bytes.all(byte => byte.is_letter()) }

// Returns true if a piece in the language `offered` suits someone who uses `used`. It does if it's
// the same one or a wider one, as "pt" is for "pt-br", or would be if `used` had no script, as
// "zh-tw" is for "zh-hant-tw". Either may be in an old spelling, as "iw" is of "he". A report asks
// this millions of times, so it builds no text.
pub fn covers(offered: Language, used: Language) -> Bool {
  claim result == terms.is_for(offered, used)

  (wanted, tag) = (used.bytes, offered.bytes)
  if tag[..2] == wanted[..2] { return covers_as_spelled(tag, wanted) }
  are_two_spellings(tag, wanted) and covers_as_spelled(tag[2..], wanted[2..])
}

// Whether the tags' first parts are the old and the new code of one language, in either order.
fn are_two_spellings(a: [u8], b: [u8]) -> Bool {
  other = match (a[0], a[1]) {
    ('i', 'w') => "he"
    ('h', 'e') => "iw"
    ('i', 'n') => "id"
    ('i', 'd') => "in"
    ('j', 'i') => "yi"
    ('y', 'i') => "ji"
    else => return false
  }

  begins_with_parts(b, other) and (a.size == 2 or a[2] == '-')
}

fn covers_as_spelled(tag: [u8], wanted: [u8]) -> Bool {
  if begins_with_parts(wanted, tag) { return true }
  if wanted.size - script_size < tag.size { return false }  // This spares most tags the search.
  start = script_start(wanted) else return false
  tag.starts_with(wanted[..start])
    and begins_with_parts(wanted[start + script_size..], tag[start..])
}

fn begins_with_parts(tag: [u8], parts: [u8]) -> Bool {
  tag.starts_with(parts) and (tag.size == parts.size or tag[parts.size] == '-')
}

const script_size = 5  // with the dash before it

// Finds the dash before a tag's script, which is its second part if that's four letters.
fn script_start(tag: [u8]) -> Int? {
  start = try tag.find('-')
  end = start + script_size
  is_script = end <= tag.size
    and (end == tag.size or tag[end] == '-')
    and tag[start + 1..end].all(byte => byte is 'a'..='z')
  if is_script { start } else { none }
}

fn is_tag(text: Str) -> Bool {
  primary = text.cut('-').0
  text.size <= 35
    and 2 <= primary.size <= 3
    and primary.bytes.all(byte => byte is 'a'..='z')
    and text.split('-').all(subtag => is_subtag(subtag))
}

fn is_subtag(text: Str) -> Bool {
  1 <= text.size <= 8 and text.bytes.all(byte => byte is 'a'..='z' | '0'..='9')
}

expect parse(each("pt-BR", "pt_BR", "PT-br")) == "pt-br"
expect parse(each("fil", "es-419", "zh-Hant-TW")) is not none
expect parse(each("", "e", "english", "en-", "-en", "en--gb", "en gb", "12")) is none
expect covers(each("zh", "zh-hant", "zh-hant-tw", "zh-tw"), each("zh-hant-tw", "zh-hant-tw-x"))
expect not covers("fi", "fil") and not covers("pt-br", "pt") and not covers("pt-pt", "pt-br")
expect not covers(each("zh-hant", "zh-hant-tw"), "zh-tw") and not covers("zh-hans-tw", "zh-hant-tw")
expect not covers("de-ch", "de-1996-ch") and not covers("zh-tw", "zh-yue-tw")
