// Language tags, such as "en" and "pt-br".
import ./terms

// Tags don't depend on case, so they're kept in lower case.
pub type Language = Text where is_tag(it)

// Reads a tag in any case, with dashes or underscores, as in "pt-BR" or "pt_BR".
pub fn parse(text: Str) -> Language? { Language.of(text.lower_ascii().replace("_", "-")) }

// Returns true if a piece in the language `offered` suits someone who uses `used`. It does if it's
// the same one or a wider one, as "pt" is for "pt-br", or would be if `used` had no script, as
// "zh-tw" is for "zh-hant-tw". A report asks this millions of times, so it builds no text.
pub fn covers(offered: Language, used: Language) -> Bool {
  claim result == terms.is_for(offered, used)

  (wanted, tag) = (used.bytes, offered.bytes)
  if begins_with_parts(wanted, tag) { return true }
  if wanted.size - script_size < tag.size { return false }  // This spares most tags the search.
  start = script_start(wanted) else return false
  tag.starts_with(wanted[..start])
    and begins_with_parts(wanted[start + script_size..], tag[start..])
}

fn begins_with_parts(tag: [u8], parts: [u8]) -> Bool {
  tag.starts_with(parts) and (tag.size == parts.size or tag[parts.size] == '-')
}

const script_size = 5  // with the dash before it

// Finds the dash before a tag's script, which is its second part if that's four letters.
fn script_start(tag: [u8]) -> Int? {
  start = try tag.find('-')
  end = start + script_size
  is_script = end <= tag.size
    and (end == tag.size or tag[end] == '-')
    and tag[start + 1..end].all(byte => byte is 'a'..='z')
  if is_script { start } else { none }
}

fn is_tag(text: Str) -> Bool {
  primary = text.cut('-').0
  text.size <= 35
    and 2 <= primary.size <= 3
    and primary.bytes.all(byte => byte is 'a'..='z')
    and text.split('-').all(subtag => is_subtag(subtag))
}

fn is_subtag(text: Str) -> Bool {
  1 <= text.size <= 8 and text.bytes.all(byte => byte is 'a'..='z' | '0'..='9')
}

expect parse(each("pt-BR", "pt_BR", "PT-br")) == "pt-br"
expect parse(each("fil", "es-419", "zh-Hant-TW")) is not none
expect parse(each("", "e", "english", "en-", "-en", "en--gb", "en gb", "12")) is none
expect covers(each("zh", "zh-hant", "zh-hant-tw", "zh-tw"), each("zh-hant-tw", "zh-hant-tw-x"))
expect not covers("fi", "fil") and not covers("pt-br", "pt") and not covers("pt-pt", "pt-br")
expect not covers(each("zh-hant", "zh-hant-tw"), "zh-tw") and not covers("zh-hans-tw", "zh-hant-tw")
expect not covers("de-ch", "de-1996-ch") and not covers("zh-tw", "zh-yue-tw")
