// Language tags, such as "en" and "pt-br".

// Tags don't depend on case, so they're kept in lower case.
pub type Language = Text where is_tag(it)

// Reads a tag in any case, with dashes or underscores, as in "pt-BR" or "pt_BR".
pub fn parse(text: Str) -> Language? { Language.of(text.lower_ascii().replace("_", "-")) }

// Returns true if a piece in the language `offered` suits someone who uses `used`. It does if it's
// the same one or a wider one, as "pt" is for "pt-br".
pub fn covers(offered: Language, used: Language) -> Bool {
  used.starts_with(offered) and (used.size == offered.size or used[offered.size] == '-')
}

fn is_tag(text: Str) -> Bool {
  primary = text.cut('-').0
  text.size <= 35
    and 2 <= primary.size <= 3
    and primary.bytes.all(byte => byte is 'a'..='z')
    and text.split('-').all(subtag => is_subtag(subtag))
}

fn is_subtag(text: Str) -> Bool {
  1 <= text.size <= 8 and text.bytes.all(byte => byte is 'a'..='z' | '0'..='9')
}

expect parse(each("pt-BR", "pt_BR", "PT-br")) == "pt-br"
expect parse(each("fil", "es-419", "zh-Hant-TW")) is not none
expect parse(each("", "e", "english", "en-", "-en", "en--gb", "en gb", "12")) is none
expect covers(each("zh", "zh-hant", "zh-hant-tw"), "zh-hant-tw")
expect not covers("fi", "fil") and not covers("pt-br", "pt") and not covers("pt-pt", "pt-br")
expect not covers("zh-hant", "zh-tw") and not covers("zh-tw", "zh-hant-tw")
