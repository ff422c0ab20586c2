// The kinds of name that callers choose.
import error

const label_bytes = ascii_set_where(c => c is 'a'..='z' | 'A'..='Z' | '0'..='9' | '.' | '_' | '-')

// Names an app, a version, a piece or a device. It's safe as part of a URL and as a file's name,
// though Windows can't keep some, such as "CON".
pub type Label = Text
  where is_label(it),
    "must be 1 to 100 letters, digits, dots, dashes or underscores, starting with a letter or digit"

// Names a processor type, a kind of hardware or a module. A build machine and the lab's staff have
// to spell these alike, so capitals are refused.
pub type Keyword = Text
  where is_keyword(it),
    "must be 1 to 100 small letters, digits, dots, dashes or underscores, starting with a letter or digit"

// Reads the name that a path gives to a new device or piece. A bad one gets 400, where a handler's
// Label parameter would give 404.
pub fn check_new_name(name: Str) -> Label {
  error.check_field("name", Label.of(name), "must be 1 to 100 letters, digits or . _ -")
}

fn is_label(text: Str) -> Bool {
  first = text.get(0) else return false
  text.size <= 100
    and (first.is_letter() or first.is_digit())
    and text.bytes.all(byte => label_bytes.has(byte))
}

fn is_keyword(text: Str) -> Bool { is_label(text) and text == text.lower_ascii() }

expect is_label("config.pt_BR.apk") and is_label("7") and is_label("a".repeat(100))
expect not is_label(each("", "..", "-rf", "a/b", "a b", "é", "a".repeat(101)))
expect is_keyword("arm64-v8a") and not is_keyword("ARM64")
