// What the routes that list things have in common.
//
// The store takes a bad cursor for the first page, so a script that sent one would never end. These
// lists have cursors of their own: the last row's key, and a checksum of that and the list.
import crc
import error
import server/store
import ./names { Label }

pub type PageSize = Int where 1 <= it <= 200

pub const default_size = 50

pub type Listing = builds | devices

// Returns the key of the last row on the page before, or none for the first page. It fails unless
// `next` could have given this.
pub fn Listing.last_key(self, from: Str) -> Label? {
  if from.is_empty() { return none }
  key = from.cut_last('.').0
  checked = if from == @cursor(key) { Label.of(key) } else { none }
  some(error.check_field("from", checked, "must be a `next` that this list gave"))
}

// Returns none if this is the last page.
pub fn Listing.next<Item: Owned>(self, page: store.Page<Item>, key_of: fn(Item) -> Text) -> Text? {
  if page.next is none { return none }
  @cursor(key_of(page.items.last() else panic("a page has an item if there's a next one")))
}

fn Listing.cursor(self, key: Str) -> Text { "{key}.{Int(crc.crc32(0, "{@name}/{key}")).hex(8)}" }
