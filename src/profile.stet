// What the lab knows about one of its devices.
import ./language { Language }
import ./names { Keyword }

// A screen's density, in dots per inch.
pub type Dpi = Int where 1 <= it <= 10_000

// A number that grows with each release of the operating system, such as Android's API level.
pub type OsVersion = Int where it >= 1

pub type Processors = List<Keyword> where 1 <= it.size <= 16, "must list 1 to 16 processor types"

pub data Profile {
  processors: Processors,  // The most preferred is first.
  density: Dpi,
  languages: List<Language>,
  os_version: OsVersion,
  hardware: Set<Keyword> = Set(),
}
