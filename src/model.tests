// A slow, plain version of the rules in README.md, which shares no logic with the real one. The two
// are compared on random builds and labs, drawn from so few values that they often meet.
import random
import ./catalog { Catalog }
import ./choices { ChoiceQuery }
import ./install
import ./language { Language }
import ./names { Keyword }
import ./piece { Conditions, Kind, Piece }
import ./profile { Dpi, Profile }
import ./report
import ./samples { art, code, lab_of, main_piece, messages, names_of, words }

const modules: List<Keyword> = ["base", "ar", "cart", "pay", "video"]
const processors: List<Keyword> = ["arm64", "armv7", "x86"]
const densities: List<Dpi> = [160, 320, 480]

const languages: List<Language> = [
  "fi", "fil", "pt", "pt-br", "zh-tw", "zh-hant", "zh-hant-tw", "he-il", "iw",
]

const hardware: List<Keyword> = ["camera", "nfc"]

// Keeps each item with the given chance, and shuffles them.
pub fn some_of<T: Copy>(edit rng: random.Rng, items: [T], percent: Int) -> List<T> {
  var kept = List<T>()
  for item in items {
    if rng.below(100) < percent { kept.push(item) }
  }

  rng.shuffle(edit kept)
  kept
}

pub fn random_build(edit rng: random.Rng) -> List<Piece> {
  var pieces = List<Piece>()
  linked_percent = 20 * rng.below(3)
  for module in modules {
    others = modules[1..].filter(other => module != "base" and other != module)
    conditions = Conditions {
      min_os: if rng.below(5) == 0 { 2 } else { 1 },
      hardware: some_of(edit rng, hardware, 10),
      needs: some_of(edit rng, Kind.all, 15),
      depends_on: some_of(edit rng, others, linked_percent).sorted(),
    }

    if module != "base" and rng.below(15) == 0 { continue }
    if rng.below(10) > 0 { pieces.push(main_piece(module, conditions)) }
    for name in some_of(edit rng, processors, 50) { pieces.push(code(module, name)) }
    for dpi in some_of(edit rng, densities, 40) { pieces.push(art(module, dpi)) }
    for tag in some_of(edit rng, languages, 25) { pieces.push(words(module, tag)) }
  }

  rng.shuffle(edit pieces)
  pieces
}

pub fn random_device(edit rng: random.Rng) -> Profile {
  supported = some_of(edit rng, processors, 70)
  Profile {
    processors: if supported.is_empty() { ["mips"] } else { supported },
    density: 80 * (1 + rng.below(7)),
    languages: some_of(edit rng, languages, 30),
    os_version: 1 + rng.below(3),
    hardware: Set.of(some_of(edit rng, hardware, 60)),
  }
}

// Leaves out each of the build's features with the given chance. Half the time, it insists on some
// of the others.
pub fn random_choices(edit rng: random.Rng, build: [Piece], percent: Int) -> ChoiceQuery {
  features = modules[1..].filter(module => build.any(piece => piece.module == module))
  unwanted = some_of(edit rng, features, percent)
  others = features.filter(module => not unwanted.has(module))
  wanted = if rng.below(2) == 0 { [] } else { some_of(edit rng, others, 35) }
  ChoiceQuery { wanted, without: unwanted }
}

// Names one to three of the build's modules, perhaps with the base or a repeat.
pub fn random_only(edit rng: random.Rng, build: [Piece]) -> ChoiceQuery {
  present = modules_of(build)
  var query = ChoiceQuery {}
  for _ in 0..=rng.below(3) { query.only.push(present[rng.below(present.size)]) }
  query
}

fn modules_of(build: [Piece]) -> List<Keyword> {
  modules.filter(module => module == "base" or build.any(piece => piece.module == module))
}

table other_spelling(first_part: Str) -> Str? {
  "iw" => "he"
  "he" => "iw"
  "in" => "id"
  "id" => "in"
  "ji" => "yi"
  "yi" => "ji"
  else => none
}

// The parts of each way to write the tag.
fn spellings_of(tag: Str) -> List<List<Text>> {
  parts = tag.split('-').map(part => "{part}")
  other = other_spelling(parts[0]) else return [parts]
  [parts, ["{other}"] + parts[1..]]
}

fn uses_language(device: Profile, tag: Str) -> Bool {
  device.languages.flat_map(used => spellings_of(used)).any(parts => {
    has_script =
      parts.size > 1 and parts[1].size == 4 and parts[1].bytes.all(byte => byte.is_letter())
    widened(parts).has(tag) or (has_script and widened(parts[..1] + parts[2..]).has(tag))
  })
}

fn widened(parts: [Text]) -> List<Text> {
  List.filled_by(parts.size, i => parts[..i + 1].join("-"))
}

// Each list has first parts that are one language, or that look as if they might be.
const first_parts: List<List<Text>> = [
  ["zh", "zha"],
  ["he", "iw", "heb", "iwb"],
  ["id", "in", "idh", "inh"],
  ["yi", "ji", "yid", "jid"],
  ["he", "iw", "id", "in", "yi", "ji"],
]

// Its later parts are scripts, others that are nearly like one, and regions that look like a
// language.
fn random_tag(edit rng: random.Rng, firsts: [Text]) -> Language {
  later: List<Text> = ["hant", "latn", "tw", "twn", "han", "hants", "1996", "han1", "x", "id", "in"]
  var tag = copy firsts[rng.below(firsts.size)]
  for _ in 0..rng.below(4) { tag.add("-{later[rng.below(later.size)]}") }
  Language.of(tag) else panic("it's a tag")
}

test "languages are matched as in the plain version" (seed: u32) {
  var rng = random.new(seed)
  for firsts in first_parts {
    var offered = Set<Language>()
    for _ in 0..200 { offered.add(random_tag(edit rng, firsts)) }
    build = [main_piece("base")] + offered.keys().map(tag => words("base", tag))
    for _ in 0..10 {
      device = Profile { ..samples.phone(), languages: [random_tag(edit rng, firsts)] }
      :ready(ready) = install.plan(Catalog(build), device) else panic("it was refused")
      expect names_of(ready.pieces).sorted()
        == expected_answer(build, device, ChoiceQuery {}).pieces
    }
  }
}

test "a tag that's read loses just the `r` of a second part that's `r` and two letters" {
  (first, dash) = (each("pt", "RU", "rue"), each("-", "_"))
  (sent, kept) = each(
    ("rBR", "br"),
    ("Rbr", "br"),
    ("rRU", "ru"),
    ("BR", "br"),
    ("RU", "ru"),
    ("r", "r"),
    ("rUSA", "rusa"),
    ("r41", "r41"),
    ("rb1", "rb1"),
    ("r1b", "r1b"),
    ("xBR", "xbr"),
    ("Hant", "hant"),
  )

  start = "{first.lower_ascii()}-{kept}"
  expect language.parse("{first}{dash}{sent}") == start
  expect language.parse("{first}{dash}{sent}{dash}rTW") == "{start}-rtw"
}

// The names of a module's pieces for a device that's held to one processor, or none if it won't
// work.
fn module_with(build: [Piece], module: Str, device: Profile, processor: Str) -> List<Text>? {
  var names = List<Text>(), declared: Conditions? = none, dpis = List<Int>()
  var has_code = false, got = List<Kind>()
  for piece in build.filter(each => each.module == module) {
    match piece.target {
      :main(conditions) => {
        declared = conditions
        names.push(piece.name)
      }
      :processor(name) => {
        has_code = true
        if name == processor {
          names.push(piece.name)
          got.push(:processor)
        }
      }
      :density(dpi) => dpis.push(dpi)
      :language(tag) => if uses_language(device, tag) {
        names.push(piece.name)
        got.push(:language)
      }
    }
  }

  if (dpis.filter(dpi => dpi >= device.density).min() else dpis.max()) is some(dpi) {
    names.push("{module}.{dpi}")
    got.push(:density)
  }

  asked = try declared
  works = device.os_version >= asked.min_os
    and asked.hardware.all(name => device.hardware.has(name))
    and asked.needs.all(kind => got.has(kind))
    and (got.has(:processor) or not has_code)
  if works { names } else { none }
}

// The pieces that a build lacks, in the words that a build machine reads. They're sorted.
pub fn expected_gaps(build: [Piece]) -> List<Text> {
  present = modules_of(build)
  present.flat_map(module => lacks(build, module, none) + unmet(build, module, present)).sorted()
}

fn dependencies_of(build: [Piece], module: Str) -> List<Keyword> {
  for piece in build {
    if piece.module == module and piece.target is :main(asked) { return asked.depends_on }
  }

  []
}

// These modules and all that they depend on, directly or not. Some come more than once.
fn with_dependencies(build: [Piece], named: [Keyword]) -> List<Keyword> {
  var found = copy named
  for _ in modules {
    found = found + found.flat_map(module => dependencies_of(build, module))
  }

  found
}

// What a module depends on that isn't among these.
fn unmet(build: [Piece], module: Str, present: [Keyword]) -> List<Text> {
  absent = dependencies_of(build, module).filter(name => not present.has(name))
  absent.map(name => "{module} can't work without {name}")
}

// Starts with each of the modules that works, and drops one at a time that lacks a dependency.
fn listed_with(build: [Piece], tried: [Keyword], device: Profile, processor: Str) -> List<Keyword> {
  var listed = tried.filter(module => module_with(build, module, device, processor) is not none)
  while listed.find_where(module => not unmet(build, module, listed).is_empty()) is some(at) {
    _ = listed.remove(at)
  }

  listed
}

// What a module lacks on a device, leaving processors aside. With no device, it's what it lacks on
// all.
fn lacks(build: [Piece], module: Str, on: Profile?) -> List<Text> {
  var declared: Conditions? = none, kinds = List<Kind>(), has_language = false
  for piece in build.filter(each => each.module == module) {
    match piece.target {
      :main(conditions) => declared = conditions
      :processor(_) => kinds.push(:processor)
      :density(_) => kinds.push(:density)
      :language(tag) => {
        kinds.push(:language)
        if on is some(device) and uses_language(device, tag) { has_language = true }
      }
    }
  }

  asked = declared else return ["{module} has no main piece"]
  var found = List<Text>()
  for kind in asked.needs {
    if not kinds.has(kind) {
      found.push("{module} needs a {kind.name} piece, and the build has none")
    }
  }

  device = on else return found
  for name in asked.hardware {
    if not device.hardware.has(name) { found.push("{module} needs {name}, which the device lacks") }
  }

  if asked.min_os > device.os_version {
    found.push("{module} needs OS version {asked.min_os} or later")
  }

  if asked.needs.has(:language) and not has_language {
    found.push("{module} has none of the device's languages")
  }

  found
}

// Those of the processors that a module has no code for, if it has any code.
fn missing_code(build: [Piece], module: Str, tried: [Keyword]) -> List<Keyword> {
  var offered = List<Keyword>()
  for piece in build {
    if piece.module == module and piece.target is :processor(name) { offered.push(name) }
  }

  if offered.is_empty() { [] } else { tried.filter(name => not offered.has(name)) }
}

// Why a module works with none of these processors.
fn complaints(build: [Piece], module: Str, device: Profile, tried: [Keyword]) -> List<Text> {
  missing = missing_code(build, module, tried)
  no_code = missing.map(name => "{module} has no code for {name}")
  lacks(build, module, device) + no_code.filter(_ => missing.size == tried.size)
}

// Both lists are sorted. `pieces` is none if there's no install, and then `reasons` says why.
// Otherwise they're the reasons for leaving features out.
pub data Answer { pieces: List<Text>?, reasons: List<Text>, runs_base: Bool = true }

pub fn expected_answer(build: [Piece], device: Profile, query: ChoiceQuery) -> Answer {
  usable =
    device.processors.filter(processor => module_with(build, "base", device, processor) is not none)
  if usable.is_empty() {
    return Answer {
      pieces: none,
      reasons: complaints(build, "base", device, device.processors).sorted(),
      runs_base: false,
    }
  }

  wanted = modules[1..].filter(module => query.wanted.has(module) or query.only.has(module))
  concerned = with_dependencies(build, wanted)
  unwanted = modules[1..].filter(module => {
    query.without.has(module) or not (query.only.is_empty() or concerned.has(module))
  })

  var included = List<Keyword>(), left_out = List<Text>()
  for module in modules.filter(each => build.any(piece => piece.module == each)) {
    if unwanted.has(module) {
      left_out.push("{module} was left out on request")
    } else if usable.any(processor => module_with(build, module, device, processor) is not none) {
      included.push(module)
    } else {
      left_out.append(complaints(build, module, device, usable))
    }
  }

  // A later processor has to do better than the ones that the device prefers.
  var chosen = usable[0], listed = List<Keyword>()
  for processor in usable {
    working = listed_with(build, included, device, processor)
    lead = working.count(module => wanted.has(module)) - listed.count(module => wanted.has(module))
    if lead > 0 or (lead == 0 and working.size > listed.size) {
      chosen = processor
      listed = working
    }
  }

  for module in included {
    if module_with(build, module, device, chosen) is none {
      left_out.push("{module} has no code for {chosen}")
    }
  }

  for module in modules {
    if not unwanted.has(module) { left_out.append(unmet(build, module, listed)) }
  }

  if wanted.any(module => not listed.has(module)) {
    reasons = left_out.filter(reason => concerned.any(module => reason.starts_with("{module} ")))
    return Answer { pieces: none, reasons: reasons.sorted() }
  }

  parts = listed.filter_map(module => module_with(build, module, device, chosen))
  Answer { pieces: parts.flat_map(part => part).sorted(), reasons: left_out.sorted() }
}

fn check_install(build: [Piece], device: Profile, query: ChoiceQuery) {
  (catalog, expected) = (Catalog(build), expected_answer(build, device, query))
  match install.plan(catalog, device, query.choices(catalog)) {
    :refused(shortfall, reasons) => {
      expect (shortfall is :feature) == expected.runs_base
      expect expected.pieces is none and not reasons.is_empty()
      expect messages(reasons).sorted() == expected.reasons
    }
    :ready(ready) => {
      expect names_of(ready.pieces).sorted() == expected.pieces
      expect messages(ready.left_out).sorted() == expected.reasons

      // Each module of the build is either installed or accounted for.
      for piece in build {
        is_installed = ready.pieces.any(each => each.module == piece.module)
        expect is_installed != ready.left_out.any(reason => reason.module == piece.module)
      }
    }
  }
}

test "installs agree with the plain version" (seed: u32) {
  var rng = random.new(seed)
  for _ in 0..100 {
    (build, device) = (random_build(edit rng), random_device(edit rng))
    check_install(build, device, random_choices(edit rng, build, 15))
    check_install(build, device, random_only(edit rng, build))
  }
}

// `unable` and `groups` are in the lab's order, and `unused` is sorted.
pub data Findings { unable: List<Text>, unused: List<Text>, groups: List<List<Text>> }

pub fn expected_findings(build: [Piece], lab: [(Text, Profile)], query: ChoiceQuery) -> Findings {
  installs = lab.map(((name, device)) => (name, expected_answer(build, device, query).pieces))
  var unable = List<Text>(), groups = List<List<Text>>(), unused = names_of(build)
  for (name, expected) in installs {
    received = expected else {
      unable.push(name)
      continue
    }

    unused.retain(piece => not received.has(piece))
    alike = installs.filter(other => other.1 == expected).map(other => other.0)
    if alike.size > 1 { groups.push_unique(alike) }
  }

  Findings { unable, unused: unused.sorted(), groups }
}

test "reports agree with the plain version" (seed: u32) {
  var rng = random.new(seed), lab = List<(Text, Profile)>()
  build = random_build(edit rng)
  for i in 0..rng.below(20) { lab.push(("d{i.zero_pad(2)}", random_device(edit rng))) }

  catalog = Catalog(build)
  for query in [ChoiceQuery {}, random_choices(edit rng, build, 15), random_only(edit rng, build)] {
    found = report.survey(catalog, lab_of(lab), query.choices(catalog))
    expected = expected_findings(build, lab, query)
    expect found.cannot_run.map(each => each.device) == expected.unable
    expect found.unused_pieces.sorted() == expected.unused
    expect found.identical_installs == expected.groups
  }
}
