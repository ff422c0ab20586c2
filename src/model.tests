// A slow, plain version of the rules in README.md, which shares no logic with the real one. The two
// are compared on random builds and labs, drawn from so few values that they often meet.
import random
import ./catalog { Catalog }
import ./install
import ./language { Language }
import ./names { Keyword }
import ./piece { Conditions, Kind, Piece }
import ./profile { Dpi, Profile }
import ./report
import ./samples { art, code, lab_of, main_piece, names_of, words }

const modules: List<Keyword> = ["base", "ar", "pay", "video"]
const processors: List<Keyword> = ["arm64", "armv7", "x86"]
const densities: List<Dpi> = [160, 320, 480]
const languages: List<Language> = ["fi", "fil", "pt", "pt-br"]
const hardware: List<Keyword> = ["camera", "nfc"]

// Keeps each item with the given chance, and shuffles them.
fn some_of<T: Copy>(edit rng: random.Rng, items: [T], percent: Int) -> List<T> {
  var kept = List<T>()
  for item in items {
    if rng.below(100) < percent { kept.push(item) }
  }

  rng.shuffle(edit kept)
  kept
}

fn random_build(edit rng: random.Rng) -> List<Piece> {
  var pieces = List<Piece>()
  for module in modules {
    conditions = Conditions {
      min_os: if rng.below(5) == 0 { 2 } else { 1 },
      hardware: some_of(edit rng, hardware, 10),
      needs: some_of(edit rng, Kind.all, 15),
    }

    if rng.below(10) > 0 { pieces.push(main_piece(module, conditions)) }
    for name in some_of(edit rng, processors, 50) { pieces.push(code(module, name)) }
    for dpi in some_of(edit rng, densities, 40) { pieces.push(art(module, dpi)) }
    for tag in some_of(edit rng, languages, 25) { pieces.push(words(module, tag)) }
  }

  rng.shuffle(edit pieces)
  pieces
}

fn random_device(edit rng: random.Rng) -> Profile {
  supported = some_of(edit rng, processors, 70)
  Profile {
    processors: if supported.is_empty() { ["mips"] } else { supported },
    density: 80 * (1 + rng.below(7)),
    languages: some_of(edit rng, languages, 30),
    os_version: 1 + rng.below(3),
    hardware: Set.of(some_of(edit rng, hardware, 60)),
  }
}

// The names of a module's pieces for a device that's held to one processor, or none if it won't
// work.
fn module_with(build: [Piece], module: Str, device: Profile, processor: Str) -> List<Text>? {
  var names = List<Text>(), wanted: Conditions? = none, dpis = List<Int>()
  var has_code = false, got = List<Kind>()
  for piece in build.filter(each => each.module == module) {
    match piece.target {
      :main(conditions) => {
        wanted = conditions
        names.push(piece.name)
      }
      :processor(name) => {
        has_code = true
        if name == processor {
          names.push(piece.name)
          got.push(:processor)
        }
      }
      :density(dpi) => dpis.push(dpi)
      :language(tag) => if device.languages.any(used => used == tag or used.cut('-').0 == tag) {
        names.push(piece.name)
        got.push(:language)
      }
    }
  }

  if (dpis.filter(dpi => dpi >= device.density).min() else dpis.max()) is some(dpi) {
    names.push("{module}.{dpi}")
    got.push(:density)
  }

  asked = try wanted
  works = device.os_version >= asked.min_os
    and asked.hardware.all(name => device.hardware.has(name))
    and asked.needs.all(kind => got.has(kind))
    and (got.has(:processor) or not has_code)
  if works { names } else { none }
}

// The sorted names of an install's pieces, or none if there's no install.
fn expected_install(build: [Piece], device: Profile, unwanted: [Keyword]) -> List<Text>? {
  included = modules.filter(module => {
    module == "base"
      or (not unwanted.has(module) and device.processors.any(processor => {
        module_with(build, "base", device, processor) is not none
          and module_with(build, module, device, processor) is not none
      }))
  })

  for processor in device.processors {
    parts = included.filter_map(module => module_with(build, module, device, processor))
    if parts.size == included.size { return parts.flat_map(part => part).sorted() }
  }

  none
}

test "installs agree with the plain version" (seed: u32) {
  var rng = random.new(seed)
  for _ in 0..50 {
    (build, device) = (random_build(edit rng), random_device(edit rng))
    unwanted = some_of(edit rng, modules[1..], 15)
    expected = expected_install(build, device, unwanted)
    match install.plan(Catalog(build), device, unwanted) {
      :refused(reasons) => expect expected is none and not reasons.is_empty()
      :ready(ready) => {
        expect names_of(ready.pieces).sorted() == expected

        // Each module of the build is either installed or accounted for.
        for piece in build {
          is_installed = ready.pieces.any(each => each.module == piece.module)
          expect is_installed != ready.left_out.any(reason => reason.module == piece.module)
        }
      }
    }
  }
}

test "reports agree with the plain version" (seed: u32) {
  var rng = random.new(seed), lab = List<(Text, Profile)>()
  build = random_build(edit rng)
  for i in 0..rng.below(20) { lab.push(("d{i.zero_pad(2)}", random_device(edit rng))) }
  installs = lab.map(((name, device)) => (name, expected_install(build, device, [])))

  var unable = List<Text>(), groups = List<List<Text>>(), unused = names_of(build)
  for (name, expected) in installs {
    received = expected else {
      unable.push(name)
      continue
    }

    unused.retain(piece => not received.has(piece))
    alike = installs.filter(other => other.1 == expected).map(other => other.0)
    if alike.size > 1 { groups.push_unique(alike) }
  }

  found = report.survey(Catalog(build), lab_of(lab))
  expect found.cannot_run.map(each => each.device) == unable
  expect found.unused_pieces.sorted() == unused.sorted()
  expect found.identical_installs == groups
}
