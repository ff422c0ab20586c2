// The terms that the claims about installs use. They're written from the rules in README.md, and
// call none of the code that they judge.
part proofs/terms

import ./catalog { Catalog, Module }
import ./choices { Choices }
import ./names { Keyword }
import ./piece { Conditions, Kind, Piece, base_module }
import ./profile { Profile }
import ./reason { Cause, Reason }

pub spec fn is_main(piece: Piece) -> Bool { piece.target is :main(_) }

pub spec fn is_of_kind(piece: Piece, kind: Kind) -> Bool {
  match kind {
    :processor => piece.target is :processor(_)
    :density => piece.target is :density(_)
    :language => piece.target is :language(_)
  }
}

pub spec fn has_kind(pieces: [Piece], kind: Kind) -> Bool {
  any piece in pieces { is_of_kind(piece, kind) }
}

pub spec fn targets(piece: Piece, processor: Str) -> Bool {
  piece.target is :processor(name) and name == processor
}

// The module has code for this processor, or has no native code at all.
pub spec fn runs(module: Module, processor: Str) -> Bool {
  not has_kind(module.pieces, :processor)
    or any piece in module.pieces { targets(piece, processor) }
}

// The piece is in one of the device's languages, in either spelling and with or without its script,
// or in a wider one.
pub spec fn speaks(device: Profile, piece: Piece) -> Bool {
  piece.target is :language(tag) and any used in device.languages { is_for(tag, used) }
}

pub spec fn is_for(offered: Str, used: Str) -> Bool {
  (new_offered, new_used) = (in_new_spelling(offered.bytes), in_new_spelling(used.bytes))
  widens_to(new_used, new_offered) or widens_to(without_script(new_used), new_offered)
}

spec fn in_new_spelling(tag: [u8]) -> [u8] {
  if widens_to(tag, "iw") { return "he".bytes + tag[2..] }
  if widens_to(tag, "in") { return "id".bytes + tag[2..] }
  if widens_to(tag, "ji") { return "yi".bytes + tag[2..] }
  tag
}

spec fn widens_to(used: [u8], tag: [u8]) -> Bool {
  used.starts_with(tag) and (used.size == tag.size or used[tag.size] == '-')
}

// Leaves out a tag's second part if that's four letters.
spec fn without_script(tag: [u8]) -> [u8] {
  start = tag.find('-') else return tag
  end = start + 5
  is_script = end <= tag.size
    and (end == tag.size or tag[end] == '-')
    and every at in start + 1..end { 'a' <= tag[at] <= 'z' }
  if is_script { tag[..start] + tag[end..] } else { tag }
}

// No density suits the screen better than this piece's: none is nearer from above, and if the piece
// is below the screen's, none is higher.
pub spec fn is_best_density(rivals: [Piece], piece: Piece, screen: Int) -> Bool {
  piece.target is :density(dpi) and every other in rivals {
    if other.target is :density(rival) {
      not (screen <= rival < dpi) and not (dpi < screen and dpi < rival)
    }
  }
}

pub spec fn conditions_of(module: Module) -> Conditions? {
  main = try module.pieces.first_where(piece => is_main(piece))
  :main(conditions) = main.target else return none
  conditions
}

// The module's main piece has this name in its `depends_on`.
pub spec fn depends_on(module: Module, name: Keyword) -> Bool {
  conditions_of(module) is some(asked) and asked.depends_on.has(name)
}

pub spec fn has_feature(features: [Module], name: Keyword) -> Bool {
  any feature in features { feature.name == name }
}

// There's a mark for each of the features, and the one by this name has it set.
pub spec fn is_marked(features: [Module], marks: [Bool], name: Keyword) -> Bool {
  any at, feature in features { feature.name == name and marks.get(at) == true }
}

// The names are the same, or the first is a feature that depends on the second, directly or through
// others.
pub spec fn requires(features: [Module], from: Keyword, to: Keyword) -> Bool {
  opaque

  any steps: Steps { leads_to(features, from, to, steps.count) }
}

pub spec data Steps { count: Int }

// Following `depends_on` gets from one name to the other in at most so many steps.
pub spec fn leads_to(features: [Module], from: Keyword, to: Keyword, steps: Int) -> Bool {
  from == to
    or (steps > 0 and any next: Keyword {
      is_link(features, from, next) and leads_to(features, next, to, steps - 1)
    })
}

pub spec fn is_link(features: [Module], from: Keyword, to: Keyword) -> Bool {
  any feature in features { feature.name == from and depends_on(feature, to) }
}

// The module has its main piece, and a piece of each kind that it needs.
pub spec fn is_whole(module: Module) -> Bool {
  conditions_of(module) is some(asked)
    and every kind in asked.needs { has_kind(module.pieces, kind) }
}

// The feature is whole, and each one that it depends on has a piece among these.
pub spec fn is_complete(feature: Module, features: [Module]) -> Bool {
  is_whole(feature) and every name: Keyword {
    if depends_on(feature, name) { has_feature(features, name) }
  }
}

pub spec fn meets(device: Profile, module: Module, asked: Conditions) -> Bool {
  device.os_version >= asked.min_os
    and (every name in asked.hardware { device.hardware.has(name) })
    and (not asked.needs.has(:language) or any piece in module.pieces { speaks(device, piece) })
}

// Leaving processors aside, the module can work on the device.
pub spec fn suits(module: Module, device: Profile) -> Bool {
  is_whole(module) and conditions_of(module) is some(asked) and meets(device, module, asked)
}

pub spec fn can_run_base(base: Module, device: Profile) -> Bool {
  suits(base, device) and any processor in device.processors { runs(base, processor) }
}

// The piece is the module's, and is right for a device that's held to this processor.
pub spec fn offers(module: Module, piece: Piece, device: Profile, processor: Str) -> Bool {
  is_right = is_main(piece)
    or targets(piece, processor)
    or speaks(device, piece)
    or is_best_density(module.pieces, piece, device.density)
  module.pieces.has(piece) and is_right
}

// The list has all that the device should get of the module: its main piece, code and a density if
// it has any, and every language that the device uses.
pub spec fn has_all_of(list: [Piece], module: Module, device: Profile) -> Bool {
  (any piece in list { piece.module == module.name and is_main(piece) })
    and has_one_if_offered(list, module, :processor)
    and has_one_if_offered(list, module, :density)
    and every piece in module.pieces {
      if speaks(device, piece) { list.has(piece) }
    }
}

pub spec fn has_one_if_offered(list: [Piece], module: Module, kind: Kind) -> Bool {
  not has_kind(module.pieces, kind)
    or any piece in list { piece.module == module.name and is_of_kind(piece, kind) }
}

// The list has at most one main piece, one piece of code and one density of the module by this
// name.
pub spec fn has_no_rivals(list: [Piece], module: Str) -> Bool {
  list.count(piece => piece.module == module and is_main(piece)) <= 1
    and list.count(piece => piece.module == module and is_of_kind(piece, :processor)) <= 1
    and list.count(piece => piece.module == module and is_of_kind(piece, :density)) <= 1
}

pub spec fn has_no_repeats(list: [Piece]) -> Bool {
  every j in 0..list.size {
    every i in 0..j { list[i] != list[j] }
  }
}

pub spec fn has_piece(catalog: Catalog, name: Str) -> Bool {
  (any piece in catalog.base.pieces { piece.name == name }) or any feature in catalog.features {
    any piece in feature.pieces { piece.name == name }
  }
}

pub spec fn has_module(list: [Piece], name: Keyword) -> Bool {
  any piece in list { piece.module == name }
}

pub spec fn is_base(piece: Piece) -> Bool { piece.module == base_module and is_main(piece) }

// The tester hasn't left the feature out, and it can work beside the base on this device.
pub spec fn is_candidate(feature: Module, base: Module, device: Profile, choices: Choices) -> Bool {
  not choices.unwanted.has(feature.name)
    and suits(feature, device)
    and any processor in device.processors { runs(base, processor) and runs(feature, processor) }
}

// The feature and all that it depends on are candidates, so only the choice of processor can keep
// it off the list.
pub spec fn is_viable(
  feature: Module,
  catalog: Catalog,
  device: Profile,
  choices: Choices,
) -> Bool {
  opaque

  every name: Keyword {
    if requires(catalog.features, feature.name, name) {
      any each in catalog.features {
        each.name == name and is_candidate(each, catalog.base, device, choices)
      }
    }
  }
}

// The feature belongs on the list of a device that's held to this processor. It and all that it
// depends on are candidates, and run on that.
pub spec fn is_included(
  feature: Module,
  catalog: Catalog,
  device: Profile,
  choices: Choices,
  processor: Str,
) -> Bool {
  opaque

  every name: Keyword {
    if requires(catalog.features, feature.name, name) {
      any each in catalog.features {
        each.name == name
          and is_candidate(each, catalog.base, device, choices)
          and runs(each, processor)
      }
    }
  }
}

// There's a feature by this name, and it's included.
pub spec fn is_listed(
  name: Keyword,
  catalog: Catalog,
  device: Profile,
  choices: Choices,
  processor: Str,
) -> Bool {
  any feature in catalog.features {
    feature.name == name and is_included(feature, catalog, device, choices, processor)
  }
}

// The base and every viable feature can run on this processor.
pub spec fn is_fully_available(
  processor: Str,
  catalog: Catalog,
  device: Profile,
  choices: Choices,
) -> Bool {
  runs(catalog.base, processor) and every feature in catalog.features {
    if is_viable(feature, catalog, device, choices) { runs(feature, processor) }
  }
}

// How many features the device would get with this processor.
pub spec fn feature_count(
  processor: Str,
  catalog: Catalog,
  device: Profile,
  choices: Choices,
) -> Int {
  catalog.features.count(feature => is_included(feature, catalog, device, choices, processor))
}

// How many of those the tester insists on.
pub spec fn wanted_count(
  processor: Str,
  catalog: Catalog,
  device: Profile,
  choices: Choices,
) -> Int {
  catalog.features.count(feature => {
    choices.wanted.has(feature.name) and is_included(feature, catalog, device, choices, processor)
  })
}

// The processor gives more wanted features than its rival, or as many and no fewer features in all.
pub spec fn is_as_good(
  processor: Str,
  rival: Str,
  catalog: Catalog,
  device: Profile,
  choices: Choices,
) -> Bool {
  lead = wanted_count(processor, catalog, device, choices)
    - wanted_count(rival, catalog, device, choices)
  lead > 0
    or (lead == 0
      and feature_count(processor, catalog, device, choices)
        >= feature_count(rival, catalog, device, choices))
}

// Of the processors that the base runs on, it's the device's first that's as good as every other.
pub spec fn best_processor(catalog: Catalog, device: Profile, choices: Choices) -> Keyword? {
  usable = usable_processors(catalog.base, device)
  usable.first_where(processor => every rival in usable {
    is_as_good(processor, rival, catalog, device, choices)
  })
}

// With this processor, the device would get every feature that the tester insists on.
pub spec fn gives_all_wanted(
  processor: Str,
  catalog: Catalog,
  device: Profile,
  choices: Choices,
) -> Bool {
  every name in choices.wanted { is_listed(name, catalog, device, choices, processor) }
}

// The tester insists on the feature by this name, or on one that depends on it, directly or not.
pub spec fn is_insisted_on(name: Keyword, catalog: Catalog, choices: Choices) -> Bool {
  any wanted in choices.wanted { requires(catalog.features, wanted, name) }
}

// The unwanted features are just those that the tester doesn't insist on, directly or not. That's
// what `only` asks for.
pub spec fn leaves_out_the_rest(catalog: Catalog, choices: Choices) -> Bool {
  every name: Keyword {
    choices.unwanted.has(name)
      == (has_feature(catalog.features, name) and not is_insisted_on(name, catalog, choices))
  }
}

pub spec fn all_run(base: Module, features: [read Module], processor: Str) -> Bool {
  runs(base, processor) and every feature in features { runs(feature, processor) }
}

// The reason names a piece that the module is missing, whatever the device is.
pub spec fn is_gap(reason: Reason, module: Module) -> Bool {
  reason.module == module.name and match reason.cause {
    :no_main_piece => conditions_of(module) is none
    :no_needed_piece(kind) => conditions_of(module) is some(asked)
      and asked.needs.has(kind)
      and not has_kind(module.pieces, kind)
    else => false
  }
}

// The reason is that the feature depends on one that has no piece among these.
pub spec fn is_absent_dependency(reason: Reason, feature: Module, features: [Module]) -> Bool {
  reason.module == feature.name
    and reason.cause is :no_dependency(name)
    and depends_on(feature, name)
    and not has_feature(features, name)
}

// The cause names something that the module asks for, and that the device doesn't have.
pub spec fn is_unmet(cause: Cause, module: Module, device: Profile) -> Bool {
  conditions_of(module) is some(asked) and match cause {
    :no_hardware(name) => asked.hardware.has(name) and not device.hardware.has(name)
    :os_too_old(version) => version == asked.min_os and device.os_version < version
    :no_language => asked.needs.has(:language)
      and not any piece in module.pieces { speaks(device, piece) }
    else => false
  }
}

// The reason is one that keeps the module off a device that may use any of these processors.
pub spec fn is_obstacle(
  reason: Reason,
  module: Module,
  device: Profile,
  processors: [Keyword],
) -> Bool {
  has_no_code = reason.cause is :no_code_for(name)
    and processors.has(name)
    and every processor in processors { not runs(module, processor) }
  is_gap(reason, module)
    or (reason.module == module.name and (is_unmet(reason.cause, module, device) or has_no_code))
}

// The device's processors that the base runs on.
pub spec fn usable_processors(base: Module, device: Profile) -> [Keyword] {
  device.processors.filter(processor => runs(base, processor))
}

// The reason is one that the feature isn't a candidate. If the tester asked for that, it's the only
// one.
pub spec fn is_ruled_out_for(
  reason: Reason,
  feature: Module,
  base: Module,
  device: Profile,
  choices: Choices,
) -> Bool {
  if choices.unwanted.has(feature.name) {
    reason.module == feature.name and reason.cause is :unwanted
  } else {
    is_obstacle(reason, feature, device, usable_processors(base, device))
  }
}

// The reason is that the feature has no code for this processor.
pub spec fn lacks_code(reason: Reason, feature: Module, processor: Keyword) -> Bool {
  reason.module == feature.name
    and reason.cause == :no_code_for(processor)
    and not runs(feature, processor)
}

// The reason is that the feature depends on one that's off the list. If the tester left the
// feature out, it has no such reason.
pub spec fn lacks_dependency(
  reason: Reason,
  feature: Module,
  catalog: Catalog,
  device: Profile,
  choices: Choices,
  processor: Keyword,
) -> Bool {
  not choices.unwanted.has(feature.name)
    and reason.module == feature.name
    and reason.cause is :no_dependency(name)
    and depends_on(feature, name)
    and not is_listed(name, catalog, device, choices, processor)
}

// The reason is one for leaving the feature off the list of a device that's held to this processor.
pub spec fn is_left_out_for(
  reason: Reason,
  feature: Module,
  catalog: Catalog,
  device: Profile,
  choices: Choices,
  processor: Keyword,
) -> Bool {
  is_ruled_out_for(reason, feature, catalog.base, device, choices)
    or (is_candidate(feature, catalog.base, device, choices)
      and lacks_code(reason, feature, processor))
    or lacks_dependency(reason, feature, catalog, device, choices, processor)
}
