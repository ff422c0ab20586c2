// Chooses what one device gets from one build.
import ./catalog { Catalog, Module }
import ./choices { Choices }
import ./fit
import ./names { Keyword }
import ./piece { Piece, base_module }
import ./profile { Profile }
import ./reason { Reason }
import ./terms

// A refusal has no pieces, so there's no way to return part of a list.
pub type Outcome = ready(Install) | refused(List<Reason>)

pub data Install {
  processor: Keyword?,     // This is none if there's no native code.
  pieces: List<Piece>,     // The base's main piece is first.
  left_out: List<Reason>,  // why each of the other features isn't here
}

// The install has the base, and as many features as can work beside it on this device with one
// processor type, apart from those that are unwanted. A feature only comes with all that it depends
// on, and there's no install without all that are wanted.
pub fn plan(catalog: Catalog, device: Profile, choices: Choices = Choices {}) -> Outcome {
  spec best = terms.best_processor(catalog, device, choices)

  spec runs_base = terms.can_run_base(catalog.base, device)

  // A device gets a list just when it can run the base, and some processor gives it all the
  // features that the tester insists on, if there are any. Otherwise it's told why.
  claim (result is :ready(_))
    == (runs_base and any processor in device.processors {
      terms.runs(catalog.base, processor)
        and terms.gives_all_wanted(processor, catalog, device, choices)
    })

  claim if result is :ready(_) { best is not none }
  claim if result is :refused(reasons) and choices.are_valid_for(catalog) { not reasons.is_empty() }

  // A list has all that the tester insists on.
  claim if result is :ready(install) {
    every name in choices.wanted { terms.has_module(install.pieces, name) }
  }

  // A refusal names all that's missing, and nothing that isn't.
  claim if result is :refused(reasons) and not runs_base {
    every reason: Reason {
      reasons.has(reason) == terms.is_obstacle(reason, catalog.base, device, device.processors)
    }
  }

  claim if result is :refused(reasons) and runs_base and best is some(processor) {
    every reason: Reason {
      reasons.has(reason) == any feature in catalog.features {
        terms.is_insisted_on(feature.name, catalog, choices)
          and terms.is_left_out_for(reason, feature, catalog, device, choices, processor)
      }
    }
  }

  // So does a list, of each feature that it leaves out.
  claim if result is :ready(install) and best is some(processor) {
    every reason: Reason {
      install.left_out.has(reason) == any feature in catalog.features {
        terms.is_left_out_for(reason, feature, catalog, device, choices, processor)
      }
    }
  }

  // Neither gives a reason twice, so a count of reasons is a count of things to mend.
  claim if result is :refused(reasons) { reasons.all_distinct(each => each) }
  claim if result is :ready(install) { install.left_out.all_distinct(each => each) }

  // No feature goes missing without a word.
  claim if result is :ready(install) and best is some(processor) {
    every feature in catalog.features {
      terms.is_included(feature, catalog, device, choices, processor)
        or any reason in install.left_out { reason.module == feature.name }
    }
  }

  // No list has a feature without what it depends on.
  claim if result is :ready(install) {
    every feature in catalog.features {
      every name: Keyword {
        if terms.has_module(install.pieces, feature.name) and terms.depends_on(feature, name) {
          terms.has_module(install.pieces, name)
        }
      }
    }
  }

  // There's exactly one base.
  claim if result is :ready(install) { install.pieces.count(piece => terms.is_base(piece)) == 1 }

  // No module gives two main pieces, two pieces of code or two densities, and no piece comes twice.
  claim if result is :ready(install) {
    every module: Keyword { terms.has_no_rivals(install.pieces, module) }
  }

  claim if result is :ready(install) { terms.has_no_repeats(install.pieces) }

  // All native code is for the best processor, which is the one that the install names.
  claim if result is :ready(install) {
    every piece in install.pieces {
      if piece.target is :processor(name) { best == name and install.processor == name }
    }
  }

  claim if result is :ready(install) {
    (install.processor is not none) == terms.has_kind(install.pieces, :processor)
  }

  // Each piece fits the device, and is the base's or an included feature's.
  claim if result is :ready(install) and best is some(processor) {
    every piece in install.pieces {
      terms.offers(catalog.base, piece, device, processor) or any feature in catalog.features {
        terms.is_included(feature, catalog, device, choices, processor)
          and terms.offers(feature, piece, device, processor)
      }
    }
  }

  // No list is partial.
  claim if result is :ready(install) and best is some(processor) {
    terms.has_all_of(install.pieces, catalog.base, device) and every feature in catalog.features {
      if terms.is_included(feature, catalog, device, choices, processor) {
        terms.has_all_of(install.pieces, feature, device)
      }
    }
  }

  base_obstacles = fit.obstacles(catalog.base, device, device.processors)
  if not base_obstacles.is_empty() { return :refused(base_obstacles) }

  usable = device.processors.filter(processor => fit.runs_on(catalog.base, processor))
  ruled_out = catalog.features.map(feature => rule_out(feature, device, usable, choices))
  is_viable = catalog.requirements.prune(ruled_out.map(reasons => reasons.is_empty()))
  processor = choose_processor(catalog, is_viable, usable, choices)
  is_included = mark_included(catalog, is_viable, processor)
  var left_out = explain(catalog, ruled_out, is_included, choices, processor)
  if not choices.wanted.all(name => catalog.requirements.is_marked(is_included, name)) {
    insisted_on = catalog.requirements.of(choices.wanted.keys(), catalog.features)
    left_out.retain(reason => insisted_on.has(reason.module))
    return :refused(left_out)
  }

  pieces = gather(catalog.base, marked(catalog.features, is_included), device, processor)
  has_code = pieces.any(piece => piece.target is :processor(_))
  :ready(Install { processor: if has_code { processor } else { none }, pieces, left_out })
}

// Returns the reasons that the feature isn't a candidate, whatever it depends on. `usable` is the
// device's processors that the base runs on.
fn rule_out(feature: Module, device: Profile, usable: [Keyword], choices: Choices) -> List<Reason> {
  if choices.unwanted.has(feature.name) {
    return [Reason { module: feature.name, cause: :unwanted }]
  }

  fit.obstacles(feature, device, usable)
}

// Returns the processor that gives the most wanted features, and then the most in all, or the first
// of those that tie.
fn choose_processor(
  catalog: Catalog,
  is_viable: [Bool],
  usable: [Keyword],
  choices: Choices,
) -> Keyword {
  proved require not usable.is_empty()

  // One usually serves them all, and then the later ones needn't be tried.
  viable = marked(catalog.features, is_viable)
  usable.first_where(processor => viable.all(feature => fit.runs_on(feature, processor)))
    else usable.max_by(processor => {
      included = marked(catalog.features, mark_included(catalog, is_viable, processor))
      (included.count(feature => choices.wanted.has(feature.name)), included.size)
    })
    else panic("there's a usable processor")
}

// Says of each feature whether it's on the list of a device that's held to this processor.
fn mark_included(catalog: Catalog, is_viable: [Bool], processor: Keyword) -> List<Bool> {
  catalog.requirements.prune(List.filled_by(catalog.features.size, at => {
    is_viable[at] and fit.runs_on(catalog.features[at], processor)
  }))
}

fn marked(features: [Module], marks: [Bool]) -> List<read Module> {
  var found = List<read Module>()
  for at, feature in features {
    if marks[at] { found.push(feature) }
  }

  found
}

// Gives every reason that a feature is off the list, in the order of the features. `ruled_out` has
// each one's reasons for not being a candidate.
fn explain(
  catalog: Catalog,
  take ruled_out: List<List<Reason>>,
  is_included: [Bool],
  choices: Choices,
  processor: Keyword,
) -> List<Reason> {
  var left_out = List<Reason>()
  for at, reasons in take ruled_out {
    if is_included[at] { continue }
    feature = catalog.features[at]
    if reasons.is_empty() and not fit.runs_on(feature, processor) {
      left_out.push(Reason { module: feature.name, cause: :no_code_for(processor) })
    }

    left_out.append(reasons)
    if not choices.unwanted.has(feature.name) {
      left_out.append(
        feature.unmet_dependencies(name => catalog.requirements.is_marked(is_included, name))
      )
    }
  }

  left_out
}

fn gather(
  base: Module,
  features: [read Module],
  device: Profile,
  processor: Keyword,
) -> List<Piece> {
  proved require base.name == base_module and terms.is_whole(base)
  proved require every feature in features {
    feature.name != base_module and terms.is_whole(feature)
  }

  proved require features.all_distinct(each => each.name)

  proved require terms.all_run(base, features, processor)
  claim every module: Keyword { terms.has_no_rivals(result, module) }
  claim terms.has_no_repeats(result)
  claim result.count(piece => terms.is_base(piece)) == 1
  claim every piece in result {
    terms.offers(base, piece, device, processor)
      or any feature in features { terms.offers(feature, piece, device, processor) }
  }

  claim terms.has_all_of(result, base, device)
  claim every feature in features { terms.has_all_of(result, feature, device) }

  var pieces = fit.pieces_for(base, device, processor)
  for at, feature in features {
    invariant every piece in pieces {
      piece.module == base_module or any i in 0..at { features[i].name == piece.module }
    }

    invariant pieces.count(piece => terms.is_base(piece)) == 1
    invariant every module: Keyword { terms.has_no_rivals(pieces, module) }
    invariant terms.has_no_repeats(pieces)
    invariant every piece in pieces {
      terms.offers(base, piece, device, processor)
        or any each in features { terms.offers(each, piece, device, processor) }
    }

    invariant terms.has_all_of(pieces, base, device)
    invariant every i in 0..at { terms.has_all_of(pieces, features[i], device) }

    added = fit.pieces_for(feature, device, processor)
    proof joining_a_new_module(pieces, added, feature.name)
    pieces.append(added)
  }

  pieces
}

// Modules have no pieces in common, so another module's can't be rivals or repeats.
proof fn joining_a_new_module(list: [Piece], added: [Piece], name: Keyword) {
  require every piece in list { piece.module != name }
  require every piece in added { piece.module == name }
  require every module: Keyword { terms.has_no_rivals(list, module) }
  require terms.has_no_rivals(added, name)
    and terms.has_no_repeats(list)
    and terms.has_no_repeats(added)
  claim every module: Keyword { terms.has_no_rivals(list + added, module) }
  claim terms.has_no_repeats(list + added)
}
