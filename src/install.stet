// Chooses what one device gets from one build.
import ./catalog { Catalog, Module }
import ./fit
import ./names { Keyword }
import ./piece { Piece, base_module }
import ./profile { Profile }
import ./reason { Reason, once_each }
import ./terms

// A refusal has no pieces, so there's no way to return part of a list.
pub type Outcome = ready(Install) | refused(List<Reason>)

pub data Install {
  processor: Keyword?,     // This is none if there's no native code.
  pieces: List<Piece>,     // The base's main piece is first.
  left_out: List<Reason>,  // why each of the other features isn't here
}

// The install has the base, and every feature that can work beside it on this device, apart from
// those that are `unwanted`.
pub fn plan(catalog: Catalog, device: Profile, unwanted: [Keyword] = []) -> Outcome {
  spec best = terms.best_processor(catalog, device, unwanted)

  // A device is refused just when the base doesn't suit it or no processor will do, and is told
  // why.
  claim (result is :ready(_)) == (terms.suits(catalog.base, device) and best is not none)
  claim if result is :refused(reasons) { not reasons.is_empty() }

  // Whatever the features are, a device that can run the base gets a list.
  claim if terms.can_run_base(catalog.base, device) { result is :ready(_) }

  // A refusal names all that's missing, and nothing that isn't.
  claim if result is :refused(reasons) {
    every reason: Reason {
      reasons.has(reason) == terms.is_refused_for(reason, catalog, device, unwanted)
    }
  }

  // So does a list, of each feature that it leaves out.
  claim if result is :ready(install) {
    every reason: Reason {
      install.left_out.has(reason) == any feature in catalog.features {
        terms.is_left_out_for(reason, feature, catalog.base, device, unwanted)
      }
    }
  }

  // Neither gives a reason twice, so a count of reasons is a count of things to mend.
  claim if result is :refused(reasons) { reasons.all_distinct(each => each) }
  claim if result is :ready(install) { install.left_out.all_distinct(each => each) }

  // No feature goes missing without a word.
  claim if result is :ready(install) {
    every feature in catalog.features {
      terms.is_included(feature, catalog.base, device, unwanted)
        or any reason in install.left_out { reason.module == feature.name }
    }
  }

  // There's exactly one base.
  claim if result is :ready(install) { install.pieces.count(piece => terms.is_base(piece)) == 1 }

  // No module gives two main pieces, two pieces of code or two densities, and no piece comes twice.
  claim if result is :ready(install) {
    every module: Keyword { terms.has_no_rivals(install.pieces, module) }
  }

  claim if result is :ready(install) { terms.has_no_repeats(install.pieces) }

  // All native code is for the best processor, which is the one that the install names.
  claim if result is :ready(install) {
    every piece in install.pieces {
      if piece.target is :processor(name) { best == name and install.processor == name }
    }
  }

  claim if result is :ready(install) {
    (install.processor is not none) == terms.has_kind(install.pieces, :processor)
  }

  // Each piece fits the device, and is the base's or an included feature's.
  claim if result is :ready(install) and best is some(processor) {
    every piece in install.pieces {
      terms.offers(catalog.base, piece, device, processor) or any feature in catalog.features {
        terms.is_included(feature, catalog.base, device, unwanted)
          and terms.offers(feature, piece, device, processor)
      }
    }
  }

  // No list is partial.
  claim if result is :ready(install) {
    terms.has_all_of(install.pieces, catalog.base, device) and every feature in catalog.features {
      if terms.is_included(feature, catalog.base, device, unwanted) {
        terms.has_all_of(install.pieces, feature, device)
      }
    }
  }

  base_obstacles = fit.obstacles(catalog.base, device, device.processors)
  if not base_obstacles.is_empty() { return :refused(base_obstacles) }

  usable = device.processors.filter(processor => fit.runs_on(catalog.base, processor))
  (features, left_out) = choose_features(catalog, device, usable, unwanted)
  prove every processor in device.processors {
    terms.is_fully_available(processor, catalog, device, unwanted)
      == terms.all_run(catalog.base, features, processor)
  }

  chosen = choose_processor(catalog.base, features, device)
  prove chosen == best
  processor = chosen else return :refused(once_each(disagreements(features, usable)))
  pieces = gather(catalog.base, features, device, processor)
  has_code = pieces.any(piece => piece.target is :processor(_))
  :ready(Install { processor: if has_code { processor } else { none }, pieces, left_out })
}

// Returns the features to install, and the reasons for leaving out the others. `usable` is the
// device's processors that the base runs on.
fn choose_features(
  catalog: Catalog,
  device: Profile,
  usable: [Keyword],
  unwanted: [Keyword],
) -> (List<read Module>, List<Reason>) {
  proved require not usable.is_empty()
  proved require identical(usable, device.processors.filter(each => terms.runs(catalog.base, each)))
  claim result.0.all_distinct(each => each.name)
  claim result.1.all_distinct(each => each)

  claim every feature in result.0 {
    catalog.features.has(feature) and terms.is_included(feature, catalog.base, device, unwanted)
  }

  claim every feature in catalog.features {
    if terms.is_included(feature, catalog.base, device, unwanted) { result.0.has(feature) }
  }

  claim every feature in catalog.features {
    terms.is_included(feature, catalog.base, device, unwanted)
      or any reason in result.1 { reason.module == feature.name }
  }

  claim every reason: Reason {
    result.1.has(reason) == any feature in catalog.features {
      terms.is_left_out_for(reason, feature, catalog.base, device, unwanted)
    }
  }

  var features = List<read Module>(), left_out = List<Reason>()
  for at, feature in catalog.features {
    invariant every earlier in catalog.features[..at] {
      terms.is_included(earlier, catalog.base, device, unwanted)
        or any reason in left_out { reason.module == earlier.name }
    }

    invariant left_out.all_distinct(each => each)
    invariant every reason in left_out {
      any i in 0..at { catalog.features[i].name == reason.module }
    }

    reasons: List<Reason> = if unwanted.has(feature.name) {
      [Reason { module: feature.name, cause: :unwanted }]
    } else {
      fit.obstacles(feature, device, usable)
    }

    prove if reasons.first() is some(first) { reasons.has(first) and first.module == feature.name }
    prove every reason in reasons { reasons.has(reason) and reason.module == feature.name }
    prove every reason in left_out { reason.module != feature.name }
    if reasons.is_empty() { features.push(feature) } else { left_out.append(reasons) }
  }

  (features, left_out)
}

fn choose_processor(base: Module, features: [read Module], device: Profile) -> Keyword? {
  claim result == device.processors.first_where(each => terms.all_run(base, features, each))

  device.processors.first_where(processor => {
    fit.runs_on(base, processor) and features.all(feature => fit.runs_on(feature, processor))
  })
}

fn gather(
  base: Module,
  features: [read Module],
  device: Profile,
  processor: Keyword,
) -> List<Piece> {
  proved require base.name == base_module and terms.is_whole(base)
  proved require every feature in features {
    feature.name != base_module and terms.is_whole(feature)
  }

  proved require features.all_distinct(each => each.name)

  proved require terms.all_run(base, features, processor)
  claim every module: Keyword { terms.has_no_rivals(result, module) }
  claim terms.has_no_repeats(result)
  claim result.count(piece => terms.is_base(piece)) == 1
  claim every piece in result {
    terms.offers(base, piece, device, processor)
      or any feature in features { terms.offers(feature, piece, device, processor) }
  }

  claim terms.has_all_of(result, base, device)
  claim every feature in features { terms.has_all_of(result, feature, device) }

  var pieces = fit.pieces_for(base, device, processor)
  for at, feature in features {
    invariant every piece in pieces {
      piece.module == base_module or any i in 0..at { features[i].name == piece.module }
    }

    invariant pieces.count(piece => terms.is_base(piece)) == 1
    invariant every module: Keyword { terms.has_no_rivals(pieces, module) }
    invariant terms.has_no_repeats(pieces)
    invariant every piece in pieces {
      terms.offers(base, piece, device, processor)
        or any each in features { terms.offers(each, piece, device, processor) }
    }

    invariant terms.has_all_of(pieces, base, device)
    invariant every i in 0..at { terms.has_all_of(pieces, features[i], device) }

    added = fit.pieces_for(feature, device, processor)
    proof joining_a_new_module(pieces, added, feature.name)
    pieces.append(added)
  }

  pieces
}

// Modules have no pieces in common, so another module's can't be rivals or repeats.
proof fn joining_a_new_module(list: [Piece], added: [Piece], name: Keyword) {
  require every piece in list { piece.module != name }
  require every piece in added { piece.module == name }
  require every module: Keyword { terms.has_no_rivals(list, module) }
  require terms.has_no_rivals(added, name)
    and terms.has_no_repeats(list)
    and terms.has_no_repeats(added)
  claim every module: Keyword { terms.has_no_rivals(list + added, module) }
  claim terms.has_no_repeats(list + added)
}

// Says which features rule out each processor type.
fn disagreements(features: [read Module], processors: [Keyword]) -> List<Reason> {
  claim result.is_empty() == every processor in processors {
    every feature in features { terms.runs(feature, processor) }
  }

  claim every reason: Reason {
    result.has(reason) == any feature in features { terms.rules_out(reason, feature, processors) }
  }

  var reasons = List<Reason>()
  for done, processor in processors {
    // Without these invariants, the proof takes a long search.
    invariant every reason: Reason {
      reasons.has(reason)
        == any each in features { terms.rules_out(reason, each, processors[..done]) }
    }

    for at, feature in features {
      // These are the reasons of the earlier processors, and this one's so far.
      invariant every reason: Reason {
        reasons.has(reason)
          == ((any each in features { terms.rules_out(reason, each, processors[..done]) })
            or (reason.cause == :no_code_for(processor) and any each in features[..at] {
              reason.module == each.name and not terms.runs(each, processor)
            }))
      }

      if not fit.runs_on(feature, processor) {
        reasons.push(Reason { module: feature.name, cause: :no_code_for(processor) })
      }
    }
  }

  reasons
}
