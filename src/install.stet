// Chooses what one device gets from one build.
import ./catalog { Catalog, Module }
import ./fit
import ./names { Keyword }
import ./piece { Piece, base_module }
import ./profile { Profile }
import ./reason { Reason }
import ./terms

// A refusal has no pieces, so there's no way to return part of a list.
pub type Outcome = ready(Install) | refused(List<Reason>)

pub data Install {
  processor: Keyword?,     // This is none if there's no native code.
  pieces: List<Piece>,     // The base's main piece is first.
  left_out: List<Reason>,  // why each of the other features isn't here
}

// The install has the base, and as many features as can work beside it on this device with one
// processor type, apart from those that are `unwanted`.
pub fn plan(catalog: Catalog, device: Profile, unwanted: [Keyword] = []) -> Outcome {
  spec best = terms.best_processor(catalog, device, unwanted)

  // Whatever the features are, a device gets a list just when it can run the base. If it can't,
  // it's told why.
  claim (result is :ready(_)) == terms.can_run_base(catalog.base, device)
  claim if result is :ready(_) { best is not none }
  claim if result is :refused(reasons) { not reasons.is_empty() }

  // A refusal names all that's missing, and nothing that isn't.
  claim if result is :refused(reasons) {
    every reason: Reason {
      reasons.has(reason) == terms.is_obstacle(reason, catalog.base, device, device.processors)
    }
  }

  // So does a list, of each feature that it leaves out.
  claim if result is :ready(install) and best is some(processor) {
    every reason: Reason {
      install.left_out.has(reason) == any feature in catalog.features {
        terms.is_left_out_for(reason, feature, catalog.base, device, unwanted, processor)
      }
    }
  }

  // Neither gives a reason twice, so a count of reasons is a count of things to mend.
  claim if result is :refused(reasons) { reasons.all_distinct(each => each) }
  claim if result is :ready(install) { install.left_out.all_distinct(each => each) }

  // No feature goes missing without a word.
  claim if result is :ready(install) and best is some(processor) {
    every feature in catalog.features {
      terms.is_included(feature, catalog.base, device, unwanted, processor)
        or any reason in install.left_out { reason.module == feature.name }
    }
  }

  // There's exactly one base.
  claim if result is :ready(install) { install.pieces.count(piece => terms.is_base(piece)) == 1 }

  // No module gives two main pieces, two pieces of code or two densities, and no piece comes twice.
  claim if result is :ready(install) {
    every module: Keyword { terms.has_no_rivals(install.pieces, module) }
  }

  claim if result is :ready(install) { terms.has_no_repeats(install.pieces) }

  // All native code is for the best processor, which is the one that the install names.
  claim if result is :ready(install) {
    every piece in install.pieces {
      if piece.target is :processor(name) { best == name and install.processor == name }
    }
  }

  claim if result is :ready(install) {
    (install.processor is not none) == terms.has_kind(install.pieces, :processor)
  }

  // Each piece fits the device, and is the base's or an included feature's.
  claim if result is :ready(install) and best is some(processor) {
    every piece in install.pieces {
      terms.offers(catalog.base, piece, device, processor) or any feature in catalog.features {
        terms.is_included(feature, catalog.base, device, unwanted, processor)
          and terms.offers(feature, piece, device, processor)
      }
    }
  }

  // No list is partial.
  claim if result is :ready(install) and best is some(processor) {
    terms.has_all_of(install.pieces, catalog.base, device) and every feature in catalog.features {
      if terms.is_included(feature, catalog.base, device, unwanted, processor) {
        terms.has_all_of(install.pieces, feature, device)
      }
    }
  }

  base_obstacles = fit.obstacles(catalog.base, device, device.processors)
  if not base_obstacles.is_empty() { return :refused(base_obstacles) }

  usable = device.processors.filter(processor => fit.runs_on(catalog.base, processor))
  (candidates, ruled_out) = find_candidates(catalog, device, usable, unwanted)
  processor = choose_processor(candidates, usable)
  prove best == processor
  features = candidates.filter(feature => fit.runs_on(feature, processor))
  prove every feature in features {
    catalog.features.has(feature)
      and terms.is_included(feature, catalog.base, device, unwanted, processor)
  }

  prove every feature in catalog.features {
    if terms.is_included(feature, catalog.base, device, unwanted, processor) {
      features.has(feature)
    }
  }

  spec earlier = ruled_out
  left_out = merge(ruled_out, lacking_code(candidates, processor))
  prove every reason in earlier { left_out.has(reason) }
  prove every feature in candidates {
    terms.runs(feature, processor)
      or left_out.has(Reason { module: feature.name, cause: :no_code_for(processor) })
  }

  pieces = gather(catalog.base, features, device, processor)
  has_code = pieces.any(piece => piece.target is :processor(_))
  :ready(Install { processor: if has_code { processor } else { none }, pieces, left_out })
}

// Returns the wanted features that can each work beside the base, and the reasons for leaving out
// the others. `usable` is the device's processors that the base runs on.
fn find_candidates(
  catalog: Catalog,
  device: Profile,
  usable: [Keyword],
  unwanted: [Keyword],
) -> (List<read Module>, List<Reason>) {
  proved require not usable.is_empty()
  proved require identical(usable, device.processors.filter(each => terms.runs(catalog.base, each)))
  claim result.0.all_distinct(each => each.name)
  claim result.1.all_distinct(each => each)
  claim every processor in usable {
    count_running(result.0, processor) == terms.feature_count(processor, catalog, device, unwanted)
  }

  claim every feature in result.0 {
    catalog.features.has(feature) and terms.is_candidate(feature, catalog.base, device, unwanted)
  }

  claim every feature in catalog.features {
    if terms.is_candidate(feature, catalog.base, device, unwanted) { result.0.has(feature) }
  }

  claim every feature in catalog.features {
    terms.is_candidate(feature, catalog.base, device, unwanted)
      or any reason in result.1 { reason.module == feature.name }
  }

  claim every reason: Reason {
    result.1.has(reason) == any feature in catalog.features {
      terms.is_ruled_out_for(reason, feature, catalog.base, device, unwanted)
    }
  }

  var features = List<read Module>(), left_out = List<Reason>()
  for at, feature in catalog.features {
    invariant every earlier in catalog.features[..at] {
      terms.is_candidate(earlier, catalog.base, device, unwanted)
        or any reason in left_out { reason.module == earlier.name }
    }

    invariant every processor in usable {
      count_running(features, processor) == catalog.features[..at].count(each => {
        terms.is_included(each, catalog.base, device, unwanted, processor)
      })
    }

    invariant left_out.all_distinct(each => each)
    invariant every reason in left_out {
      any i in 0..at { catalog.features[i].name == reason.module }
    }

    reasons: List<Reason> = if unwanted.has(feature.name) {
      [Reason { module: feature.name, cause: :unwanted }]
    } else {
      fit.obstacles(feature, device, usable)
    }

    prove if reasons.first() is some(first) { reasons.has(first) and first.module == feature.name }
    prove every reason in reasons { reasons.has(reason) and reason.module == feature.name }
    prove every reason in left_out { reason.module != feature.name }
    if reasons.is_empty() { features.push(feature) } else { left_out.append(reasons) }
  }

  (features, left_out)
}

// Returns the processor that the most features run on, or the first of those that tie.
fn choose_processor(features: [read Module], usable: [Keyword]) -> Keyword {
  proved require not usable.is_empty()
  claim result == usable.first_where(each => {
    every rival in usable {
      count_running(features, rival) <= count_running(features, each)
    }
  })

  prove every each in usable {
    count_running(features, each) <= features.size
      and (count_running(features, each) == features.size)
        == every feature in features { terms.runs(feature, each) }
  }

  // One usually serves them all, and then the later ones needn't be tried.
  usable.first_where(processor => features.all(feature => fit.runs_on(feature, processor)))
    else usable.max_by(processor => features.count(feature => fit.runs_on(feature, processor)))
    else panic("there's a usable processor")
}

spec fn count_running(features: [read Module], processor: Str) -> Int {
  features.count(feature => terms.runs(feature, processor))
}

// Gives a reason for each of the features that doesn't run on the processor.
fn lacking_code(features: [read Module], processor: Keyword) -> List<Reason> {
  proved require features.all_distinct(each => each.name)
  claim result.all_distinct(each => each)
  claim every reason: Reason {
    result.has(reason) == any feature in features { terms.lacks_code(reason, feature, processor) }
  }

  lacking = features.filter(feature => not fit.runs_on(feature, processor))
  lacking.map(feature => Reason { module: feature.name, cause: :no_code_for(processor) })
}

// Puts two lists of reasons together, in the order of their modules' names.
fn merge(take first: List<Reason>, second: [Reason]) -> List<Reason> {
  proved require first.all_distinct(each => each) and second.all_distinct(each => each)
  proved require every reason in second { not first.has(reason) }
  claim result.all_distinct(each => each)
  claim every reason: Reason {
    result.has(reason) == (first.has(reason) or second.has(reason))
  }

  if second.is_empty() { return first }
  (first + second).sorted_by(reason => reason.module[..])
}

fn gather(
  base: Module,
  features: [read Module],
  device: Profile,
  processor: Keyword,
) -> List<Piece> {
  proved require base.name == base_module and terms.is_whole(base)
  proved require every feature in features {
    feature.name != base_module and terms.is_whole(feature)
  }

  proved require features.all_distinct(each => each.name)

  proved require terms.all_run(base, features, processor)
  claim every module: Keyword { terms.has_no_rivals(result, module) }
  claim terms.has_no_repeats(result)
  claim result.count(piece => terms.is_base(piece)) == 1
  claim every piece in result {
    terms.offers(base, piece, device, processor)
      or any feature in features { terms.offers(feature, piece, device, processor) }
  }

  claim terms.has_all_of(result, base, device)
  claim every feature in features { terms.has_all_of(result, feature, device) }

  var pieces = fit.pieces_for(base, device, processor)
  for at, feature in features {
    invariant every piece in pieces {
      piece.module == base_module or any i in 0..at { features[i].name == piece.module }
    }

    invariant pieces.count(piece => terms.is_base(piece)) == 1
    invariant every module: Keyword { terms.has_no_rivals(pieces, module) }
    invariant terms.has_no_repeats(pieces)
    invariant every piece in pieces {
      terms.offers(base, piece, device, processor)
        or any each in features { terms.offers(each, piece, device, processor) }
    }

    invariant terms.has_all_of(pieces, base, device)
    invariant every i in 0..at { terms.has_all_of(pieces, features[i], device) }

    added = fit.pieces_for(feature, device, processor)
    proof joining_a_new_module(pieces, added, feature.name)
    pieces.append(added)
  }

  pieces
}

// Modules have no pieces in common, so another module's can't be rivals or repeats.
proof fn joining_a_new_module(list: [Piece], added: [Piece], name: Keyword) {
  require every piece in list { piece.module != name }
  require every piece in added { piece.module == name }
  require every module: Keyword { terms.has_no_rivals(list, module) }
  require terms.has_no_rivals(added, name)
    and terms.has_no_repeats(list)
    and terms.has_no_repeats(added)
  claim every module: Keyword { terms.has_no_rivals(list + added, module) }
  claim terms.has_no_repeats(list + added)
}
