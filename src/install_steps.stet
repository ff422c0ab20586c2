// The work behind each of `plan`'s steps, in their order.
part of install

// Returns each feature's reasons for not being a candidate. `usable` is the device's processors
// that the base runs on.
fn find_ruled_out(
  catalog: Catalog,
  device: Profile,
  usable: [Keyword],
  choices: Choices,
) -> List<List<Reason>> {
  proved require not usable.is_empty()
  proved require identical(usable, terms.usable_processors(catalog.base, device))
  claim are_ruled_out(result, catalog, device, choices)

  var ruled_out = List<List<Reason>>()
  for at, feature in catalog.features {
    invariant ruled_out.size == at and every i in 0..at {
      rules_out(ruled_out[i], catalog.features[i], catalog.base, device, choices)
    }

    reasons: List<Reason> = if choices.unwanted.has(feature.name) {
      [Reason { module: feature.name, cause: :unwanted }]
    } else {
      fit.obstacles(feature, device, usable)
    }

    ruled_out.push(reasons)
  }

  ruled_out
}

// Says of each feature whether it's viable, which it is if all that it requires are candidates.
fn mark_viable(
  catalog: Catalog,
  device: ProofOnly<Profile>,
  choices: ProofOnly<Choices>,
  ruled_out: [List<Reason>],
) -> List<Bool> {
  proved require are_ruled_out(ruled_out, catalog, device, choices)
  claim marks_viable(result, catalog, device, choices)

  is_candidate = ruled_out.map(reasons => reasons.is_empty())
  proof marks_show_candidates(is_candidate, catalog, device, choices)
  catalog.prune(is_candidate)
}

// Returns the processor that gives the most wanted features, and then the most in all, or the first
// of those that tie.
fn choose_processor(
  catalog: Catalog,
  device: ProofOnly<Profile>,
  choices: Choices,
  is_viable: [Bool],
  usable: [Keyword],
) -> Keyword {
  proved require not usable.is_empty() and marks_viable(is_viable, catalog, device, choices)
  proved require identical(usable, terms.usable_processors(catalog.base, device))
  claim result == terms.best_processor(catalog, device, choices)
  claim usable.has(result)

  // One usually serves them all, and then the later ones needn't be tried.
  viable = marked(catalog.features, is_viable)
  proof first_to_serve_all_is_best(viable, is_viable, catalog, device, choices)
  usable.first_where(processor => viable.all(feature => fit.runs_on(feature, processor)))
    else usable.max_by(processor => score(catalog, device, choices, is_viable, processor))
    else panic("there's a usable processor")
}

// Counts the wanted features that this processor gives, and all that it gives.
fn score(
  catalog: Catalog,
  device: ProofOnly<Profile>,
  choices: Choices,
  is_viable: [Bool],
  processor: Keyword,
) -> (Int, Int) {
  proved require marks_viable(is_viable, catalog, device, choices)
  claim result is (wanted, total)
    and wanted == terms.wanted_count(processor, catalog, device, choices)
    and total == terms.feature_count(processor, catalog, device, choices)

  is_included = mark_included(catalog, device, proof_only(choices), is_viable, processor)
  var wanted = 0, total = 0
  for at, feature in catalog.features {
    if not is_included[at] { continue }
    total += 1
    if choices.wanted.has(feature.name) { wanted += 1 }
  }

  (wanted, total)
}

// Says of each feature whether it's on the list of a device that's held to this processor.
fn mark_included(
  catalog: Catalog,
  device: ProofOnly<Profile>,
  choices: ProofOnly<Choices>,
  is_viable: [Bool],
  processor: Keyword,
) -> List<Bool> {
  proved require marks_viable(is_viable, catalog, device, choices)
  claim marks_included(result, catalog, device, choices, processor)
  claim every name: Keyword {
    terms.is_marked(catalog.features, result, name)
      == terms.is_listed(name, catalog, device, choices, processor)
  }

  works = List.filled_by(catalog.features.size, at => {
    is_viable[at] and fit.runs_on(catalog.features[at], processor)
  })

  proof pruning_leaves_the_included(works, catalog, device, choices, processor)
  catalog.prune(works)
}

fn marked(features: [Module], marks: [Bool]) -> List<read Module> {
  proved require marks.size == features.size and features.all_distinct(each => each.name)
  claim result.all_distinct(each => each.name)
  claim are_the_marked(result, features, marks)

  var found = List<read Module>()
  for at, feature in features {
    invariant every each in found {
      any i in 0..at { marks[i] and identical(each, features[i]) }
    }

    if marks[at] { found.push(feature) }
  }

  found
}

// Gives every reason that a feature is off the list, in the order of the features.
fn explain(
  catalog: Catalog,
  device: ProofOnly<Profile>,
  choices: Choices,
  take ruled_out: List<List<Reason>>,
  is_included: [Bool],
  processor: Keyword,
) -> List<Reason> {
  proved require are_ruled_out(ruled_out, catalog, device, choices)
  proved require marks_included(is_included, catalog, device, choices, processor)
  claim result.all_distinct(each => each)
  claim every reason: Reason {
    result.has(reason) == any feature in catalog.features {
      terms.is_left_out_for(reason, feature, catalog, device, choices, processor)
    }
  }

  claim every feature in catalog.features {
    terms.is_included(feature, catalog, device, choices, processor)
      or any reason in result { reason.module == feature.name }
  }

  var left_out = List<Reason>()
  for at, own in take ruled_out {
    // Each feature's reasons are distinct, and none repeats an earlier feature's.
    invariant left_out.all_distinct(each => each)
    invariant every reason: Reason {
      left_out.has(reason) == any i in 0..at {
        terms.is_left_out_for(reason, catalog.features[i], catalog, device, choices, processor)
      }
    }

    // No reason can repeat, since those so far are all about earlier features.
    invariant every reason in left_out {
      any i in 0..at { catalog.features[i].name == reason.module }
    }

    invariant every i in 0..at {
      is_included[i] or any reason in left_out { reason.module == catalog.features[i].name }
    }

    feature = catalog.features[at]
    proof terms.included_by_its_links(feature, catalog, device, choices, processor)
    if is_included[at] { continue }
    reasons = add_list_reasons(own, feature, catalog, device, choices, is_included, processor)
    proof reasons_are_new(reasons, left_out, feature.name)
    left_out.append(reasons)
  }

  left_out
}

// Adds to a feature's own reasons the ones that come from the list: that it has no code for the
// processor, if nothing else is wrong with it, and then the dependencies that it lacks.
fn add_list_reasons(
  take own: List<Reason>,
  feature: Module,
  catalog: Catalog,
  device: ProofOnly<Profile>,
  choices: Choices,
  is_included: [Bool],
  processor: Keyword,
) -> List<Reason> {
  proved require rules_out(own, feature, catalog.base, device, choices)
  proved require marks_included(is_included, catalog, device, choices, processor)
  claim result.all_distinct(each => each)
  claim every reason: Reason {
    result.has(reason)
      == terms.is_left_out_for(reason, feature, catalog, device, choices, processor)
  }

  claim if result.is_empty() {
    terms.is_candidate(feature, catalog.base, device, choices)
      and terms.runs(feature, processor)
      and every name: Keyword {
        if terms.depends_on(feature, name) {
          terms.is_listed(name, catalog, device, choices, processor)
        }
      }
  }

  if choices.unwanted.has(feature.name) { return own }
  if own.is_empty() and not fit.runs_on(feature, processor) {
    own.push(Reason { module: feature.name, cause: :no_code_for(processor) })
  }

  unmet = feature.unmet_dependencies(name => catalog.is_marked(is_included, name))
  prove every reason in own { own.has(reason) and reason.cause is not :no_dependency(_) }
  own.append(unmet)
  own
}

// Keeps the reasons that are about a wanted feature, or about one that it depends on.
fn about_wanted(take reasons: List<Reason>, catalog: Catalog, choices: Choices) -> List<Reason> {
  claim result.is_empty()
    == every reason in old reasons { not terms.is_insisted_on(reason.module, catalog, choices) }

  claim if (old reasons).all_distinct(each => each) { result.all_distinct(each => each) }
  claim every reason: Reason {
    result.has(reason)
      == ((old reasons).has(reason) and terms.is_insisted_on(reason.module, catalog, choices))
  }

  insisted_on = catalog.required_by(choices.wanted)
  reasons.retain(reason => insisted_on.has(reason.module))
  reasons
}

// Joins the pieces that the base and each of these features give the device.
fn gather(
  base: Module,
  features: [read Module],
  device: Profile,
  processor: Keyword,
) -> List<Piece> {
  proved require base.name == base_module and terms.is_whole(base)
  proved require every feature in features {
    feature.name != base_module and terms.is_whole(feature)
  }

  proved require features.all_distinct(each => each.name)

  proved require terms.all_run(base, features, processor)
  claim every module: Keyword { terms.has_no_rivals(result, module) }
  claim terms.has_no_repeats(result)
  claim result.count(piece => terms.is_base(piece)) == 1
  claim every piece in result {
    terms.offers(base, piece, device, processor)
      or any feature in features { terms.offers(feature, piece, device, processor) }
  }

  claim terms.has_all_of(result, base, device)
  claim every feature in features { terms.has_all_of(result, feature, device) }
  claim every name: Keyword {
    if name != base_module {
      terms.has_module(result, name) == any feature in features { feature.name == name }
    }
  }

  var pieces = fit.pieces_for(base, device, processor)
  for at, feature in features {
    invariant every piece in pieces {
      piece.module == base_module or any i in 0..at { features[i].name == piece.module }
    }

    invariant pieces.count(piece => terms.is_base(piece)) == 1
    invariant every module: Keyword { terms.has_no_rivals(pieces, module) }
    invariant terms.has_no_repeats(pieces)
    invariant every piece in pieces {
      terms.offers(base, piece, device, processor)
        or any each in features { terms.offers(each, piece, device, processor) }
    }

    invariant terms.has_all_of(pieces, base, device)
    invariant every i in 0..at { terms.has_all_of(pieces, features[i], device) }

    added = fit.pieces_for(feature, device, processor)
    proof joining_a_new_module(pieces, added, feature.name)
    pieces.append(added)
  }

  pieces
}
