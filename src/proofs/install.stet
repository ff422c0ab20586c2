// Why `plan` keeps its promises: what its marks for the features mean, and lemmas for its steps.
part of install

// There's a list for each feature, of the reasons that it isn't a candidate.
spec fn are_ruled_out(
  ruled_out: [List<Reason>],
  catalog: Catalog,
  device: Profile,
  choices: Choices,
) -> Bool {
  ruled_out.size == catalog.features.size and every at, feature in catalog.features {
    rules_out(ruled_out[at], feature, catalog.base, device, choices)
  }
}

spec fn rules_out(
  reasons: [Reason],
  feature: Module,
  base: Module,
  device: Profile,
  choices: Choices,
) -> Bool {
  reasons.all_distinct(each => each)
    and reasons.is_empty() == terms.is_candidate(feature, base, device, choices)
    and every reason: Reason {
      reasons.has(reason) == terms.is_ruled_out_for(reason, feature, base, device, choices)
    }
}

spec fn marks_viable(marks: [Bool], catalog: Catalog, device: Profile, choices: Choices) -> Bool {
  marks.size == catalog.features.size and every at, feature in catalog.features {
    marks[at] == terms.is_viable(feature, catalog, device, choices)
  }
}

spec fn marks_included(
  marks: [Bool],
  catalog: Catalog,
  device: Profile,
  choices: Choices,
  processor: Keyword,
) -> Bool {
  marks.size == catalog.features.size and every at, feature in catalog.features {
    marks[at] == terms.is_included(feature, catalog, device, choices, processor)
  }
}

// `found` has each of the features whose mark is set, and no other.
spec fn are_the_marked(found: [read Module], features: [Module], marks: [Bool]) -> Bool {
  (every at, feature in features {
    if marks.get(at) == true { found.has(feature) }
  })
    and every each in found {
      any at, feature in features { marks.get(at) == true and identical(each, feature) }
    }
}

proof fn marks_show_candidates(marks: [Bool], catalog: Catalog, device: Profile, choices: Choices) {
  require marks.size == catalog.features.size and every at, feature in catalog.features {
    marks[at] == terms.is_candidate(feature, catalog.base, device, choices)
  }

  claim every name: Keyword {
    terms.is_marked(catalog.features, marks, name) == any each in catalog.features {
      each.name == name and terms.is_candidate(each, catalog.base, device, choices)
    }
  }
}

// A processor that every viable feature runs on is fully available, so the first such is the best.
proof fn first_to_serve_all_is_best(
  viable: [read Module],
  marks: [Bool],
  catalog: Catalog,
  device: Profile,
  choices: Choices,
) {
  require marks_viable(marks, catalog, device, choices)
  require are_the_marked(viable, catalog.features, marks)

  spec usable = terms.usable_processors(catalog.base, device)
  spec first = usable.first_where(each => every feature in viable { terms.runs(feature, each) })
  claim if first is not none { terms.best_processor(catalog, device, choices) == first }

  prove every each in usable {
    (every feature in viable { terms.runs(feature, each) })
      == terms.is_fully_available(each, catalog, device, choices)
  }

  terms.best_is_fully_available(catalog, device, choices)
}

// `works` marks the viable features that run on the processor. A feature is included just when all
// that it requires have that mark.
proof fn pruning_leaves_the_included(
  works: [Bool],
  catalog: Catalog,
  device: Profile,
  choices: Choices,
  processor: Keyword,
) {
  require works.size == catalog.features.size and every at, feature in catalog.features {
    works[at]
      == (terms.is_viable(feature, catalog, device, choices) and terms.runs(feature, processor))
  }

  claim every feature in catalog.features {
    terms.is_included(feature, catalog, device, choices, processor) == every name: Keyword {
      if terms.requires(catalog.features, feature.name, name) {
        terms.is_marked(catalog.features, works, name)
      }
    }
  } by {
    terms.included_among_viable(feature, catalog, device, choices, processor)
  }
}

// Reasons about one module can't repeat those about others.
proof fn reasons_are_new(added: [Reason], earlier: [Reason], name: Keyword) {
  require every reason: Reason {
    if added.has(reason) { reason.module == name }
  }

  require every reason in earlier { reason.module != name }
  claim every reason in added { reason.module == name and not earlier.has(reason) }
  claim added.is_empty() or any reason in added { reason.module == name }
}

// If the best processor doesn't give all that the tester insists on, none does.
proof fn no_other_processor_would_do(
  catalog: Catalog,
  device: Profile,
  choices: Choices,
  processor: Keyword,
) {
  require terms.best_processor(catalog, device, choices) == processor
  require not terms.gives_all_wanted(processor, catalog, device, choices)

  spec usable = terms.usable_processors(catalog.base, device)
  claim every rival in usable { not terms.gives_all_wanted(rival, catalog, device, choices) }

  prove every rival in usable { not terms.gives_all_wanted(rival, catalog, device, choices) } by {
    if terms.gives_all_wanted(rival, catalog, device, choices) {
      terms.as_good_gives_all_wanted(processor, rival, catalog, device, choices)
    }
  }
}

// A wanted feature that's off the list has a reason, which a refusal keeps.
proof fn a_reason_is_about_wanted(
  left_out: [Reason],
  catalog: Catalog,
  device: Profile,
  choices: Choices,
  processor: Keyword,
) {
  require not terms.gives_all_wanted(processor, catalog, device, choices)
  require every feature in catalog.features {
    terms.is_included(feature, catalog, device, choices, processor)
      or any reason in left_out { reason.module == feature.name }
  }

  claim (any name in choices.wanted { not terms.has_feature(catalog.features, name) })
    or any reason in left_out { terms.is_insisted_on(reason.module, catalog, choices) }

  prove every name in choices.wanted { terms.is_insisted_on(name, catalog, choices) }
}

// The marked features are just the included ones. Each is whole, runs on the processor, and has all
// that it depends on beside it.
proof fn marked_are_the_included(
  features: [read Module],
  marks: [Bool],
  catalog: Catalog,
  device: Profile,
  choices: Choices,
  processor: Keyword,
) {
  require marks_included(marks, catalog, device, choices, processor)
  require are_the_marked(features, catalog.features, marks)
  claim every feature in features {
    catalog.features.has(feature)
      and terms.is_included(feature, catalog, device, choices, processor)
  }

  claim every feature in catalog.features {
    if terms.is_included(feature, catalog, device, choices, processor) {
      features.has(feature)
        and terms.is_whole(feature)
        and terms.runs(feature, processor)
        and every name: Keyword {
          if terms.depends_on(feature, name) {
            terms.is_listed(name, catalog, device, choices, processor)
          }
        }
    }
  } by {
    terms.included_by_its_links(feature, catalog, device, choices, processor)
  }

  claim every name: Keyword {
    terms.is_listed(name, catalog, device, choices, processor)
      == any feature in features { feature.name == name }
  }
}

// Modules have no pieces in common, so another module's can't be rivals or repeats.
proof fn joining_a_new_module(list: [Piece], added: [Piece], name: Keyword) {
  require every piece in list { piece.module != name }
  require every piece in added { piece.module == name }
  require every module: Keyword { terms.has_no_rivals(list, module) }
  require terms.has_no_rivals(added, name)
    and terms.has_no_repeats(list)
    and terms.has_no_repeats(added)
  claim every module: Keyword { terms.has_no_rivals(list + added, module) }
  claim terms.has_no_repeats(list + added)
}
