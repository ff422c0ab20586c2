// What's proved of `install.plan`, for every build, device and choice of features. `plan` claims
// each spec function here of its result.
import ./catalog { Catalog }
import ./choices { Choices }
import ./install { Install, Outcome, Shortfall, plan }
import ./names { Keyword }
import ./piece { base_module }
import ./profile { Profile }
import ./reason { Reason }
import ./terms

// A device gets a list just when it can run the base, and some processor gives it all the features
// that the tester insists on, if there are any. If it can run the base, there's a best processor.
pub spec fn lists_when_it_can(
  outcome: Outcome,
  catalog: Catalog,
  device: Profile,
  choices: Choices,
) -> Bool {
  if not terms.can_run_base(catalog.base, device) { return outcome is not :ready(_) }
  terms.best_processor(catalog, device, choices) is not none
    and (outcome is :ready(_)) == any processor in device.processors {
      terms.runs(catalog.base, processor)
        and terms.gives_all_wanted(processor, catalog, device, choices)
    }
}

// A refusal blames the base just when the device can't run it.
pub spec fn blames_rightly(shortfall: Shortfall, catalog: Catalog, device: Profile) -> Bool {
  (shortfall is :base) == not terms.can_run_base(catalog.base, device)
}

// A refusal has a reason, unless the tester insists on a feature that the build doesn't have.
pub spec fn has_a_reason(reasons: [Reason], catalog: Catalog, choices: Choices) -> Bool {
  not reasons.is_empty()
    or any name in choices.wanted { not terms.has_feature(catalog.features, name) }
}

// No reason comes twice, so a count of reasons is a count of things to mend.
pub spec fn repeats_no_reason(outcome: Outcome) -> Bool {
  match outcome {
    :ready(install) => install.left_out.all_distinct(each => each)
    :refused(_, reasons) => reasons.all_distinct(each => each)
  }
}

// A refusal names all that's missing, and nothing that isn't.
pub spec fn names_what_is_missing(
  reasons: [Reason],
  catalog: Catalog,
  device: Profile,
  choices: Choices,
) -> Bool {
  if not terms.can_run_base(catalog.base, device) {
    return every reason: Reason {
      reasons.has(reason) == terms.is_obstacle(reason, catalog.base, device, device.processors)
    }
  }

  terms.best_processor(catalog, device, choices) is some(processor) and every reason: Reason {
    reasons.has(reason) == any feature in catalog.features {
      terms.is_insisted_on(feature.name, catalog, choices)
        and terms.is_left_out_for(reason, feature, catalog, device, choices, processor)
    }
  }
}

// There's exactly one base. No module gives two main pieces, two pieces of code or two densities,
// and no piece comes twice.
pub spec fn has_one_of_each(install: Install) -> Bool {
  install.pieces.count(piece => terms.is_base(piece)) == 1
    and (every module: Keyword { terms.has_no_rivals(install.pieces, module) })
    and terms.has_no_repeats(install.pieces)
}

// A list has all that the tester insists on.
pub spec fn has_all_wanted(install: Install, choices: Choices) -> Bool {
  every name in choices.wanted { terms.has_module(install.pieces, name) }
}

// No list has a feature without what it depends on.
pub spec fn has_dependencies(install: Install, catalog: Catalog) -> Bool {
  every feature in catalog.features {
    every name: Keyword {
      if terms.has_module(install.pieces, feature.name) and terms.depends_on(feature, name) {
        terms.has_module(install.pieces, name)
      }
    }
  }
}

// All native code is for the best processor, which the install names just when it has any.
pub spec fn uses_best_processor(
  install: Install,
  catalog: Catalog,
  device: Profile,
  choices: Choices,
) -> Bool {
  best = terms.best_processor(catalog, device, choices)
  (install.processor is not none) == terms.has_kind(install.pieces, :processor)
    and every piece in install.pieces {
      if piece.target is :processor(name) { best == name and install.processor == name }
    }
}

// Each piece fits the device, and is the base's or an included feature's. No list is partial.
pub spec fn has_what_fits(
  install: Install,
  catalog: Catalog,
  device: Profile,
  choices: Choices,
) -> Bool {
  processor = terms.best_processor(catalog, device, choices) else return false
  all_fit = every piece in install.pieces {
    terms.offers(catalog.base, piece, device, processor) or any feature in catalog.features {
      terms.is_included(feature, catalog, device, choices, processor)
        and terms.offers(feature, piece, device, processor)
    }
  }

  all_fit
    and terms.has_all_of(install.pieces, catalog.base, device)
    and every feature in catalog.features {
      if terms.is_included(feature, catalog, device, choices, processor) {
        terms.has_all_of(install.pieces, feature, device)
      }
    }
}

// `left_out` has every reason that a feature is off the list, and nothing else. No feature goes
// missing without a word.
pub spec fn explains_the_rest(
  install: Install,
  catalog: Catalog,
  device: Profile,
  choices: Choices,
) -> Bool {
  processor = terms.best_processor(catalog, device, choices) else return false
  is_exact = every reason: Reason {
    install.left_out.has(reason) == any feature in catalog.features {
      terms.is_left_out_for(reason, feature, catalog, device, choices, processor)
    }
  }

  is_exact and every feature in catalog.features {
    terms.is_included(feature, catalog, device, choices, processor)
      or any reason in install.left_out { reason.module == feature.name }
  }
}

// With `only`, a list has no feature that the test can do without. Each of the others has the
// reason `unwanted`, and there's no other reason.
pub proof fn only_gives_the_smallest_list(catalog: Catalog, device: Profile, choices: Choices) {
  require terms.leaves_out_the_rest(catalog, choices)
  claim if plan(catalog, device, choices) returns outcome and outcome is :ready(install) {
    every piece in install.pieces {
      piece.module == base_module or terms.is_insisted_on(piece.module, catalog, choices)
    }
  }

  claim if plan(catalog, device, choices) returns outcome and outcome is :ready(install) {
    every reason: Reason {
      install.left_out.has(reason)
        == (reason.cause is :unwanted and choices.unwanted.has(reason.module))
    }
  }

  if plan(catalog, device, choices) returns outcome
      and outcome is :ready(_)
      and terms.best_processor(catalog, device, choices) is some(processor) {
    terms.only_leaves_out_just_the_rest(catalog, device, choices, processor)
  }
}

// Leaving the rest out never costs a tester the list: `only` is refused just when `with` would be.
pub proof fn only_is_refused_as_with_is(catalog: Catalog, device: Profile, choices: Choices) {
  require terms.leaves_out_the_rest(catalog, choices)

  spec with_alone = Choices { wanted: choices.wanted }
  claim if plan(catalog, device, choices) returns small
      and plan(catalog, device, with_alone) returns full {
    (small is :ready(_)) == (full is :ready(_))
  }

  prove every processor in device.processors {
    terms.gives_all_wanted(processor, catalog, device, choices)
      == terms.gives_all_wanted(processor, catalog, device, with_alone)
  }
}
