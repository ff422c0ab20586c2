// Chooses what one device gets from one build.
part install_steps, proofs/install

import ./catalog { Catalog, Module }
import ./choices { Choices }
import ./fit
import ./names { Keyword }
import ./piece { Piece, base_module }
import ./profile { Profile }
import ./reason { Reason }
import ./terms

// A refusal has no pieces, so there's no way to return part of a list.
pub type Outcome = ready(Install) | refused(Shortfall, List<Reason>)

// What a refused device can't get: the base, or else a feature that the tester insists on.
pub type Shortfall = base | feature

pub data Install {
  processor: Keyword?,     // This is none if there's no native code.
  pieces: List<Piece>,     // The base's main piece is first.
  left_out: List<Reason>,  // why each of the other features isn't here
}

// The install has the base, and as many features as can work beside it on this device with one
// processor type, apart from those that are unwanted. A feature only comes with all that it depends
// on, and there's no install without all that are wanted. The numbered steps are those of
// README.md's "How a list is chosen".
pub fn plan(catalog: Catalog, device: Profile, choices: Choices = Choices {}) -> Outcome {
  spec best = terms.best_processor(catalog, device, choices)
  spec runs_base = terms.can_run_base(catalog.base, device)

  // A device gets a list just when it can run the base, and some processor gives it all the
  // features that the tester insists on, if there are any. Otherwise it's told why.
  claim (result is :ready(_))
    == (runs_base and any processor in device.processors {
      terms.runs(catalog.base, processor)
        and terms.gives_all_wanted(processor, catalog, device, choices)
    })

  claim if runs_base { best is not none }
  claim if result is :refused(_, reasons) and reasons.is_empty() {
    any name in choices.wanted { not terms.has_feature(catalog.features, name) }
  }

  // A refusal blames the base just when the device can't run it.
  claim if result is :refused(shortfall, _) { (shortfall is :base) == not runs_base }

  // A list has all that the tester insists on.
  claim if result is :ready(install) {
    every name in choices.wanted { terms.has_module(install.pieces, name) }
  }

  // A refusal names all that's missing, and nothing that isn't.
  claim if result is :refused(_, reasons) and not runs_base {
    every reason: Reason {
      reasons.has(reason) == terms.is_obstacle(reason, catalog.base, device, device.processors)
    }
  }

  claim if result is :refused(_, reasons) and runs_base and best is some(processor) {
    every reason: Reason {
      reasons.has(reason) == any feature in catalog.features {
        terms.is_insisted_on(feature.name, catalog, choices)
          and terms.is_left_out_for(reason, feature, catalog, device, choices, processor)
      }
    }
  }

  // So does a list, of each feature that it leaves out.
  claim if result is :ready(install) and best is some(processor) {
    every reason: Reason {
      install.left_out.has(reason) == any feature in catalog.features {
        terms.is_left_out_for(reason, feature, catalog, device, choices, processor)
      }
    }
  }

  // Neither gives a reason twice, so a count of reasons is a count of things to mend.
  claim if result is :refused(_, reasons) { reasons.all_distinct(each => each) }
  claim if result is :ready(install) { install.left_out.all_distinct(each => each) }

  // No feature goes missing without a word.
  claim if result is :ready(install) and best is some(processor) {
    every feature in catalog.features {
      terms.is_included(feature, catalog, device, choices, processor)
        or any reason in install.left_out { reason.module == feature.name }
    }
  }

  // No list has a feature without what it depends on.
  claim if result is :ready(install) {
    every feature in catalog.features {
      every name: Keyword {
        if terms.has_module(install.pieces, feature.name) and terms.depends_on(feature, name) {
          terms.has_module(install.pieces, name)
        }
      }
    }
  }

  // There's exactly one base.
  claim if result is :ready(install) { install.pieces.count(piece => terms.is_base(piece)) == 1 }

  // No module gives two main pieces, two pieces of code or two densities, and no piece comes twice.
  claim if result is :ready(install) {
    every module: Keyword { terms.has_no_rivals(install.pieces, module) }
  }

  claim if result is :ready(install) { terms.has_no_repeats(install.pieces) }

  // All native code is for the best processor, which is the one that the install names.
  claim if result is :ready(install) {
    every piece in install.pieces {
      if piece.target is :processor(name) { best == name and install.processor == name }
    }
  }

  claim if result is :ready(install) {
    (install.processor is not none) == terms.has_kind(install.pieces, :processor)
  }

  // Each piece fits the device, and is the base's or an included feature's.
  claim if result is :ready(install) and best is some(processor) {
    every piece in install.pieces {
      terms.offers(catalog.base, piece, device, processor) or any feature in catalog.features {
        terms.is_included(feature, catalog, device, choices, processor)
          and terms.offers(feature, piece, device, processor)
      }
    }
  }

  // No list is partial.
  claim if result is :ready(install) and best is some(processor) {
    terms.has_all_of(install.pieces, catalog.base, device) and every feature in catalog.features {
      if terms.is_included(feature, catalog, device, choices, processor) {
        terms.has_all_of(install.pieces, feature, device)
      }
    }
  }

  // 1. The base has to suit the device.
  base_obstacles = fit.obstacles(catalog.base, device, device.processors)
  if not base_obstacles.is_empty() { return :refused(:base, base_obstacles) }

  // 2. A feature is a candidate if nothing rules it out.
  usable = device.processors.filter(processor => fit.runs_on(catalog.base, processor))
  ruled_out = rule_out(catalog, device, usable, choices)

  // 3. A processor type can only give a feature if all that it requires are candidates.
  is_viable = mark_viable(catalog, proof_only(device), proof_only(choices), ruled_out)

  // 4. The type that gives the most is chosen, and the features that it doesn't give are left out.
  processor = choose_processor(catalog, proof_only(device), choices, is_viable, usable)
  is_included =
    mark_included(catalog, proof_only(device), proof_only(choices), is_viable, processor)
  left_out = explain(catalog, proof_only(device), choices, ruled_out, is_included, processor)

  // 5. There's no list unless it has every feature that the tester insists on.
  if not choices.wanted.all(name => catalog.is_marked(is_included, name)) {
    proof no_other_processor_would_do(catalog, device, choices, processor)
    return :refused(:feature, about_wanted(left_out, catalog, choices))
  }

  // 6. Each included module gives the pieces that fit the device.
  features = marked(catalog.features, is_included)
  proof marked_are_the_included(features, is_included, catalog, device, choices, processor)
  pieces = gather(catalog.base, features, device, processor)
  has_code = pieces.any(piece => piece.target is :processor(_))
  :ready(Install { processor: if has_code { processor } else { none }, pieces, left_out })
}

// With `only`, a list has no feature that the test can do without. Each of the others has the
// reason `unwanted`, and there's no other reason.
pub proof fn only_gives_the_smallest_list(catalog: Catalog, device: Profile, choices: Choices) {
  require terms.leaves_out_the_rest(catalog, choices)
  claim if plan(catalog, device, choices) returns outcome and outcome is :ready(install) {
    every piece in install.pieces {
      piece.module == base_module or terms.is_insisted_on(piece.module, catalog, choices)
    }
  }

  claim if plan(catalog, device, choices) returns outcome and outcome is :ready(install) {
    every reason: Reason {
      install.left_out.has(reason)
        == (reason.cause is :unwanted and choices.unwanted.has(reason.module))
    }
  }

  if plan(catalog, device, choices) returns outcome
      and outcome is :ready(_)
      and terms.best_processor(catalog, device, choices) is some(processor) {
    prove terms.gives_all_wanted(processor, catalog, device, choices)
    prove every feature in catalog.features {
      terms.is_included(feature, catalog, device, choices, processor)
        == terms.is_insisted_on(feature.name, catalog, choices)
    } by {
      terms.includes_just_the_insisted_on(feature, catalog, device, choices, processor)
    }

    prove every feature in catalog.features {
      every reason: Reason {
        terms.is_left_out_for(reason, feature, catalog, device, choices, processor)
          == (reason.module == feature.name
            and reason.cause is :unwanted
            and choices.unwanted.has(feature.name))
      }
    } by {
      terms.included_by_its_links(feature, catalog, device, choices, processor)
    }
  }
}

// Leaving the rest out never costs a tester the list: `only` is refused just when `with` would be.
pub proof fn only_is_refused_as_with_is(catalog: Catalog, device: Profile, choices: Choices) {
  require terms.leaves_out_the_rest(catalog, choices)

  spec with_alone = Choices { wanted: choices.wanted }
  claim if plan(catalog, device, choices) returns small
      and plan(catalog, device, with_alone) returns full {
    (small is :ready(_)) == (full is :ready(_))
  }

  prove every processor in device.processors {
    terms.gives_all_wanted(processor, catalog, device, choices)
      == terms.gives_all_wanted(processor, catalog, device, with_alone)
  }
}
