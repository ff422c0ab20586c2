// Chooses what one device gets from one build. install_promises.stet says what's proved of that.
part install_steps, proofs/install

import ./catalog { Catalog, Module }
import ./choices { Choices }
import ./fit
import ./install_promises as promises
import ./names { Keyword }
import ./piece { Piece, base_module }
import ./profile { Profile }
import ./reason { Reason }
import ./terms

// A refusal has no pieces, so there's no way to return part of a list.
pub type Outcome = ready(Install) | refused(Shortfall, List<Reason>)

// What a refused device can't get: the base, or else a feature that the tester insists on.
pub type Shortfall = base | feature

pub data Install {
  processor: Keyword?,     // This is none if there's no native code.
  pieces: List<Piece>,     // The base's main piece is first.
  left_out: List<Reason>,  // why each of the other features isn't here
}

// The install has the base, and as many features as can work beside it on this device with one
// processor type, apart from those that are unwanted. A feature only comes with all that it depends
// on, and there's no install without all that are wanted. The numbered steps are those of
// README.md's "How a list is chosen".
pub fn plan(catalog: Catalog, device: Profile, choices: Choices = Choices {}) -> Outcome {
  claim promises.lists_when_it_can(result, catalog, device, choices)
  claim promises.repeats_no_reason(result)
  claim if result is :refused(shortfall, reasons) {
    promises.blames_rightly(shortfall, catalog, device)
      and promises.has_a_reason(reasons, catalog, choices)
      and promises.names_what_is_missing(reasons, catalog, device, choices)
  }

  claim if result is :ready(install) {
    promises.has_one_of_each(install)
      and promises.has_all_wanted(install, choices)
      and promises.has_dependencies(install, catalog)
      and promises.uses_best_processor(install, catalog, device, choices)
      and promises.has_what_fits(install, catalog, device, choices)
      and promises.explains_the_rest(install, catalog, device, choices)
  }

  // 1. The base has to suit the device.
  base_obstacles = fit.obstacles(catalog.base, device, device.processors)
  if not base_obstacles.is_empty() { return :refused(:base, base_obstacles) }

  // 2. A feature is a candidate if nothing rules it out.
  usable = device.processors.filter(processor => fit.runs_on(catalog.base, processor))
  ruled_out = find_ruled_out(catalog, device, usable, choices)

  // 3. A processor type can only give a feature if all that it requires are candidates.
  is_viable = mark_viable(catalog, proof_only(device), proof_only(choices), ruled_out)

  // 4. The type that gives the most is chosen, and the features that it doesn't give are left out.
  processor = choose_processor(catalog, proof_only(device), choices, is_viable, usable)
  is_included =
    mark_included(catalog, proof_only(device), proof_only(choices), is_viable, processor)
  left_out = explain(catalog, proof_only(device), choices, ruled_out, is_included, processor)

  // 5. There's no list unless it has every feature that the tester insists on.
  if not choices.wanted.all(name => catalog.is_marked(is_included, name)) {
    proof no_other_processor_would_do(catalog, device, choices, processor)
    proof a_reason_is_about_wanted(left_out, catalog, device, choices, processor)
    return :refused(:feature, about_wanted(left_out, catalog, choices))
  }

  // 6. Each included module gives the pieces that fit the device.
  features = marked(catalog.features, is_included)
  proof marked_are_the_included(features, is_included, catalog, device, choices, processor)
  pieces = gather(catalog.base, features, device, processor)
  has_code = pieces.any(piece => piece.target is :processor(_))
  :ready(Install { processor: if has_code { processor } else { none }, pieces, left_out })
}
