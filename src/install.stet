// Chooses what one device gets from one build.
import ./catalog { Catalog, Module }
import ./fit
import ./names { Keyword }
import ./piece { Piece }
import ./profile { Profile }
import ./reason { Reason }

// A refusal has no pieces, so there's no way to return part of a list.
pub type Outcome = ready(Install) | refused(List<Reason>)

pub data Install {
  processor: Keyword?,     // This is none if there's no native code.
  pieces: List<Piece>,     // The base's main piece is first.
  left_out: List<Reason>,  // why each of the other features isn't here
}

// The install has the base, and every feature that can work beside it on this device, apart from
// those that are `unwanted`.
pub fn plan(catalog: Catalog, device: Profile, unwanted: [Keyword] = []) -> Outcome {
  base_obstacles = fit.obstacles(catalog.base, device, device.processors)
  if not base_obstacles.is_empty() { return :refused(base_obstacles) }

  usable = device.processors.filter(processor => fit.runs_on(catalog.base, processor))
  var features = List<read Module>(), left_out = List<Reason>()
  for feature in catalog.features {
    reasons: List<Reason> = if unwanted.has(feature.name) {
      [Reason { module: feature.name, cause: :unwanted }]
    } else {
      fit.obstacles(feature, device, usable)
    }

    if reasons.is_empty() { features.push(feature) } else { left_out.append(reasons) }
  }

  processor = usable.first_where(each => features.all(feature => fit.runs_on(feature, each)))
    else return :refused(disagreements(features, usable))

  var pieces = fit.pieces_for(catalog.base, device, processor)
  for feature in features { pieces.append(fit.pieces_for(feature, device, processor)) }
  has_code = pieces.any(piece => piece.target is :processor(_))
  :ready(Install { processor: if has_code { processor } else { none }, pieces, left_out })
}

// Says which features rule out each processor type.
fn disagreements(features: [read Module], processors: [Keyword]) -> List<Reason> {
  var reasons = List<Reason>()
  for processor in processors {
    for feature in features {
      if not fit.runs_on(feature, processor) {
        reasons.push(Reason { module: feature.name, cause: :no_code_for(processor) })
      }
    }
  }

  reasons
}
