// How one module fits one device: what stands in its way, and which of its pieces the device gets.
import ./catalog { Module }
import ./language
import ./names { Keyword }
import ./piece { Piece }
import ./profile { Dpi, Profile }
import ./reason { Cause, Reason }

// Returns every reason that the module can't work on the device with any of these processor types.
pub fn obstacles(module: Module, device: Profile, processors: [Keyword]) -> List<Reason> {
  var causes = unmet_conditions(module, device)
  if not processors.any(processor => runs_on(module, processor)) {
    causes.append(processors.map(processor => Cause.no_code_for(processor)))
  }

  module.gaps() + causes.map(cause => Reason { module: module.name, cause })
}

fn unmet_conditions(module: Module, device: Profile) -> List<Cause> {
  conditions = module.conditions() else return []
  lacking = conditions.hardware.filter(name => not device.hardware.has(name))
  var causes = lacking.map(name => Cause.no_hardware(name))
  if device.os_version < conditions.min_os { causes.push(:os_too_old(conditions.min_os)) }
  if conditions.needs.has(:language)
      and not module.pieces.any(piece => is_readable(piece, device)) {
    causes.push(:no_language)
  }

  causes
}

// A module with no native code runs on any processor.
pub fn runs_on(module: Module, processor: Keyword) -> Bool {
  not module.has_kind(:processor) or module.pieces.any(piece => is_code_for(piece, processor))
}

// Returns the module's main piece, its code for the processor, its best density, and all of its
// languages that the device uses.
pub fn pieces_for(module: Module, device: Profile, processor: Keyword) -> List<Piece> {
  var chosen = List<Piece>()
  if module.pieces.first_where(piece => piece.target is :main(_)) is some(main) {
    chosen.push(main)
  }

  if module.pieces.first_where(piece => is_code_for(piece, processor)) is some(code) {
    chosen.push(code)
  }

  if best_density(module, device.density) is some(art) { chosen.push(art) }
  chosen + module.pieces.filter(piece => is_readable(piece, device))
}

fn is_code_for(piece: Piece, processor: Keyword) -> Bool {
  piece.target is :processor(name) and name == processor
}

fn is_readable(piece: Piece, device: Profile) -> Bool {
  piece.target is :language(tag) and device.languages.any(used => language.covers(tag, used))
}

// Pictures look better scaled down than up. So this is the lowest density that's at least the
// screen's, or failing that the highest.
fn best_density(module: Module, screen: Dpi) -> Piece? {
  var best: (Size, Dpi)? = none
  for at, piece in module.pieces {
    :density(dpi) = piece.target else continue
    if best is some((_, rival)) and not is_better(dpi, rival, screen) { continue }
    best = (at, dpi)
  }

  module.pieces[(try best).0]
}

fn is_better(dpi: Dpi, rival: Dpi, screen: Dpi) -> Bool {
  if rival < screen { dpi > rival } else { screen <= dpi < rival }
}
