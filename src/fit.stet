// How one module fits one device: what stands in its way, and which of its pieces the device gets.
import ./catalog { Module }
import ./language
import ./names { Keyword }
import ./piece { Piece }
import ./profile { Dpi, Profile }
import ./reason { Cause, Reason, once_each }
import ./terms

// Returns every reason that the module can't work on the device with any of these processor types.
pub fn obstacles(module: Module, device: Profile, processors: [Keyword]) -> List<Reason> {
  require not processors.is_empty()
  claim result.is_empty()
    == (terms.suits(module, device)
      and any processor in processors { terms.runs(module, processor) })
  claim every reason: Reason {
    result.has(reason) == terms.is_obstacle(reason, module, device, processors)
  }

  claim result.all_distinct(each => each)

  var causes = unmet_conditions(module, device)
  if not processors.any(processor => runs_on(module, processor)) {
    causes.append(processors.map(processor => Cause.no_code_for(processor)))
  }

  once_each(module.gaps() + causes.map(cause => Reason { module: module.name, cause }))
}

fn unmet_conditions(module: Module, device: Profile) -> List<Cause> {
  claim if terms.conditions_of(module) is some(asked) {
    result.is_empty() == terms.meets(device, module, asked)
  }

  claim every cause: Cause { result.has(cause) == terms.is_unmet(cause, module, device) }

  conditions = module.conditions() else return []
  lacking = conditions.hardware.filter(name => not device.hardware.has(name))
  var causes = lacking.map(name => Cause.no_hardware(name))
  if device.os_version < conditions.min_os { causes.push(:os_too_old(conditions.min_os)) }
  if conditions.needs.has(:language)
      and not module.pieces.any(piece => is_readable(piece, device)) {
    causes.push(:no_language)
  }

  causes
}

// A module with no native code runs on any processor.
pub fn runs_on(module: Module, processor: Keyword) -> Bool {
  claim result == terms.runs(module, processor)

  not module.has_kind(:processor) or module.pieces.any(piece => is_code_for(piece, processor))
}

// Returns the module's main piece, its code for the processor, its best density, and all of its
// languages that the device uses.
pub fn pieces_for(module: Module, device: Profile, processor: Keyword) -> List<Piece> {
  claim every piece in result { terms.offers(module, piece, device, processor) }
  claim terms.has_no_rivals(result, module.name) and terms.has_no_repeats(result)

  claim if terms.is_whole(module) { result.count(piece => terms.is_main(piece)) == 1 }
  claim if terms.is_whole(module) and terms.runs(module, processor) {
    terms.has_all_of(result, module, device)
  }

  var chosen = List<Piece>()
  if module.pieces.first_where(piece => piece.target is :main(_)) is some(main) {
    chosen.push(main)
  }

  if module.pieces.first_where(piece => is_code_for(piece, processor)) is some(code) {
    chosen.push(code)
  }

  if best_density(module, device.density) is some(art) { chosen.push(art) }
  chosen + module.pieces.filter(piece => is_readable(piece, device))
}

fn is_code_for(piece: Piece, processor: Keyword) -> Bool {
  piece.target is :processor(name) and name == processor
}

fn is_readable(piece: Piece, device: Profile) -> Bool {
  claim result == terms.speaks(device, piece)

  piece.target is :language(tag) and device.languages.any(used => language.covers(tag, used))
}

// Pictures look better scaled down than up. So this is the lowest density that's at least the
// screen's, or failing that the highest.
fn best_density(module: Module, screen: Dpi) -> Piece? {
  claim (result is not none) == terms.has_kind(module.pieces, :density)
  claim if result is some(piece) {
    module.pieces.has(piece) and terms.is_best_density(module.pieces, piece, screen)
  }

  var best: (Size, Dpi)? = none
  for at, piece in module.pieces {
    invariant (best is not none) == terms.has_kind(module.pieces[..at], :density)
    invariant if best is some((found, dpi)) {
      found < at
        and module.pieces[found].target == :density(dpi)
        and terms.is_best_density(module.pieces[..at], module.pieces[found], screen)
    }

    :density(dpi) = piece.target else continue
    if best is some((_, rival)) and not is_better(dpi, rival, screen) { continue }
    best = (at, dpi)
  }

  module.pieces[(try best).0]
}

fn is_better(dpi: Dpi, rival: Dpi, screen: Dpi) -> Bool {
  if rival < screen { dpi > rival } else { screen <= dpi < rival }
}
