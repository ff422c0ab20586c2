// Why the marks that a plan keeps for the features say what the terms do.
part of install

// There's a list for each feature, of the reasons that it isn't a candidate.
spec fn are_ruled_out(
  ruled_out: [List<Reason>],
  catalog: Catalog,
  device: Profile,
  choices: Choices,
) -> Bool {
  ruled_out.size == catalog.features.size and every at, feature in catalog.features {
    rules_out(ruled_out[at], feature, catalog.base, device, choices)
  }
}

spec fn rules_out(
  reasons: [Reason],
  feature: Module,
  base: Module,
  device: Profile,
  choices: Choices,
) -> Bool {
  reasons.all_distinct(each => each)
    and reasons.is_empty() == terms.is_candidate(feature, base, device, choices)
    and every reason: Reason {
      reasons.has(reason) == terms.is_ruled_out_for(reason, feature, base, device, choices)
    }
}

spec fn marks_viable(marks: [Bool], catalog: Catalog, device: Profile, choices: Choices) -> Bool {
  marks.size == catalog.features.size and every at, feature in catalog.features {
    marks[at] == terms.is_viable(feature, catalog, device, choices)
  }
}

spec fn marks_included(
  marks: [Bool],
  catalog: Catalog,
  device: Profile,
  choices: Choices,
  processor: Keyword,
) -> Bool {
  marks.size == catalog.features.size and every at, feature in catalog.features {
    marks[at] == terms.is_included(feature, catalog, device, choices, processor)
  }
}

// Modules have no pieces in common, so another module's can't be rivals or repeats.
proof fn joining_a_new_module(list: [Piece], added: [Piece], name: Keyword) {
  require every piece in list { piece.module != name }
  require every piece in added { piece.module == name }
  require every module: Keyword { terms.has_no_rivals(list, module) }
  require terms.has_no_rivals(added, name)
    and terms.has_no_repeats(list)
    and terms.has_no_repeats(added)
  claim every module: Keyword { terms.has_no_rivals(list + added, module) }
  claim terms.has_no_repeats(list + added)
}
