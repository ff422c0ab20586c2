// What follows from the terms about dependencies and the choice of processor.
part of terms

// A name requires itself, and whatever its direct dependencies require.
pub proof fn requires_by_a_link(features: [Module], from: Keyword, to: Keyword) {
  claim requires(features, from, to)
    == (from == to or any next: Keyword {
      is_link(features, from, next) and requires(features, next, to)
    })

  prove every steps: Steps {
    if from != to and leads_to(features, from, to, steps.count) {
      any next: Keyword {
        is_link(features, from, next) and requires(features, next, to)
      }
    }
  } by {
    prove every next: Keyword {
      if leads_to(features, next, to, steps.count - 1) { requires(features, next, to) }
    } by {
      steps_show_it(features, next, to, Steps { count: steps.count - 1 })
    }
  }

  prove every next: Keyword {
    every steps: Steps {
      if is_link(features, from, next) and leads_to(features, next, to, steps.count) {
        requires(features, from, to)
      }
    }
  } by {
    steps_show_it(features, from, to, Steps { count: max(steps.count, 0) + 1 })
  }

  if from == to { steps_show_it(features, from, to, Steps { count: 0 }) }
}

proof fn steps_show_it(features: [Module], from: Keyword, to: Keyword, steps: Steps) {
  require leads_to(features, from, to, steps.count)
  claim requires(features, from, to)
}

pub proof fn requires_through(features: [Module], from: Keyword, middle: Keyword, to: Keyword) {
  require requires(features, from, middle) and requires(features, middle, to)
  claim requires(features, from, to)

  prove every steps: Steps {
    if leads_to(features, from, middle, steps.count) { requires(features, from, to) }
  } by {
    leads_through(features, from, middle, to, steps.count)
  }
}

proof fn leads_through(
  features: [Module],
  from: Keyword,
  middle: Keyword,
  to: Keyword,
  steps: Int,
) {
  require leads_to(features, from, middle, steps) and requires(features, middle, to)
  claim requires(features, from, to)
  decreases steps

  if from != middle {
    prove every next: Keyword {
      if leads_to(features, next, middle, steps - 1) { requires(features, next, to) }
    } by {
      leads_through(features, next, middle, to, steps - 1)
    }

    requires_by_a_link(features, from, to)
  }
}

// No `depends_on` leads out of these names.
spec fn is_closed(features: [Module], names: [Keyword]) -> Bool {
  every from in names {
    every to: Keyword {
      if is_link(features, from, to) { names.has(to) }
    }
  }
}

pub proof fn search_misses_nothing(features: [Module], starts: [Keyword], found: [Keyword]) {
  require is_closed(features, found) and every start in starts { found.has(start) }
  claim every from in starts {
    every to: Keyword {
      if requires(features, from, to) { found.has(to) }
    }
  }

  prove every from in starts {
    every to: Keyword {
      every steps: Steps {
        if leads_to(features, from, to, steps.count) { found.has(to) }
      }
    }
  } by {
    stays_inside(features, found, from, to, steps.count)
  }
}

proof fn stays_inside(
  features: [Module],
  names: [Keyword],
  from: Keyword,
  to: Keyword,
  steps: Int,
) {
  require is_closed(features, names) and names.has(from) and leads_to(features, from, to, steps)
  claim names.has(to)
  decreases steps

  if from != to {
    prove every next: Keyword {
      if is_link(features, from, next) and leads_to(features, next, to, steps - 1) { names.has(to) }
    } by {
      stays_inside(features, names, next, to, steps - 1)
    }
  }
}

// Each name is a start, or an earlier one depends on it.
spec fn is_in_order(features: [Module], starts: [Keyword], found: [Keyword]) -> Bool {
  every at, name in found {
    starts.has(name) or any earlier in 0..at { is_link(features, found[earlier], name) }
  }
}

pub proof fn search_adds_nothing(features: [Module], starts: [Keyword], found: [Keyword]) {
  require is_in_order(features, starts, found)
  claim every to in found {
    any from in starts { requires(features, from, to) }
  }

  prove every at in 0..found.size {
    any from in starts { requires(features, from, found[at]) }
  } by {
    traces_back(features, starts, found, at)
  }
}

proof fn traces_back(features: [Module], starts: [Keyword], found: [Keyword], at: Int) {
  require is_in_order(features, starts, found) and 0 <= at < found.size
  claim any from in starts { requires(features, from, found[at]) }
  decreases at

  requires_by_a_link(features, found[at], found[at])
  prove every earlier in 0..at {
    if is_link(features, found[earlier], found[at]) {
      any from in starts { requires(features, from, found[at]) }
    }
  } by {
    traces_back(features, starts, found, earlier)
    prove every from in starts {
      if requires(features, from, found[earlier]) { requires(features, from, found[at]) }
    } by {
      requires_through(features, from, found[earlier], found[at])
    }
  }
}

// A feature is included just when it can work by itself, and all that it directly depends on are
// included. So nothing more is left out than that takes.
pub proof fn included_by_its_links(
  feature: Module,
  catalog: Catalog,
  device: Profile,
  choices: Choices,
  processor: Keyword,
) {
  require catalog.features.has(feature)

  spec features = catalog.features
  spec has_dependencies = every name: Keyword {
    if depends_on(feature, name) { is_listed(name, catalog, device, choices, processor) }
  }

  claim is_included(feature, catalog, device, choices, processor)
    == (is_candidate(feature, catalog.base, device, choices)
      and runs(feature, processor)
      and has_dependencies)

  prove every each in features {
    if each.name == feature.name { each == feature }
  }

  prove every name: Keyword { requires(features, name, name) } by {
    requires_by_a_link(features, name, name)
  }

  prove every name: Keyword {
    requires(features, feature.name, name)
      == (feature.name == name
        or any next: Keyword { depends_on(feature, next) and requires(features, next, name) })
  }
}

// An included feature is viable. Given the viable ones, all that's left to ask is which of them
// run.
pub proof fn included_among_viable(
  feature: Module,
  catalog: Catalog,
  device: Profile,
  choices: Choices,
  processor: Keyword,
) {
  require catalog.features.has(feature)

  spec features = catalog.features
  claim if is_included(feature, catalog, device, choices, processor) {
    is_viable(feature, catalog, device, choices) and runs(feature, processor)
  }

  claim if is_viable(feature, catalog, device, choices) {
    every each in features {
      if requires(features, feature.name, each.name) { is_viable(each, catalog, device, choices) }
    }
  }

  claim is_included(feature, catalog, device, choices, processor) == every name: Keyword {
    if requires(features, feature.name, name) {
      any each in features {
        each.name == name and is_viable(each, catalog, device, choices) and runs(each, processor)
      }
    }
  }

  prove every each in features { requires(features, each.name, each.name) }

  prove every each in features {
    every name: Keyword {
      if requires(features, feature.name, each.name) and requires(features, each.name, name) {
        requires(features, feature.name, name)
      }
    }
  } by {
    requires_through(features, feature.name, each.name, name)
  }
}

// A processor gives all the viable features just when they all run on it, and never any others.
pub proof fn viable_is_the_most(
  catalog: Catalog,
  device: Profile,
  choices: Choices,
  processor: Keyword,
) {
  spec features = catalog.features
  spec total = features.count(feature => is_viable(feature, catalog, device, choices))
  spec wanted = features.count(feature => {
    choices.wanted.has(feature.name) and is_viable(feature, catalog, device, choices)
  })

  spec serves_all = every feature in features {
    if is_viable(feature, catalog, device, choices) { runs(feature, processor) }
  }

  claim feature_count(processor, catalog, device, choices) <= total
  claim wanted_count(processor, catalog, device, choices) <= wanted
  claim (feature_count(processor, catalog, device, choices) == total) == serves_all
  claim if serves_all { wanted_count(processor, catalog, device, choices) == wanted }

  prove every feature in features {
    if is_included(feature, catalog, device, choices, processor) {
      is_viable(feature, catalog, device, choices) and runs(feature, processor)
    }
  }

  prove every feature in features {
    if serves_all and is_viable(feature, catalog, device, choices) {
      is_included(feature, catalog, device, choices, processor)
    }
  } by {
    included_among_viable(feature, catalog, device, choices, processor)
  }
}

// If any processor is fully available, the best is the device's first such. So a feature is never
// given up while there's a way to keep them all.
pub proof fn best_is_fully_available(catalog: Catalog, device: Profile, choices: Choices) {
  spec first =
    device.processors.first_where(each => is_fully_available(each, catalog, device, choices))
  claim if first is not none { best_processor(catalog, device, choices) == first }

  spec usable = usable_processors(catalog.base, device)
  prove every each in usable {
    every rival in usable {
      if is_fully_available(rival, catalog, device, choices) {
        is_as_good(rival, each, catalog, device, choices)
          and is_as_good(each, rival, catalog, device, choices)
            == is_fully_available(each, catalog, device, choices)
      }
    }
  } by {
    viable_is_the_most(catalog, device, choices, each)
    viable_is_the_most(catalog, device, choices, rival)
  }
}

// If any processor gives all that the tester insists on, so does one that's as good.
pub proof fn as_good_gives_all_wanted(
  processor: Keyword,
  rival: Keyword,
  catalog: Catalog,
  device: Profile,
  choices: Choices,
) {
  require is_as_good(processor, rival, catalog, device, choices)
  require gives_all_wanted(rival, catalog, device, choices)
  claim gives_all_wanted(processor, catalog, device, choices)

  prove every feature in catalog.features {
    if choices.wanted.has(feature.name) { is_included(feature, catalog, device, choices, rival) }
  }
}

// With `only`, a processor that gives the named features gives just them and their dependencies.
pub proof fn includes_just_the_insisted_on(
  feature: Module,
  catalog: Catalog,
  device: Profile,
  choices: Choices,
  processor: Keyword,
) {
  require catalog.features.has(feature) and leaves_out_the_rest(catalog, choices)
  require gives_all_wanted(processor, catalog, device, choices)
  claim is_included(feature, catalog, device, choices, processor)
    == is_insisted_on(feature.name, catalog, choices)

  spec features = catalog.features
  requires_by_a_link(features, feature.name, feature.name)
  prove every wanted in choices.wanted {
    every name: Keyword {
      if requires(features, wanted, feature.name) and requires(features, feature.name, name) {
        requires(features, wanted, name)
      }
    }
  } by {
    requires_through(features, wanted, feature.name, name)
  }
}

// So every other feature is left out, and just for being unwanted.
pub proof fn only_leaves_out_just_the_rest(
  catalog: Catalog,
  device: Profile,
  choices: Choices,
  processor: Keyword,
) {
  require leaves_out_the_rest(catalog, choices)
  require gives_all_wanted(processor, catalog, device, choices)
  claim every feature in catalog.features {
    is_included(feature, catalog, device, choices, processor)
      == is_insisted_on(feature.name, catalog, choices)
  } by {
    includes_just_the_insisted_on(feature, catalog, device, choices, processor)
  }

  claim every feature in catalog.features {
    every reason: Reason {
      is_left_out_for(reason, feature, catalog, device, choices, processor)
        == (reason.module == feature.name
          and reason.cause is :unwanted
          and choices.unwanted.has(feature.name))
    }
  } by {
    included_by_its_links(feature, catalog, device, choices, processor)
  }
}
