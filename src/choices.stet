// What a tester asks of a list, or of all the lists in a report.
import error
import server/http
import ./catalog { Catalog }
import ./names { Keyword }
import ./piece { base_module }
import ./terms

pub data Choices {
  wanted: Set<Keyword> = Set(),    // There's no list unless it has all of these features.
  unwanted: Set<Keyword> = Set(),  // These are left out.
}

// This isn't a Keyword, so that a name that no feature could have gets `no_such_feature` too.
pub type AnyName = Text where not it.is_empty(), "can't be empty"

// The choices as they're sent, where a name may be repeated.
pub data ChoiceQuery {
  wanted: List<Keyword> = [],
  without: List<Keyword> = [],
  only: List<AnyName> = [],
}

pub ChoiceQuery is http.Query { wanted as "with" }

// `only` insists on the features that it names, and leaves out all that those can do without.
pub fn ChoiceQuery.choices(self, catalog: Catalog) -> Choices {
  claim if @only.is_empty() {
    every name: Keyword {
      result.wanted.has(name) == @wanted.has(name)
        and result.unwanted.has(name) == @without.has(name)
    }
  }

  claim if not @only.is_empty() {
    terms.leaves_out_the_rest(catalog, result) and every name: Keyword {
      result.wanted.has(name) == (@only.has(name) and terms.has_feature(catalog.features, name))
    }
  }

  if @only.is_empty() {
    return Choices { wanted: Set.of(@wanted), unwanted: Set.of(@without) }
  }

  features = catalog.features.map(feature => feature.name)
  wanted = Set.of(features.filter(name => @only.has(name)))
  needed = catalog.required_by(wanted)
  Choices { wanted, unwanted: Set.of(features.filter(name => not needed.has(name))) }
}

// Fails unless the query makes sense for this build.
pub fn ChoiceQuery.check(self, catalog: Catalog) {
  claim succeeds == @is_valid_for(catalog)

  error.check(
    @without.all(name => catalog.has_feature(name)),
    "without has to name one of the build's features",
    "no_such_feature",
  )
  error.check(
    @wanted.all(name => catalog.has_feature(name)),
    "with has to name one of the build's features",
    "no_such_feature",
  )
  error.check(
    @only.all(name => name == base_module or catalog.features.any(each => each.name == name)),
    "only has to name the base or one of the build's features",
    "no_such_feature",
  )
  error.check(
    not Set.of(@wanted).has_any(Set.of(@without)),
    "a feature can't be in both with and without",
  )
  error.check(
    @only.is_empty() or (@wanted.is_empty() and @without.is_empty()),
    "a query that has only can't also have with or without",
  )
}

// Each name is one of the build's features, though `only` may name the base too. None is both
// wanted and unwanted, and `only` stands alone.
pub spec fn ChoiceQuery.is_valid_for(self, catalog: Catalog) -> Bool {
  (every name in @without { terms.has_feature(catalog.features, name) })
    and (every name in @wanted {
      terms.has_feature(catalog.features, name) and not @without.has(name)
    })
    and every name in @only {
      @wanted.size + @without.size == 0
        and (name == base_module or any feature in catalog.features { feature.name == name })
    }
}
