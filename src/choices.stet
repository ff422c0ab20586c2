// What a tester asks of a list, or of all the lists in a report.
import error
import server/http
import ./catalog { Catalog }
import ./names { Keyword }
import ./terms

pub data Choices {
  wanted: Set<Keyword> = Set(),    // There's no list unless it has all of these features.
  unwanted: Set<Keyword> = Set(),  // These are left out.
}

// The choices as they're sent, where a name may be repeated.
pub data ChoiceQuery { wanted: List<Keyword> = [], without: List<Keyword> = [] }
pub ChoiceQuery is http.Query { wanted as "with" }

pub const query_names: [Str] = ["with", "without"]

pub fn ChoiceQuery.choices(self) -> Choices {
  claim every name: Keyword {
    result.wanted.has(name) == @wanted.has(name) and result.unwanted.has(name) == @without.has(name)
  }

  Choices { wanted: Set.of(@wanted), unwanted: Set.of(@without) }
}

// Fails unless the choices make sense for this build.
pub fn Choices.check(self, catalog: Catalog) {
  claim succeeds == @are_valid_for(catalog)

  error.check(
    @unwanted.all(name => catalog.has_feature(name)),
    "without has to name one of the build's features",
    "no_such_feature",
  )
  error.check(
    @wanted.all(name => catalog.has_feature(name)),
    "with has to name one of the build's features",
    "no_such_feature",
  )
  error.check(not @wanted.has_any(@unwanted), "a feature can't be in both with and without")
}

// Each name is one of the build's features, and none is both wanted and unwanted.
pub spec fn Choices.are_valid_for(self, catalog: Catalog) -> Bool {
  (every name in @unwanted { terms.has_feature(catalog.features, name) })
    and every name in @wanted {
      terms.has_feature(catalog.features, name) and not @unwanted.has(name)
    }
}
