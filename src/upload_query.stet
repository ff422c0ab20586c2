// Reads a piece's module and conditions from its upload's query.
import error
import server/http
import ./language
import ./names { Keyword }
import ./piece { Conditions, Dependencies, Kind, NeededHardware, Target }
import ./profile { Dpi, OsVersion }

pub data UploadQuery {
  module: Keyword = piece.base_module,
  processor: Keyword?,
  density: Dpi?,
  language: Text?,
  min_os: OsVersion?,
  hardware: NeededHardware = [],
  needs: List<Kind> = [],
  depends_on: List<Keyword> = [],
  sha256: Text?,
}

// An empty value, as from a script's unset variable, mustn't pass for one that was left out.
pub UploadQuery is http.Query { null_is_none = false }

pub fn UploadQuery.target(self) -> Target {
  // No condition in the query is dropped, and none is made up.
  claim if succeeds { @says(result) }

  var named = List<Target>()
  if @processor is some(name) { named.push(:processor(name)) }
  if @density is some(dpi) { named.push(:density(dpi)) }
  if @language is some(tag) {
    parsed = error.check_field("language", language.parse(tag), "must be a tag such as en or pt-BR")
    named.push(:language(parsed))
  }

  if named.is_empty() {
    needs = Kind.all.filter(kind => @needs.has(kind))
    depends_on = @dependencies()
    return :main(Conditions { min_os: @min_os else 1, hardware: @hardware, needs, depends_on })
  }

  error.check(named.size == 1, "give only one of processor, density and language")
  has_conditions = @min_os is not none or not @hardware.is_empty() or not @needs.is_empty()
  error.check(not has_conditions, "min_os, hardware and needs belong on the module's main piece")
  error.check(@depends_on.is_empty(), "depends_on belongs on a feature's main piece")
  named[0]
}

fn UploadQuery.dependencies(self) -> Dependencies {
  if @depends_on.is_empty() { return [] }
  error.check(@module != piece.base_module, "depends_on belongs on a feature's main piece")
  are_others = @depends_on.all(name => name != piece.base_module and name != @module)
  error.check(are_others, "depends_on can't name the base, or the feature itself")
  names = Dependencies.of(Set.of(@depends_on).keys().sorted())
  error.check_field("depends_on", names, "must name at most 16 features")
}

spec fn UploadQuery.says(self, target: Target) -> Bool {
  has_no_conditions =
    @min_os is none and @hardware.is_empty() and @needs.is_empty() and @depends_on.is_empty()
  match target {
    :main(asked) => @processor is none
      and @density is none
      and @language is none
      and asked.min_os == (@min_os else 1)
      and asked.hardware == @hardware
      and (every kind: Kind { asked.needs.has(kind) == @needs.has(kind) })
      and every name: Keyword { asked.depends_on.has(name) == @depends_on.has(name) }
    :processor(name) =>
      @processor == name and @density is none and @language is none and has_no_conditions
    :density(dpi) =>
      @density == dpi and @processor is none and @language is none and has_no_conditions
    :language(tag) => @language is some(text)
      and language.parse(text) == tag
      and @processor is none
      and @density is none
      and has_no_conditions
  }
}
