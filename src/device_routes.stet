// The routes for the lab's device profiles.
import error
import json { Json }
import server/http { Request, Response, SignedIn }
import server/verbs { Verbs }
import ./access { LabStaff }
import ./language
import ./names { Keyword, Label }
import ./paging { Listing, PageSize }
import ./profile { Dpi, OsVersion, Processors, Profile }
import ./query
import ./state { database }

pub fn add_routes(edit router: http.Router<Text>) {
  router.read("GET /devices", list)
  router.read("GET /devices/:name", show)
  router.write("PUT /devices/:name", register)
  router.write("DELETE /devices/:name", remove)
}

type LanguageList = List<Text> where 1 <= it.size <= 32, "must list 1 to 32 languages"
type Hardware = List<Keyword> where it.size <= 500, "must list at most 500 names"

data NewProfile is Json {
  processors: Processors,
  density: Dpi,
  languages: LanguageList,
  os_version: OsVersion,
  hardware: Hardware = [],
}

data DeviceView is Json {
  name: Text,
  processors: List<Text>,
  density: Int,
  languages: List<Text>,
  os_version: Int,
  hardware: List<Text>,
}

fn view(name: Str, device: Profile) -> DeviceView {
  Profile { processors, density, languages, os_version, hardware } = device
  DeviceView { name, processors, density, languages, os_version, hardware: hardware.keys() }
}

fn register(
  staff: LabStaff,
  request: Request,
  name: Str,
  body: http.Later<NewProfile>,
) -> Response {
  query.refuse_unknown_names(request, [])
  new = body.read()
  key = names.check_new_name(name)
  NewProfile { processors, density, os_version, hardware, .. } = new
  languages = new.languages.map(tag => {
    error.check_field("languages", language.parse(tag), "must be tags such as en or pt-BR")
  })

  device = Profile { processors, density, languages, os_version, hardware: Set.of(hardware) }
  database.write(request, staff.caller, (state, _) => {
    is_new = not state.devices.has(key)
    state.devices.put(key, device)
    http.json_of(if is_new { 201 } else { 200 }, view(key, device))
  })
}

data DeviceQuery is http.Query { from: Text = "", limit: PageSize = paging.default_size }

data DeviceList { devices: List<DeviceView>, next: Text? }
DeviceList is Json { writes_null = true }

fn list(_: SignedIn<Text>, request: Request, sent: DeviceQuery) -> DeviceList {
  query.refuse_unknown_names(request, query.names_in<DeviceQuery>)
  last = Listing.devices.last_key(sent.from)
  database.read(request, state => {
    page =
      state.devices.all().after(last).page("", sent.limit, (name, row) => some(view(name, row)))
    DeviceList { devices: page.items, next: Listing.devices.next(page, device => device.name) }
  })
}

fn show(_: SignedIn<Text>, request: Request, name: Label) -> DeviceView {
  database.read(request, state => view(name, state.device(name)))
}

fn remove(staff: LabStaff, request: Request, name: Label) -> Response {
  query.refuse_unknown_names(request, [])
  database.write(request, staff.caller, (state, _) => {
    _ = state.device(name)
    state.devices.remove(name)
    http.empty(204)
  })
}
