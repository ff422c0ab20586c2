# Notes

## Rules that must always hold
A rule keeps its number, since package.stet and the commits cite them. 12 is now part of 9, and 17 of 16.

- **1.** My download list has exactly one base.
- **2.** Every piece on my list is from the build that I picked, and a published build never changes.
- **3.** All the native code on my list is for one processor type. Of those that the base runs on, it's the
  one that gives my device the most features that I insist on, and then the most in all. My device's
  preference only settles a tie, so one 32-bit feature can make the whole list 32-bit. With `only`, what
  the named features depend on counts among the most in all. If I'm refused a feature, the reasons are
  about the type that was chosen, and say nothing of my device's others.
- **4.** If a piece that I need is missing, I'm told what, and I never get part of a list.
- **5.** I get just the pieces that fit my device's hardware and languages, in either spelling.
- **6.** A report agrees with the lists that the same query would really give.
- **7.** Only build machines change builds, and only lab staff change devices. A deleted build's pieces
  briefly outlast it. Only a build machine, or the service with no caller, may remove them or put
  that off.
- **8.** When I name the pieces and publishing succeeds, the build has exactly those.
- **9.** If my device can run a published build's base, I get a list, and it has every feature that I insist
  on by `with` or `only`. I get an explanation in its place only if no processor type could give me them all.
- **10.** No upload, even in a race, makes a new pair of names in a build that differ only in case.
- **11.** No list has a feature without all that it depends on, and no feature goes missing without a reason.
- **13.** With `only`, I download no feature that my test can do without: just those that I named, and all
  that they depend on, directly or through others.
- **14.** No upload, even in a race, changes a stored piece's module or what it's for.
- **15.** A request changes nothing unless its whole query is understood.
- **16.** With a piece's `etag`, I can resume its download, from a draft or a published build, and a download
  that I resume never joins two versions of a piece.

## Other rules

### Limits
- The limits are 2,000 devices, 100,000 builds, and in one build 5,000 pieces and 200 modules (409).
  A piece may have 4 GiB (413), and a build 32 GiB (403). Nothing is deleted by itself.
- A build's uploads that are still arriving may add up to 32 GiB too. One past that gets 503, and can
  be sent again later.
- A device lists 1 to 16 processor types, 1 to 32 languages and up to 500 kinds of hardware, and its
  density is 1 to 10,000. A main piece asks for up to 16 kinds of hardware.
- The body that names the pieces to publish may have 1 MiB (413).
- An upload gets 507 if the server's memory or disk is full. Deleting a build makes room, shortly afterward.

### Names and languages
- A name has 1 to 100 letters, digits, dots, dashes or underscores, and starts with a letter or digit.
  Those of processor types, hardware and modules have no capitals, and have to match exactly. No
  processor type is taken to run another's code, so a profile lists all that the device can run.
- A language tag may be in any case and use `_`, and is shown in lower case.
- A device or a piece that an earlier version stored with `pt-rbr` doesn't match `pt-br`. Such a device
  has to be registered again, and such a piece removed and sent again, in a new build if its own is published.

### Builds and their pieces
- An empty piece is refused, and so is an upload that's still arriving when its build is published.
- An upload gets `name_taken` only if nothing else is wrong with it, so `slot_taken`, the limits and
  the quota come first. But a server whose memory is full says `name_taken`, and not 507.
- Publishing again changes nothing. Publishing compares only names, so it doesn't notice that a piece's
  replacement is still arriving.
- `incomplete` gives the base's reasons, and then each feature's in the order of their names, with
  its `no_dependency` ones last. A dependency that has pieces but no main one gives just its own
  `no_main_piece`.
- A replaced piece gets a new `etag` even if its bytes are the same, and the `W/` form of one doesn't count.
- A download that begins just as its piece is replaced may get 503, and can be sent again at once.
- A deleted build's version can be used again, but its id can't, so old links get 404.

### Lists and reports
- A main piece is taken to have no native code, and to hold default text unless its module `needs` a language.
- `left_out` is in the order of the features' names.
- A refusal for `with` covers what a named feature depends on through one that's in `without`, too.
- A report uses the devices as they are now, and works on a draft too. Devices that are refused a list
  receive nothing, and are in no group of identical installs. It shows up to 10 reasons for each, and
  `reason_count`.

### Queries
- A `with` or `without` that isn't one of the build's features gets `no_such_feature`, as an `only` does. A
  name that's only in a `depends_on` isn't a feature yet. This error comes before the 400 for a name that's
  in both, and before the one for `only` beside either.
- An `only` that no feature could be called, such as `Pay`, gets `no_such_feature` too. In `with` or
  `without`, that gets the 400 for a malformed value.
- A request for a report or any list is refused if its query has an unknown name or an empty value, apart
  from an empty `from`. Other reads ignore their query.
- A change's `unknown_name` comes after 401 and 403, and before any fault in its JSON body.
- A `next` marks a place in its list. It works with any `limit` or filter, after a restart, and after its
  row is deleted.
