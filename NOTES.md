# Notes

## Open question
- Is 400 right for a download whose `If-Range` is sent twice, or isn't UTF-8? You asked for 200 with any
  `If-Range` but the `etag`. The one documented way to send a piece refuses these as malformed, and has no
  setting for it. They get no part of the piece, so rule 16 holds.

## Rules that must always hold
1. My download list has exactly one base.
2. Every piece on my list is from the build that I picked, and a published build never changes.
3. All the native code on my list is for one processor type. Of those that the base runs on, it's the
   one that gives my device the most features that I insist on, and then the most in all. My device's
   preference settles a tie.
4. If a piece that I need is missing, I'm told what, and I never get part of a list.
5. I get just the pieces that fit my device's hardware and languages, in either spelling.
6. A report agrees with the lists that the same query would really give.
7. Only build machines change builds, and only lab staff change devices. A deleted build's pieces
   briefly outlast it. Only a build machine, or the service with no caller, may remove them or put
   that off.
8. When I name the pieces and publishing succeeds, the build has exactly those.
9. A device that can run a published build's base gets a list, unless I insist on a feature.
10. No upload, even in a race, makes a new pair of names in a build that differ only in case.
11. No list has a feature without all that it depends on, and no feature goes missing without a reason.
12. When I insist on features, by `with` or `only`, my list has them all, or I get an explanation. If
    my device can run the base, I'm refused only if no processor type could give me them all.
13. With `only`, I download no feature that my test can do without: just those that I named, and all
    that they depend on, directly or through others.
14. No upload, even in a race, changes a stored piece's module or what it's for.
15. A request changes nothing unless its whole query is understood.
16. A download that I resume never joins two versions of a piece.
17. With a piece's `etag`, I can resume its download, from a draft or a published build.

## Other rules
- The limits are 2,000 devices, 100,000 builds, and in one build 5,000 pieces and 200 modules (409).
  A piece may have 4 GiB (413), and a build 32 GiB (403). Nothing is deleted by itself.
- A build's uploads that are still arriving may add up to 32 GiB too. One past that gets 503, and can
  be sent again later.
- A device lists 1 to 16 processor types, 1 to 32 languages and up to 500 kinds of hardware, and its
  density is 1 to 10,000. A main piece asks for up to 16 kinds of hardware.
- A name has 1 to 100 letters, digits, dots, dashes or underscores, and starts with a letter or digit.
  Those of processor types, hardware and modules have no capitals, and have to match exactly. No
  processor type is taken to run another's code, so a profile lists all that the device can run.
- An upload gets `name_taken` only if nothing else is wrong with it, so `slot_taken`, the limits and
  the quota come first. But a server whose memory is full says `name_taken`, and not 507.
- A build that already has two names that differ only in case keeps both, on its lists too, and either
  can be replaced or removed while it's a draft.
- A language tag may be in any case and use `_`, and is shown in lower case. A device that lists only
  `pt` doesn't get `pt-BR`.
- `iw` and `he` are one language only when pieces are chosen, so neither's piece can replace the other's.
- A tag that's already stored as `pt-rbr` stays so, and isn't `pt-br`. Such a device has to be registered
  again, and such a piece removed and sent again, or its build made anew if it's published.
- A language is a required piece only if its module `needs` one. Otherwise the main piece is taken to
  hold default text.
- Only the base's pieces are always required. A feature that can't work on a device is left out
  whole, and `left_out` is in the order of the features' names.
- `incomplete` gives the base's reasons, and then each feature's in the order of their names, with
  its `no_dependency` ones last. A dependency that has pieces but no main one gives just its own
  `no_main_piece`.
- A refusal for `with` or `only` explains the type that was chosen, and says nothing of the device's
  others. It covers what a named feature depends on through one that's in `without`, too.
- With `only`, what the named features depend on counts among the most features in all. That can only
  matter to a refusal, where it helps to choose the type that's explained.
- Features count in choosing the processor type. If the base has 64-bit and 32-bit code and its one
  feature has only 32-bit, a device that runs both gets 32-bit throughout.
- A main piece is taken to have no native code. A piece has at most one of processor, density and
  language.
- An empty piece is refused, and so is a `with` or `without` that isn't one of the build's features.
  A name that's only in a `depends_on` isn't one yet, for `only` either. `no_such_feature` comes before
  the 400 for a name that's in both, and before the one for `only` beside either.
- An `only` that no feature could be called, such as `Pay`, gets `no_such_feature` too. In `with` or
  `without`, that gets the 400 for a malformed value.
- A request for a report or any list is refused if its query has an unknown name or an empty value, as
  one that changes something is. But an empty `from` asks for the first page. Other reads ignore their
  query.
- A `next` marks a place in its list. It works with any `limit` or filter, after a restart, and after its
  row is deleted.
- A change's `unknown_name` comes after 401 and 403, and before any fault in its JSON body.
- A build is complete when a build machine publishes it, and there are no lists before that.
  An upload that's still arriving when its build is published is refused. Publishing again changes
  nothing.
- The 5,000 names that publishing takes are counted without repeats, and its body may have 1 MiB
  (413). It compares only names, so it doesn't notice that a piece's replacement is still arriving.
- Each upload gives its piece a new `etag`, even if the bytes are the same. Only that exact `etag` makes
  a `Range` count, so a date or a `W/` form doesn't.
- A download that begins just as its piece is replaced may get 503, and can be sent again at once.
- A deleted build's version can be used again, but its id can't, so old links get 404. The room that
  it took comes back shortly afterward.
- An upload gets 507 if the server's memory or disk is full. Deleting builds makes room, but on a disk
  that stays full it may be refused too.
- A report uses the devices as they are now, and works on a draft too. Devices that are refused a list
  receive nothing, and are in no group of identical installs. It shows up to 10 reasons for each, and
  `reason_count`.
- Build machines, lab staff and testers each have tokens, and all three may read everything.
- The server won't start unless all three lists of tokens are set, and no name or token is in two.
