# App Pieces for Test Devices

This HTTP service stores each build of a mobile app as separate files, and tells a tester which of
them to install on a given lab device. A phone then gets the code for its own processor, the pictures
for its screen and the text in its languages, and nothing that it can't use. If a device can't run a
build, the tester is told why.

Three kinds of caller use it. *Lab staff* register each device's *profile*, which gives its processor
types, screen density, languages, OS version and hardware. *Build machines* upload builds. *Testers*
pick a build and a device, and download what fits.

## What a build is made of
- A **build** is one version of one app.
- A **module** is a part of the app that's installed whole or not at all. Every build has the module
  **base**, which every install needs. Any others are optional **features**, such as payments.
- A **piece** is one uploaded file. Each module has one **main piece**. It may have others, each of
  which is for one processor type, one screen density or one language.
- A build starts as a **draft**, whose pieces can still change. Once they've all arrived, the build
  machine **publishes** it, and after that it never changes.
- A **download list**, or just a list, names the pieces of a published build that one device should install.
- A **report** looks at one build across the whole lab. It shows the devices that can't run the build,
  the pieces that no device would get, and the devices that would get identical installs.

## An example
You need `stet`, and curl 7.82 or later. First build the program, in the project's top folder:

    stet build

Then start it, with a name and a token for each kind of caller. It keeps its data in the folder data/.

    export BUILD_TOKENS=ci:[REDACTED]
    export LAB_TOKENS=lena:[REDACTED]
    export TESTER_TOKENS=tom:[REDACTED]
    tmp/main

Run the rest in a second terminal. It expects a server that has no builds yet.

    url=http://127.0.0.1:8080
    ci='Authorization: Bearer [REDACTED]'
    lab='Authorization: Bearer [REDACTED]'
    tester='Authorization: Bearer [REDACTED]'

Lab staff register a phone. The processor type that it prefers comes first.

    curl -X PUT $url/devices/pixel -H "$lab" --json '{"processors": ["arm64-v8a", "armeabi-v7a"],
      "density": 420, "languages": ["fr-CA", "en"], "os_version": 34, "hardware": ["camera"]}'

A build machine starts a draft, uploads its pieces, and publishes it. Each upload's query says what the
piece is for. This build has two features: pay needs NFC, and cart can't work without pay.

    id=$(curl $url/builds -H "$ci" --json '{"app": "maps", "version": "1.0"}' | cut -d'"' -f4)
    upload() { echo "sample bytes" | curl -T - "$url/builds/$id/pieces/$1" -H "$ci"; }
    upload 'base.apk?min_os=26&needs=processor'
    upload 'arm64.apk?processor=arm64-v8a'
    upload 'armv7.apk?processor=armeabi-v7a'
    upload 'xxhdpi.apk?density=480'
    upload 'fr.apk?language=fr'
    upload 'pay.apk?module=pay&hardware=nfc'
    upload 'cart.apk?module=cart&depends_on=pay'
    curl $url/builds/$id/publish -H "$ci" --json '{"pieces": ["base.apk", "arm64.apk",
      "armv7.apk", "xxhdpi.apk", "fr.apk", "pay.apk", "cart.apk"]}'

A tester asks for the phone's download list, and downloads a piece from it.

    curl $url/builds/$id/installs/pixel -H "$tester"
    curl $url/builds/$id/pieces/base.apk -H "$tester"

The list has base.apk, arm64.apk, xxhdpi.apk and fr.apk. Its `left_out` explains the two features: "cart
can't work without pay", and "pay needs nfc, which the device lacks". The build's report shows that no
device in the lab would get armv7.apk, cart.apk or pay.apk:

    curl $url/builds/$id/report -H "$tester"

A tester can insist on a feature by naming it in `with`. This phone can't have cart, so the first request
gets a 409 that says why, and the report has the phone in `cannot_run`.

    curl "$url/builds/$id/installs/pixel?with=cart" -H "$tester"
    curl "$url/builds/$id/report?with=cart" -H "$tester"

Once the phone has NFC, it can get both features. `only` asks for the smallest install on which to test
a feature, so this list has pay and leaves out cart.

    curl -X PUT $url/devices/pixel -H "$lab" --json '{"processors": ["arm64-v8a", "armeabi-v7a"],
      "density": 420, "languages": ["fr-CA", "en"], "os_version": 34, "hardware": ["nfc"]}'
    curl "$url/builds/$id/installs/pixel?only=pay" -H "$tester"

## Running it for a lab
Each of `BUILD_TOKENS`, `LAB_TOKENS` and `TESTER_TOKENS` is a list of `name:token` pairs, separated by
commas. Use long random tokens in place of the example's. The server won't start unless all three lists
are set, and no name or token is in two of them.

The server listens on `HOST` and `PORT`, which are 127.0.0.1 and 8080 unless you set them, and keeps its
data in the folder that `DATA` names. If callers reach it by a host name, list that in `HOSTS`. It speaks
plain HTTP, so put TLS in front of it.

It holds up to about 1 KB in memory for each piece. It counts as full at three quarters of `STET_MEMORY`,
which is the machine's memory unless you set it. Keep that at least eight times the program's size, or
a full server may answer 503 in place of 507.

## Routes
| Route | Who | What it does |
|-|-|-|
| `PUT /devices/NAME`, `DELETE /devices/NAME` | lab staff | Registers, replaces or removes a profile |
| `GET /devices`, `GET /devices/NAME` | any token | Lists devices, or shows one |
| `POST /builds` | build machine | Starts a draft. An app can have one build of each version |
| `PUT /builds/ID/pieces/NAME`, `DELETE` the same | build machine | Uploads, replaces or removes a draft's piece |
| `POST /builds/ID/publish` | build machine | Freezes the build, unless its pieces aren't the named ones, or a module lacks its main piece, one that it `needs` or a feature that it `depends_on` |
| `DELETE /builds/ID` | build machine | Deletes a build with all of its pieces |
| `GET /builds?app=&version=`, `GET /builds/ID` | any token | Lists builds, newest first, or shows one |
| `GET /builds/ID/pieces`, `GET /builds/ID/pieces/NAME` | any token | Lists the pieces, or downloads one |
| `GET /builds/ID/installs/DEVICE?with=FEATURE&without=FEATURE`, or `?only=FEATURE` | any token | Gives the download list of a published build |
| `GET /builds/ID/report?with=FEATURE&without=FEATURE`, or `?only=FEATURE` | any token | Gives `cannot_run`, `unused_pieces` and `identical_installs`, for the lists that the same query gives |
| `GET /healthz` | anyone | Says that the server is up |

A request that changes something gets 400 `unknown_name`, and changes nothing, if its query has a name
that the route doesn't know. Of those requests, only an upload takes any.

The lists of devices and builds come in pages: pass `limit` (up to 200), and the last page's `next`
as `from`, until `next` is null. An empty `from` asks for the first page, and any other gets 400.

An error is `{"error": CODE, "message": TEXT}`. A download list has `processor`, `total_size`,
`left_out`, and `pieces`, each with its `url`, `size` and `sha256`. In its place, a device that can't
run the build gets a 409:

    {"error": "cannot_install", "message": "the device can't run this build",
     "reasons": [{"module": "base", "code": "no_code", "message": "base has no code for x86"}]}

If the device can run the base, and is refused for a feature that the tester insists on, the `message`
is "the device can't get every feature that was asked for".

## A piece's conditions
An upload's query says which module the piece belongs to, and what it's for. A module has at most one
piece for each processor type, density and language, and a second by another name gets 409 `slot_taken`.

| Name | Meaning |
|-|-|
| `module` | The feature that the piece belongs to, or `base`, which is the default |
| `processor`, `density` or `language` | What the piece is for, as in `x86_64`, `480` (dpi) or `pt-BR`. A piece has at most one of these, and one with none is the main piece |
| `min_os`, `hardware` | On a main piece: the OS version and the hardware that the whole module asks for |
| `needs` | On a main piece: `processor`, `density` or `language`, if the module can't work without such a piece |
| `depends_on` | On a feature's main piece: another feature that it can't work without. It may name up to 16, but not `base` |
| `sha256` | If it's given, the upload has to match it |

`hardware`, `needs`, `depends_on`, `with`, `without` and `only` can be repeated.

Features may be uploaded in any order, and may depend on each other in a circle. Every main piece
shows its `depends_on`, with each name once and in byte order. A build is `incomplete` while a feature
depends on one that has no piece, and its report has that dependency off every list:

    {"module": "cart", "code": "no_dependency", "message": "cart can't work without pay"}

An upload with exactly a stored piece's name replaces it, if both are in one module and are for the same
processor type, density or language, or both are its main piece. A main piece's conditions may change.
Any other upload by that name gets 409 `name_taken`, and changes nothing. So does a new name that differs
from another piece's only in case, since the two would be one file on macOS and Windows.

## Publishing
Name all of the build's pieces when you publish it, as the example does. The body has 1 to 5,000
names in any order, and a repeat counts once. Unless they're exactly the stored pieces, nothing
changes and you get a 409, even if the build is already published or is also `incomplete`. Both of
its lists are in byte order:

    {"error": "wrong_pieces", "message": "the build's pieces aren't the ones that were named",
     "missing": ["arm64.apk"], "unexpected": ["fr.apk"]}

Any other body, or any name in the query, is refused and publishes nothing.

With no body, publishing freezes whatever is stored. **That can miss a piece whose upload was lost
or is still arriving,** and a phone may then get a list with no native code. `needs` only notices
when a module has no piece at all of that kind.

## How a list is chosen
A module *suits* a device if the device has the OS version and the hardware that its main piece asks for,
and the module has each kind of piece that it `needs`. If it needs a language, that has to be one of the
device's. A module *runs on* a processor type if it has code for that type, or has no native code at all.
A tester may name features to insist on in `with`, and features to leave out in `without`.

1. The base has to suit the device and run on one of its processor types, or there's an explanation and
   no list.
2. A feature is a candidate if it suits the device, shares one of the device's processor types with
   the base, and isn't named in `without`. Any other is left out whole, and `left_out` says why.
3. A processor type gives a feature if that and all that it depends on, directly or through others,
   are candidates that run on the type. So a circle comes or goes as one.
4. Of the device's types that the base runs on, the one that gives the most features named in `with`
   is chosen. A tie goes to the most features in all, and then to the one that the device prefers. The
   features that it gives are included, and any other is left out whole. A candidate that doesn't run
   on it has one `no_code` reason, which names the chosen type. After its other reasons, a feature has
   a `no_dependency` for each name in its `depends_on` that's off the list, in byte order. But one
   that's named in `without` has just `unwanted`.
5. If a feature named in `with` isn't included, there's a 409 `cannot_install` and no list. Its reasons
   are what `left_out` would have said of the named features and all that they depend on, directly or
   not. `with` overrides no condition and no `without`, and naming a feature in both gives 400.
6. Each included module gives its main piece, its code for that processor, and one density: the
   lowest that's at least the screen's, or else the highest. It also gives each of the device's
   languages, and the wider ones that each begins with, so `pt-BR` gets `pt-BR` and `pt`.

## Languages
A device never gets a narrower language than it lists, so one that lists only `pt` doesn't get `pt-BR`.

If the second part of a device's language is four letters, that's its script, and the device also uses
the tag without it. So `zh-Hant-TW` gets `zh-TW`, as well as `zh-Hant-TW`, `zh-Hant` and `zh`. This
counts for `needs=language` too. A script is never guessed or added, so a device that lists only
`zh-TW` doesn't get `zh-Hant` or `zh-Hant-TW`.

As a tag's first part, `iw` and `he` are one language when pieces are chosen, and so are `in` and `id`,
and `ji` and `yi`. Each is still stored and shown as it was sent, so a module may have both, and then gives
both. In an upload or a profile, a second part that's `r` and two letters loses its `r`, so `pt-rBR` is
stored as `pt-br`. No other spellings are matched.

## A small install
`only=FEATURE` asks for the smallest install on which to test the named features: the base, those
features, and all that they depend on, directly or through others. The list is chosen as if they were
named in `with`, and every feature that they can do without were named in `without`. So each of those
has just the reason `unwanted`, and has no say in the processor type.

`only=base` gives the base alone, and changes nothing beside other names. Any other name that isn't one
of the build's features gets 400 `no_such_feature`. An empty value gets 400, and so does `only` together
with `with` or `without`.

## Resuming a download
A `Range` counts only with an `If-Range` that has the piece's `etag`, whether the build is a draft or
published. With no `If-Range`, or any other, you get 200 and the whole piece. But an `If-Range` that's
sent twice, or isn't UTF-8, gets 400. A piece keeps its `etag` through publishing and a restart, and gets
a new one when it's replaced.

So keep the first try's `etag`. With `url`, `id` and `tester` as in the example:

    # Start a download. An older file goes first, so that it's never paired with the new etag.
    rm -f base.apk
    curl -f $url/builds/$id/pieces/base.apk -H "$tester" -o base.apk --etag-save base.etag

If that breaks off, run this, as many times as it takes:

    # Resume it.
    curl -f $url/builds/$id/pieces/base.apk -H "$tester" -o base.apk -C - -H "If-Range: $(cat base.etag)"

- `curl -C -` alone fails with exit 33, and leaves the file as it was.
- Exit 33 with the kept `etag` means that the piece was replaced, so you must start again.
- Exit 22 is an HTTP error, which curl shows. 416 means that you already have the whole piece.
- At the end, compare `sha256sum base.apk` with the piece's `sha256`. If a replacement has exactly as many
  bytes as you already have, curl takes the download to be finished, and exits with 0 without adding any.

## Limits to know of
- Of overlapping uploads of one piece, the last to finish wins. Uploads ignore `If-Match` and
  `If-None-Match`.
- Names that Windows can't keep, such as `CON` and `a.apk.`, are allowed.
- A full or busy server may refuse publishing and large answers. On a disk that stays full, it may refuse
  deleting too.
- A piece whose file is lost is still listed, and its download gets 503, so the data needs a backup.

## What's proved, and what's tested
The program's promises are kept in three ways. Some are *proved*: the compiler has shown that they hold for
every build and device. Some are *checked* by the server each time that it saves a change. The rest are
only *tested*, on examples and random inputs. `stet prove --thorough` runs the proofs, and
`stet test --thorough --scripts` runs the tests.

### Proved
**A download list has the right pieces.**
- It has exactly one base.
- Its pieces are chosen from all that the build has, and from no other build. Each link, size and hash
  on it belongs to that build.
- Its processor type, its features and its pieces are just those that "How a list is chosen" describes.
  So every piece fits the device, none comes twice, and no uploaded piece that the device should get is
  missing. Languages are matched as "Languages" describes.
- All of its native code is for one processor type, which the list names. If some types would lose the
  device no feature, it's the one of those that the device prefers.
- It never has a feature without all that the feature depends on.
- It has every feature that the tester named in `with` or `only`. With `only`, it has no others, apart from
  those that they depend on.

**A tester is told why something is missing.**
- Each feature that's off a list has at least one reason in `left_out`, and all of its reasons are there.
  If the tester left it out, by `without` or by `only`, its one reason is `unwanted`.
- A device that can't run the base is told everything that's in the way of that, and nothing else.
- A device that can run the base gets a list, unless no processor type could give it all the features that
  the tester insists on. That's the same for `only` as for `with`. The refusal then has at least one reason,
  and has just the reasons about those features and what they depend on.
- No reason is given twice.

**A sensible question gets an answer.**
- A well-formed choice of features is refused in just three cases: it names something that isn't one of the
  build's features (though `only=base` is allowed), it has a feature in both `with` and `without`, or it
  has `only` beside either of those.
- For any other choice, a published build has a list or an explanation for every registered device, and
  every build has a report. A draft never gives a list.

**A report agrees with the lists that the same query gives.**
- `cannot_run` has just the devices that would be refused, each with its first ten reasons and their full count.
- `unused_pieces` has just the pieces that are on no device's list.
- Two devices share a group in `identical_installs` just when their lists have the same pieces.
- `is_published` and `device_count` are right.

**A build is what its machine meant it to be.**
- Reading a piece's conditions from its upload's query drops none and adds none.
- A build that's published by naming its pieces has pieces of exactly those names. The error `wrong_pieces`
  is given just when the names differ. It lists just the ones that do, and nothing changes.
- A published build never changes, though it can be deleted.
- When a build is deleted, all of its pieces are removed or marked for removal, and no one change removes
  more than 50.
- No request writes to the store or uploads a file until its query has passed the check for unknown names.
  That covers `database.write` and `attachments.receive`, which are how the routes save. Which names the
  check refuses is only tested.

### What the proofs don't cover
- Nothing looks inside a piece, so the proofs know a build only by the names and conditions that were
  uploaded. If a module's native code was never uploaded, a list can still lack it, as "Publishing" warns.
- The proofs trust the store to keep its tables. They begin once a request has been read, and end before
  the answer is put into words and written as JSON.
- They don't rule out a panic, a request that runs out of time or memory, or one that a busy server
  turns away.

### Checked on every change
The server refuses to save a change that would break one of these rules.
- Only lab staff change devices, and only build machines change builds. The service itself may remove a
  deleted build's pieces.
- No module has two pieces for the same thing.
- A piece that's replaced stays in its module, and is still for the same thing.
- No new piece's name differs only in case from another's in its build. The search for such a name is proved.
- There are at most 2,000 devices and 100,000 builds. A build has at most 5,000 pieces, 200 modules and
  32 GiB, and a piece at most 4 GiB.

### Only tested
**The way from a request to its answer.** src/served.tests sends random builds and labs to the real server,
and compares its lists, reports and refusals to publish with those of a slow, plain version of the rules.
That and the other tests cover these things:
- Each caller's token gives them the right role.
- A valid request is answered, and the answer is written whole. Profiles and pieces are stored as they were
  sent, and a piece is shown with its own module and conditions. A list names the right device.
- Language tags, including `pt-rBR`, are read correctly.
- Errors and reasons have the right codes and wording. Reasons and names come in the right order, and a
  report or `wrong_pieces` lists nothing twice. An upload that has several faults is told of the right one.
- A query is refused if it has an unknown name, an empty value or a bad `from`. A `depends_on` is refused if it
  names the base, its own feature or too many others.
- The pages of devices or builds have each one once.
- Publishing is refused as `incomplete` just when a module lacks a piece or a dependency. The search for
  what's lacking is proved.

**Files, races and crashes.**
- A download has the bytes that were uploaded, or the range of them that was asked for.
- A piece's `etag` resumes its download, and a resumed download never joins two versions of a piece. Both
  are tried after random replacements, publishing and restarts, and the second in a race too.
- Uploading, publishing and deleting are tried in races, and uploading and deleting in crashes too.
- A deleted build's pieces do get removed, and a server whose memory is full can delete its largest builds.

**Sizes, and this page.**
- test/largest.stet runs the most pieces, devices and dependencies through the built server.
- The usual tests announce uploads at the limits of 4 GiB and 32 GiB without sending them. slow/quota.sh
  really fills a build. It needs 40 GiB of free disk, so run it by hand.
- test/example.sh runs this page's example, and test/resume.sh runs its commands for resuming, on a piece of
  100 MiB.

Any other behavior that this page or NOTES.md describes is only tested too.
