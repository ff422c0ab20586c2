# Reviews
The owner has settled questions 1 to 14. Those numbered 1, 10, 12 and 13 were mended, and the others
change no behavior. For 7, README.md shows how to resume with `If-Range`. README.md and NOTES.md say what
holds today.

## 2027-01-07, at 07e476d
**No bug found.**

### What I tried, on the built server
- README.md's example, and 25,600 lists and 3,200 reports on random builds, labs and queries. All agreed
  with a model that I wrote outside the project, down to the order of the reasons.
- Empty, repeated, misspelled and oddly encoded queries, names, profiles and bodies, with no token, a
  wrong token and the wrong role.
- Uploads that were cut short, repeated, or overtaken by publishing or deleting. Publishing in a race
  with removals and uploads. Deleting or replacing a piece during its download, and the same bytes in
  two builds.
- Twelve kills or stops while busy, which lost none of some 24,000 acknowledged uploads. Data from before
  `depends_on`, data behind a link, and a second server on the same data. A stored piece or a journal
  that's damaged or cut short gives an error, and never a wrong answer.
- The limits: 100,000 builds, a piece of 4 GiB and one a byte larger, and five shapes of build with 5,000
  pieces on 2,000 devices. The slowest list took 0.13 s, and the slowest report 8 s.
- A full memory, with a restart. I didn't try a full disk, or fill a build's 32 GiB.

### For the owner to decide
I saw each of these, and none breaks a written rule. The likeliest to hurt is first.

1. **Should an upload replace a piece of another module that has the same name?** Upload `base.apk`,
   `arm64.apk?processor=arm64-v8a`, `pay.apk?module=pay` and then
   `arm64.apk?module=pay&processor=arm64-v8a`, as a script would that sends each module's folder by file
   name. The last replaces the base's code, and the only sign is 200 in place of 201. Publishing with all
   four names succeeds, since a repeat counts once. A phone then gets a list with none of the base's
   native code, and no reason. `needs=processor` catches it only if the base has no code left at all.
2. **Should publishing check hashes as well as names?** It can freeze old bytes in two ways. If a
   piece's replacement is still arriving, publishing by name gives 200, the replacement gets 409, and
   testers get the old piece. And if a slow upload of `base.apk` ends after a later one that was already
   acknowledged, the earlier one wins.
3. **Should publishing with no body still be allowed?** With `base.apk` stored and its only native code
   still arriving, it gives 200, and a phone gets `base.apk` alone with no reason. README.md warns of this.
4. **Should a reason be given that wouldn't need mending?** Say `cart` has only armeabi-v7a code and
   depends on `pay`, which needs NFC. With `only=cart`, a phone that runs both ARM types and has no NFC is
   also told "cart has no code for arm64-v8a". NFC alone would get it the list.
5. **Should a list say when it has none of the device's languages?** A device with `zh-TW` and `pt` gets
   neither a `zh-Hant` piece nor a `pt-BR` one, and its list doesn't say so, unless the module has
   `needs=language`. A report does show both as unused.
6. **Should names that Windows can't keep be refused, as those that differ in case are?** One list can
   have both `a.apk` and `a.apk.`, which are one file there, and a piece can be called `CON`.
7. **Do testers need to resume a download with `curl -C -`?** It fails, since a `Range` is ignored without
   `If-Range`. A piece may have 4 GiB.
8. **Should the docs say what else a full or busy server refuses?** With its memory full (`STET_MEMORY`
   160M), publishing got 507, and a large build's report and its list of pieces got 503. Of twelve of the
   largest reports at once, one got 429. These are the server library's limits.

## 2027-01-07, a second review, at 4d3bc18
**No bug found.** The code is the same as above, so I looked where that review didn't.

### What I tried, on the built server
- A full disk, which I imitated by failing the server's writes once its folder reached a set size. It was
  filled by uploads or as if by another program, and the server was stopped or killed while it was full.
  Uploads got 507, reads went on, and deleting a build of 5,000 pieces made room, except as in 9 below.
- A build's whole 32 GiB, as eight pieces of 4 GiB sent at once. A byte more got 403, even after a kill.
  A piece could still be replaced, a download matched its hash, and deleting gave the room back in 10 s.
- Up to 500 uploads, replacements, lists or downloads at once, on a build of 5,000 pieces and a lab of
  2,000 devices. None was refused. Four of the slowest reports that I could make took 11 s together, and
  lists and writes beside them took under 0.2 s.
- 2,000 builds of 60 pieces, each published and downloaded, and most of them deleted. Every byte matched,
  no file was left over, and the server stayed under 30 MB.
- Paging while builds come and go, and across a restart. In a simulation, a clock that's set back.
- Data that's copied, put back from an older copy, missing its journal or its pieces, or has its pieces
  behind a link with `MORE_DATA`.
- Idempotency keys, resuming by `If-Range` before and after a replacement, transfers that take two minutes,
  chunked, compressed, partial and multipart uploads, odd bodies for publishing, and odd lists of tokens.

### For the owner to decide
I saw each of these, and count none as a bug. The numbers go on from the first review's.

9. **Should NOTES.md say that deleting builds can't always make room?** Let another program keep the disk
   full, and kill the server while it removes a deleted build's pieces. After three or four such kills it
   starts read-only, and `DELETE /builds/ID` gets 507 too. Lists and downloads still work, its log says
   "Free 6 MB of disk space", and writes come back half a minute after that's done. This is the server
   library's way of starting. One kill didn't cause it when nothing else took the freed room.
10. **Should a `DELETE` refuse a query that it doesn't know, as uploads and lists do?**
    `DELETE /builds/ID?piece=base.apk` gives 204 and deletes the whole build, even a published one.
    `DELETE /builds/ID/pieces/a64.apk?module=pay` removes the base's piece of that name. Likewise,
    `PUT /devices/NAME?hardware=nfc` registers the device without NFC.
11. **Should a list or a report notice that a piece's file is lost?** With one file gone from the data, as
    after a partial restore, the list is 200 and the report shows nothing wrong. The download gets 503 with
    `Retry-After: 1`, so it looks like a passing fault. A published build can't be sent the piece again,
    so it has to be deleted and made anew. README.md says nothing of backups.
12. **Should Android's own spellings of a language be read, or refused?** `language=pt-rBR`, as in a resource
    folder's name, is accepted, and a device with `pt-BR` doesn't get it. Nor does one with `he` get `iw`.
    As in 5, the list doesn't say so.
13. **Should a bad `from` be refused?** `from=null`, or a `next` that has lost its last letter, gives the
    first page again with 200. A script that sends the last page's `next` as `null` would never end.
14. **Should an upload heed `If-None-Match: *` and `If-Match`?** Both are ignored, and the piece is replaced.
    The first would give a build machine a way to guard against 1.
