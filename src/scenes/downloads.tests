// Scenes of downloading a piece, and of resuming that.
import tasks
import server/scenarios { Reply, TestClient, kill, power_loss, start }
import ./callers { machine, tester, with_server }
import ./steps { new_build, publish }

with scenarios

type PieceEvent = replaced | removed_and_sent | published | restarted
type BytesKept = Int where 1 <= it <= 9

// Starts a draft whose base has the ten digits, and returns the paths of both.
fn draft_of_digits() -> (Text, Text) {
  build = new_build("1")
  path = "{build}/pieces/base.apk"
  expect machine().put(path, "0123456789", :text).status() == 201
  (build, path)
}

fn asking_for(range: Str) -> TestClient { tester().with_header("range", "bytes={range}") }

fn resuming(range: Str, etag: Str) -> TestClient { asking_for(range).with_header("if-range", etag) }

// All of a reply but its date, with the headers in a fixed order.
fn essence(reply: Reply) -> (Int, List<Text>, Text) {
  headers = reply.header_text.lines().filter(line => not line.starts_with("date:"))
  (reply.status(), headers.map(line => "{line}").sorted(), reply.body)
}

fn expect_part(reply: Reply, body: Str, range: Str) {
  expect reply.status() == 206 and reply.body == body
  expect reply.header("content-range") == "bytes {range}"
}

// Resumes a download that broke off after `kept` bytes of the reply `first`. Returns whether the
// server went on from there, in which case the file has to be just what `first` would have been.
fn is_resumed(client: TestClient, path: Str, first: Reply, kept: Int) -> Bool {
  rest = client.with_header("range", "bytes={kept}-").get(path)
  if rest.status() != 206 {
    expect essence(rest) == essence(tester().get(path))
    return false
  }

  expect "{first.body[..kept]}{rest.body}" == first.body
  true
}

test "a download that began on a draft isn't resumed from the piece that replaced it" {
  with_server(() => {
    (build, path) = draft_of_digits()
    old_etag = tester().get(path).header("etag")
    expect_part(resuming("4-", old_etag).get(path), "456789", "4-9/10")
    early = asking_for("4-").get(path)
    expect early.status() == 200 and early.body == "0123456789"

    expect machine().put(path, "abcdefghij", :text).status() == 200
    new_etag = tester().get(path).header("etag")
    expect publish(build).status() == 200
    for is_restarted in [false, true] {
      if is_restarted {
        kill()
        start([])
      }

      whole = tester().get(path)
      expect whole.status() == 200 and whole.body == "abcdefghij"
      expect whole.header("etag") == new_etag
      expect essence(resuming("4-", old_etag).get(path)) == essence(whole)
      for range in ["4-", "-3", "10-"] {
        expect essence(asking_for(range).get(path)) == essence(whole)
      }

      expect_part(resuming("4-", new_etag).get(path), "efghij", "4-9/10")
      expect_part(resuming("-3", new_etag).get(path), "hij", "7-9/10")
      expect resuming("10-", new_etag).get(path).status() == 416
    }
  })
}

test "publishing changes no answer to a download, and a Range with no If-Range changes none" {
  with_server(() => {
    (build, path) = draft_of_digits()
    (method, etag) = (each("GET", "HEAD"), tester().get(path).header("etag"))
    var clients: List<TestClient> = [tester()]
    for name in ["if-range", "if-match", "if-none-match"] {
      for value in [etag, `"other"`, "W/{etag}", "Mon, 01 Mar 2027 09:00:00 GMT"] {
        clients.push(tester().with_header(name, value))
        if name == "if-range" { clients.push(resuming("4-", value)) }
      }
    }

    ranges = ["0-", "4-", "9-", "10-", "2-5", "5-2", "4-99", "-3", "-0", "-99", "0-1,4-5", "x"]
    for range in ranges { clients += [resuming(range, etag), asking_for(range)] }

    expected = clients.map(client => essence(client.call(method, path, "")))
    expect publish(build).status() == 200
    for i, client in clients { expect essence(client.call(method, path, "")) == expected[i] }

    whole = essence(tester().call(method, path, ""))
    for range in ranges {
      expect essence(asking_for(range).call(method, path, "")) == whole
    }
  })
}

test "whatever has happened to a piece, a download is resumed just from the version that it began" (
  events: [PieceEvent; 6],
  kept: BytesKept,
) {
  with_server(() => {
    (build, path) = draft_of_digits()
    var begun: List<Reply> = [tester().get(path)]
    for i, event in events {
      contents = "{Char(u8('a') + u8(i))}".repeat(10)
      match event {
        :replaced => _ = machine().put(path, contents, :text)
        :removed_and_sent => {
          _ = machine().delete(path)
          _ = machine().put(path, contents, :text)
        }
        :published => expect publish(build).status() == 200
        :restarted => {
          power_loss()
          start([])
        }
      }

      now = tester().get(path)
      expect now.status() == 200
      begun.push(now)
      for first in begun {
        careful = tester().with_header("if-range", first.header("etag"))
        expect is_resumed(careful, path, first, kept) == (first.body == now.body)
        expect not is_resumed(tester(), path, first, kept)
      }
    }
  })
}

test "a download that's resumed while its piece is replaced and published has just one version" {
  with_server(() => {
    (build, path) = draft_of_digits()
    client = each(asking_for("4-"), resuming("4-", tester().get(path).header("etag")))
    (replies, _) = simulate(only: [], () => {
      tasks.all(
        () => List.filled_by(8, _ => client.get(path)),
        () => {
          expect machine().put(path, "abcdefghij", :text).status() == 200
          expect publish(build).status() == 200
        },
      )
    })

    // The old file can go between a request's finding it and opening it. That one is told to try
    // again, and those after it get the new piece.
    overtaken = replies.find_where(rest => rest.status() == 503) else replies.size
    for i, rest in replies {
      if i < overtaken {
        expect (rest.status(), rest.body) is (206, "456789") | (200, "0123456789" | "abcdefghij")
      } else if i == overtaken {
        expect rest.header("retry-after") == "1"
      } else {
        expect rest.status() == 200 and rest.body == "abcdefghij"
      }
    }
  })
}

test "an If-Range that isn't UTF-8 is refused" {
  with_server(() => {
    (_, path) = draft_of_digits()
    head = "GET {path} HTTP/1.1\r\nhost: 127.0.0.1\r\nrange: bytes=4-\r\n"
      + "authorization: Bearer [REDACTED]\r\nif-range: "

    // A TestClient's headers are text, so this writes the request and reads the reply as bytes.
    raw = scenarios.write_bytes("tester", concat([head, [u8(0xFF)], "\r\n\r\n"]), 1s).bytes()
    expect raw.starts_with("HTTP/1.1 400 ") and raw.contains(`"field":"if-range"`)
  })
}
