import file_details
import system { FakeDisk }
import ./helpers { entry, map_of }

with Fs, Disk, FileInfo, FileControl = FakeDisk.new()

fn loaded(text: Str) -> TokenMap {
  for name in ["web", "cron", "api"] { Fs.files["etc/{name}"] = [] }
  Fs.files["etc/map.json"] = text.bytes
  load("etc/map.json")
}

fn refusal(text: Str) -> Text {
  _ = loaded(text) catch e { return e.message }
  "accepted"
}

test "a path starts from the map's folder, unless it's absolute" {
  group = loaded(map_of([entry("t", "web:K", "/srv/gone")])).group("t")
  expect group.callers == [
    Service {
      label: "web (K)",
      spelling: Spelling { file: "web", key: "K" },
      place: Place { file: "/here/etc/web", key: "K" },
      reload: ["reload", "web"],
    },
  ]
  expect group.receivers[0].place == Place { file: "/srv/gone", key: none }
}

test "a list that two tokens share is recognized, however it's spelled" {
  io.make_folders("etc")
  file_details.make_symlink("api", "etc/link")
  spelling = each("api", "./api", "../etc/api", "link")
  map = loaded(map_of([entry("a", "web", "api:K api:L"), entry("b", "cron", "{spelling}:K")]))
  group = map.group("a")
  expect map.other_callers(group, group.receivers[0]).map(caller => caller.label) == ["cron"]
  expect map.other_callers(group, group.receivers[1]) == []
}

test "a caller's setting can't have a second job" {
  expect refusal(map_of([entry("a", "web:K", "api"), entry("b", "./web:K", "api")]))
    == "./web (K) can't present both a and b"
  expect refusal(map_of([entry("a", "web:K", "web:K")]))
    == "web (K) can't be both a caller and a receiver"
  expect refusal(map_of([entry("a", "web:K", "web:L"), entry("b", "web:M", "api")])) == "accepted"
}

test "a mistake in the map is named" {
  good = entry("a", "web:K", "api")
  expect refusal(map_of([entry("a", "", "api")]))
    == "etc/map.json: tokens.a.callers: can't be empty"
  expect refusal(map_of([good.replace("\"key\"", "\"kye\"")]))
    == "etc/map.json: tokens.a.callers[0].kye: line 1: kye isn't allowed here. Did you mean key?"
  expect refusal(map_of([good.replace(`["reload", "web"]`, "[]")]))
    == "etc/map.json: tokens.a.callers[0].reload: needs a program"
  expect refusal(map_of([good, good])) == "etc/map.json: tokens.a: appears twice"
  expect refusal(map_of([entry("../a", "web", "api")]))
    == "\"../a\": a token's name may only have letters, digits, - and _"
}

test "a settings file that's given as the map isn't quoted" {
  expect not refusal(each("K=secret", "secret", "\"secret\"", `{"K": "secret"}`)).contains("secret")
}

test "nor is a JSON file whose names are tokens" {
  expect refusal(each(`{"secret": "web"}`, `{"tokens": {"secret": "web"}}`))
    == "etc/map.json: it isn't a map, since it names no reload check"
}

test "a setting can't get a second job by being named with its export" {
  key = each("export K", "export  K", `export\tK`)
  second = entry("b", "web:L", "api").replace(`"L"`, "\"{key}\"")
  expect refusal(map_of([entry("a", "web:K", "api"), second]))
    == "etc/map.json: tokens.b.callers[0].key: should leave out the export"
  expect refusal(map_of([entry("a", "web:export", "api:exports")])) == "accepted"
}

table Wrapper | before: Str    | after: Str {
  list        | "["            | "]"
  tokens      | `{"tokens": `  | "}"
  callers     | `{"callers": ` | "}"
  secret      | `{"secret": `  | "}"
  repeated    | `{"secret": `  | `, "secret": 1}`
  unclosed    | `{"secret": `  | ""
}

test "no part of another program's JSON is quoted" (wrappers: List<Wrapper>) {
  var text = each(`"secret"`, "secret", "\{}")
  for wrapper in wrappers { text = "{wrapper.before}{text}{wrapper.after}" }
  expect not refusal(text).contains("secret")
}

test "a map is refused just if every user may write its real file" {
  _ = loaded(map_of([entry("a", "web", "api")]))
  file_details.make_symlink("etc/map.json", "link")
  for mode in 0o400..=0o777 {  // Those that let its owner read it.
    file_details.chmod("etc/map.json", mode)
    if mode % 8 is 2 | 3 | 6 | 7 {
      expect load("link") fails Problem {
        message: "link: every user may write /here/etc/map.json (try chmod o-w)",
        details: [],
      }
    } else {
      expect load("link").groups.size == 1
    }
  }
}
