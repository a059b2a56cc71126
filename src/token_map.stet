// The operator's map of which files present or accept each token.
import file_details
import io
import json { Json }
import system
import ./problem { Problem }

// The map as it's written.
data Written is Json { journal: Word?, tokens: Map<Text, WrittenToken> }
data WrittenToken is Json { callers: WrittenServices, receivers: WrittenServices }
data WrittenService is Json { file: Word, key: Name?, reload: CommandLine }
type WrittenServices = List<WrittenService> where it.size > 0, "can't be empty"
type Word = Text where it.size > 0, "can't be empty"

// "export K" would be a second name for K's line, so we couldn't tell that the two are shared.
type Name = Word where it.words().list() is not ["export", _], "should leave out the export"

pub type CommandLine = List<Text> where it.size > 0, "needs a program"

// Where tokens are kept. `file` has its links resolved, so two spellings of a path compare equal.
pub data Place { file: Text, key: Text? }

// A service's file and key as the map writes them. It stays the same if links or the map are moved.
pub data Spelling { file: Text, key: Text? }

// `label` names the place as the map does, for reports.
pub data Service { label: Text, spelling: Spelling, place: Place, reload: CommandLine }

// The services that share one token.
pub data Group { name: Text, callers: List<Service>, receivers: List<Service> }

// `source` is the map's path as the operator gave it. `file` and `folder` are absolute, and have
// their links resolved. `journal` is absolute too, but its links aren't resolved.
pub data TokenMap { source: Path, file: Path, folder: Path, journal: Path?, groups: List<Group> }

pub fn Service.problem(self, reason: Str) -> Problem { Problem { message: "{@label}: {reason}" } }

pub fn Place.path(self) -> Path { system.any_path(@file) }

pub fn Place.folder(self) -> Path { system.any_path("{@file.cut_last('/').0}/") }

pub fn load(path: Path) -> TokenMap {
  // Every service that the map names is there, in its role, with its key and its whole command.
  claim if succeeds {
    any json.decode_strict<Written>(_, _, _) returned written { has_all_of(result.groups, written) }
  }

  // What's decoded was read from a file that other users couldn't write. It's the open file that's
  // asked, since a link may be moved at any time.
  claim before json.decode_strict<Written>(contents, _, _) {
    last io.File.read_all(opened, _) returned bytes
      and contents == bytes
      and last file_details.metadata_of<io.File>(asked) returned metadata
      and identical(asked, opened)
      and (metadata.mode & 0o002) == 0
  }

  file = io.real_path(path) catch e { fail Problem.of(e) }
  contents = read_unless_open_to_all(path, file) catch io.Error(e) { fail Problem.of(e) }
  written = json.decode_strict<Written>(contents) catch e {
    reason = if e.path.is_empty() {
      "{e}"
    } else if contents.contains("\"reload\"") {
      "{e.path}: {e.reason}"
    } else {
      // This may be a service's own file, and the names in its path may be tokens.
      "it isn't a map, since it names no reload check"
    }

    fail Problem { message: "{path.display()}: {reason}" }
  }

  folder = "{file.cut_last('/').0}/"
  groups = written.tokens.entry_list().map(entry => resolve_group(entry.key, entry.value, folder))
  prove has_all_of(groups, written)
  check_callers(groups)
  TokenMap {
    source: path,
    file: system.any_path(file),
    folder: system.any_path(folder),
    journal: written.journal.map(named => journal_path(named, folder)),
    groups,
  }
}

// A final / or /. is dropped, since it would hide that the journal is a link.
fn journal_path(named: Str, folder: Str) -> Path {
  names = from_folder(named, folder).split('/').filter(name => name != "" and name != ".")
  system.any_path("/{names.join("/")}")
}

fn from_folder(path: Str, folder: Str) -> Text {
  if path.starts_with("/") { "{path}" } else { "{folder}{path}" }
}

pub fn without_links(path: Path) -> Path { system.any_path(io.real_path(path)) }

const others_write = 0o002

// Whoever can write the map chooses what's run.
fn read_unless_open_to_all(path: Path, real_file: Str) -> List<u8> {
  opened = io.open(path)
  contents = opened.read_all()
  if (file_details.metadata_of(opened).mode & others_write) != 0 {
    fail Problem { message: "{path.display()}: every user may write {real_file} (try chmod o-w)" }
  }

  contents
}

fn resolve_group(name: Str, entry: WrittenToken, folder: Str) -> Group {
  claim if succeeds { is_group_for(result, name, entry) }

  if not is_token_name(name) {
    fail Problem { message: "\"{name}\": a token's name may only have letters, digits, - and _" }
  }

  Group {
    name,
    callers: entry.callers.map(service => resolve(service, folder)),
    receivers: entry.receivers.map(service => resolve(service, folder)),
  }
}

spec fn has_all_of(groups: [Group], written: Written) -> Bool {
  groups.size == written.tokens.size and every at, entry in written.tokens.entry_list() {
    is_group_for(groups[at], entry.key, entry.value)
  }
}

spec fn is_group_for(group: Group, name: Str, entry: WrittenToken) -> Bool {
  group.name == name
    and are_as_written(group.callers, entry.callers)
    and are_as_written(group.receivers, entry.receivers)
}

spec fn are_as_written(services: [Service], written: [WrittenService]) -> Bool {
  services.size == written.size
    and every at, service in services { is_as_written(service, written[at]) }
}

spec fn is_as_written(service: Service, written: WrittenService) -> Bool {
  service.reload == written.reload
    and service.place.key == written.key
    and service.spelling.file == written.file
    and service.spelling.key == written.key
}

// The name is also that of the token's journal file.
fn is_token_name(name: Str) -> Bool {
  name.size > 0 and name.bytes.all(byte => byte.is_letter() or byte.is_digit() or byte is '-' | '_')
}

fn resolve(service: WrittenService, folder: Str) -> Service {
  claim if succeeds { is_as_written(result, service) }

  spelled = from_folder(service.file, folder)
  file = io.real_path(system.any_path(spelled)) catch e {
    // A path that we can't follow may lead to a list that another token shares.
    if e.reason is not :missing | :not_folder | :invalid { fail Problem.of(e) }

    // These lead to no file. That's reported when it's read, so as not to hold up the other tokens.
    spelled
  }

  label = if service.key is some(key) { "{service.file} ({key})" } else { "{service.file}" }
  spelling = Spelling { file: service.file, key: service.key }
  Service { label, spelling, place: Place { file, key: service.key }, reload: service.reload }
}

// Switching a caller mustn't change anything that has another job, behind that job's back.
fn check_callers(groups: [Group]) {
  var presents = Map<Place, Text>()
  for group in groups {
    for caller in group.callers {
      first = presents.get_or_insert(caller.place, group.name)
      if first != group.name {
        fail Problem { message: "{caller.label} can't present both {first} and {group.name}" }
      }
    }
  }

  for group in groups {
    if group.receivers.first_where(receiver => presents.has(receiver.place)) is some(receiver) {
      fail Problem { message: "{receiver.label} can't be both a caller and a receiver" }
    }
  }
}

pub fn TokenMap.group(self, name: Str) -> Group {
  claim if succeeds { result.name == name and @groups.has(result) }

  @groups.first_where(group => group.name == name)
    else fail Problem { message: "the map has no token with that name. It has: {@names()}" }
}

// Whether the map writes the two in the same way, wherever their links lead.
pub fn Group.is_written_like(self, other: Group) -> Bool {
  @name == other.name
    and are_alike(@callers, other.callers)
    and are_alike(@receivers, other.receivers)
}

fn are_alike(these: [Service], those: [Service]) -> Bool {
  claim result
    == (these.size == those.size and every at, service in these {
      service.spelling == those[at].spelling and service.reload == those[at].reload
    })

  if these.size != those.size { return false }
  for at, service in these {
    if service.spelling != those[at].spelling or service.reload != those[at].reload { return false }
  }

  true
}

pub fn TokenMap.services(self) -> List<Service> {
  @groups.flat_map(group => group.callers + group.receivers)
}

fn TokenMap.names(self) -> Text { @groups.map(group => group.name).join(", ") }

// The callers of other tokens that this receiver's list has to go on accepting.
pub fn TokenMap.other_callers(self, group: Group, receiver: Service) -> List<Service> {
  claim every caller: Service {
    result.has(caller) == any other in @groups {
      other.name != group.name
        and other.callers.has(caller)
        and any listed in other.receivers { listed.place == receiver.place }
    }
  }

  var callers = List<Service>()
  for other in @groups {
    if other.name != group.name and other.receivers.any(each => each.place == receiver.place) {
      callers.extend(other.callers)
    }
  }

  callers
}
