// Says why a reload check failed. A check may print any of the settings, so every token that the
// map or the journal leads to is hidden, and not only the one that's being rotated.
import io
import ./journal { Journal }
import ./phases { Rotation }
import ./problem { Problem }
import ./reload { Failure }
import ./survey { Survey }
import ./syntax
import ./tail { Tail }
import ./token { Token }
import ./token_map { Service, TokenMap }

// `found` is what the files held before the check, which may have changed them since.
pub fn explain(
  failure: Failure,
  map: TokenMap,
  found: Survey,
  rotation: Rotation,
  opened: Journal,
) -> Problem {
  // The rotation's tokens are always among those to hide, and nothing is shown if the search for
  // the others failed.
  claim before Tail.show(_, hidden) {
    hidden.has(rotation.new_token)
      and (every token in rotation.old_tokens { hidden.has(token) })
      and last other_tokens(_, _, _) returned rest
      and every token in rest { hidden.has(token) }
  }

  if failure.output.is_empty() { return Problem { message: failure.message } }
  others = other_tokens(map, found, opened) catch problem {
    reason = "  (its output may have tokens that can't be hidden: {problem.message})"
    return Problem { message: failure.message, details: [reason] }
  }

  tokens = rotation.old_tokens + [rotation.new_token] + others
  Problem { message: failure.message, details: failure.output.show(tokens) }
}

fn other_tokens(map: TokenMap, found: Survey, opened: Journal) -> List<Token> {
  var tokens = List<Token>()
  for name in opened.names() {
    if opened.unfinished(name) is some(other) { tokens += other.old_tokens + [other.new_token] }
  }

  for receiver in found.holdings.receivers { tokens += receiver.needed_by_others }

  // The check may also have moved a link, or changed the map.
  latest = token_map.load(map.source) catch _ { map }
  before = Map.of(found.callers + found.receivers, file => (file.service.place.file, file))
  for place, service in Map.of(map.services() + latest.services(), each => (each.place, each)) {
    if before.get(place.file) is some(file) {
      tokens += syntax.possible_tokens(file.contents(), place.key)
    }

    tokens += read_possible_tokens(service)
  }

  tokens
}

// What may be a token in the service's file, even one that `settings_file.read` refuses.
fn read_possible_tokens(service: Service) -> List<Token> {
  claim never uses files except [files.read]

  path = service.place.path()
  {
    if io.stat(path)?.kind is not some(:file) { return [] }
    syntax.possible_tokens(io.read(path), service.place.key)
  } catch e {
    if e.reason is :missing | :not_folder | :invalid { return [] }
    fail service.problem("{e.reason}")
  }
}
