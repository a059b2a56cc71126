// What all of a token's files hold right now.
import ./phases { Holdings, Receiver, Target }
import ./settings_file { SettingsFile }
import ./token { Token }
import ./token_map { Group, Service, TokenMap }

pub type Survey {
  pub readonly holdings: Holdings,
  pub readonly callers: List<SettingsFile>,
  pub readonly receivers: List<SettingsFile>,
}
  // The holdings are exactly the tokens in these files.
  claim are_presented_by(@holdings.callers, @callers)
  claim @holdings.receivers.size == @receivers.size
    and every at, file in @receivers { @holdings.receivers[at].listed == file.tokens }

pub fn inspect(map: TokenMap, group: Group) -> Survey {
  // Every one of the group's files is read during this call.
  claim if succeeds {
    are_files_of(result.callers, group.callers) and are_files_of(result.receivers, group.receivers)
  }

  claim if succeeds { were_read(result.callers) and were_read(result.receivers) }

  // So is each other token's caller that shares one of its lists, and its token is noted there.
  claim if succeeds {
    every at, service in group.receivers {
      are_tokens_of(
        result.holdings.receivers[at].needed_by_others,
        map.other_callers(group, service),
      )
    }
  }

  callers = read_all(group.callers)
  receivers = read_all(group.receivers)
  holdings = Holdings {
    callers: callers.map(file => file.presented()),
    receivers: receivers.map(file => Receiver {
      listed: file.tokens,
      needed_by_others: read_presented(map.other_callers(group, file.service)),
    }),
  }

  Survey { holdings, callers, receivers }
}

fn read_all(services: [Service]) -> List<SettingsFile> {
  claim if succeeds { are_files_of(result, services) and were_read(result) }

  services.map(service => read_file(service))
}

fn read_presented(callers: [Service]) -> List<Token> {
  claim if succeeds { are_tokens_of(result, callers) }

  callers.map(caller => read_file(caller).presented())
}

fn read_file(service: Service) -> SettingsFile {
  settings_file.read(service) catch refusal { fail service.problem(refusal.reason) }
}

spec fn are_presented_by(tokens: [Token], files: [SettingsFile]) -> Bool {
  tokens.size == files.size and every at, file in files { file.tokens == [tokens[at]] }
}

spec fn were_read(files: [SettingsFile]) -> Bool {
  every file in files {
    any settings_file.read(_) returned read { identical(read, file) }
  }
}

spec fn are_tokens_of(tokens: [Token], callers: [Service]) -> Bool {
  tokens.size == callers.size and every at, caller in callers {
    any settings_file.read(service) returned file {
      service == caller and file.tokens == [tokens[at]]
    }
  }
}

pub spec fn are_files_of(files: [SettingsFile], services: [Service]) -> Bool {
  files.size == services.size and every at, file in files { file.service == services[at] }
}

// A line for each receiver that doesn't list a caller's token.
pub fn Survey.lockouts(self) -> List<Text> {
  @holdings.lockouts().map(((caller, receiver)) => {
    describe_lockout(@callers[caller].service, @receivers[receiver].service)
  })
}

pub fn describe_lockout(caller: Service, receiver: Service) -> Text {
  "{receiver.label} doesn't list the token in {caller.label}"
}

pub fn Survey.file_for(self, target: Target) -> read SettingsFile {
  match target {
    :caller(at) => @callers[at]
    :receiver(at) => @receivers[at]
  }
}
