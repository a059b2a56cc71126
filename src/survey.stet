// What all of a token's files hold right now.
import ./phases { Holdings, Obstacle, Receiver, Step }
import ./settings_file { SettingsFile }
import ./token_map { Group, Service, TokenMap }

pub data Survey { holdings: Holdings, callers: List<SettingsFile>, receivers: List<SettingsFile> }

pub fn inspect(map: TokenMap, group: Group) -> Survey {
  claim if succeeds {
    are_files_of(result.callers, group.callers) and are_files_of(result.receivers, group.receivers)
  }

  callers = read_all(group.callers)
  receivers = read_all(group.receivers)
  holdings = Holdings {
    callers: callers.map(file => file.presented()),
    receivers: receivers.map(file => Receiver {
      listed: file.tokens,
      needed_by_others: read_all(map.other_callers(group, file.service))
        .map(other => other.presented()),
    }),
  }

  Survey { holdings, callers, receivers }
}

fn read_all(services: [Service]) -> List<SettingsFile> {
  claim if succeeds { are_files_of(result, services) }

  services.map(service => settings_file.read(service))
}

pub spec fn are_files_of(files: [SettingsFile], services: [Service]) -> Bool {
  files.size == services.size and every at, file in files { file.service == services[at] }
}

// A line for each receiver that doesn't list a caller's token.
pub fn Survey.lockouts(self) -> List<Text> {
  @holdings.lockouts().map(((caller, receiver)) => {
    "{@receivers[receiver].service.label} doesn't list the token in {@callers[caller].service.label}"
  })
}

pub fn Survey.file_for(self, step: Step) -> read SettingsFile {
  match step {
    :add(receiver) | :withdraw(receiver) => @receivers[receiver]
    :switch(caller) => @callers[caller]
  }
}

pub fn Survey.explain(self, obstacle: Obstacle) -> Text {
  match obstacle {
    :new_token_missing(at) => "{@receivers[at].service.label} no longer lists the new token"
    :unknown_token(at) => "{@callers[at].service.label} has neither the old token nor the new one"
    :not_switched(at) => "{@callers[at].service.label} no longer has the new token"
    :still_needed(at) =>
      "another token's caller presents the same old token to {@receivers[at].service.label}"
  }
}
