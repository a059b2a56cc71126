// The rules of an undo, on plain values: when it may begin, what each step may change, and when.
import ./phases { Holdings, Rotation }
import ./token { Token }
import ./token_map { Service, Spelling }

pub data Reversal {
  // The rotation as the journal is to keep it during the undo.
  rotation: Rotation,
  // What each caller gets back if it's on the new token, in the map's order.
  own_tokens: List<Token?>,
  // A receiver that rejects the new token could never confirm, so none is asked unless it has to
  // be.
  confirms_receivers: Bool,
  // Whether a caller that an earlier run had to switch back is no longer one of this token's.
  has_lost_caller: Bool,
}

pub type Step = confirm(receiver: Size) | switch_back(caller: Size) | withdraw(receiver: Size)

// Why an undo, or one of its steps, would be unsafe.
pub type Obstacle =
  | unknown_token(caller: Size)
  | unknown_origin(caller: Size)
  | old_token_missing(receiver: Size, caller: Size)
  | switched_again(caller: Size)
  | new_token_back(receiver: Size)
  | still_needed(receiver: Size)
  | caller_moved(receiver: Size)

// Fails if the undo has to be refused.
pub fn plan(rotation: Rotation, callers: [Service], holdings: Holdings) -> Reversal {
  require callers.size == holdings.callers.size

  var returning = rotation.returning
  for at, caller in callers {
    if holdings.callers[at] == rotation.new_token { returning.push_unique(caller.spelling) }
  }

  planned = Reversal {
    rotation: Rotation { ..rotation, is_undoing: true, returning },
    own_tokens: callers.map(caller => own_token(rotation, caller.spelling)),
    confirms_receivers: holdings.callers.has(rotation.new_token),
    has_lost_caller: rotation.returning.any(
      known => callers.all(caller => caller.spelling != known)
    ),
  }

  needed = planned.final_tokens(holdings)
  for receiver in 0..holdings.receivers.size { check_list(receiver, needed, holdings) }
  planned
}

fn own_token(rotation: Rotation, caller: Spelling) -> Token? {
  if rotation.origins.first_where(origin => origin.caller == caller) is some(origin) {
    return origin.token
  }

  if rotation.old_tokens is [only] { only } else { none }
}

// The token that the caller would end with.
fn Reversal.final_token(self, caller: Size, holdings: Holdings) -> Token {
  held = holdings.callers[caller]
  if @rotation.old_tokens.has(held) { return held }
  if held != @rotation.new_token { fail Obstacle.unknown_token(caller) }
  @own_tokens[caller] else fail Obstacle.unknown_origin(caller)
}

fn Reversal.final_tokens(self, holdings: Holdings) -> List<Token> {
  var tokens = List<Token>()
  for caller in 0..holdings.callers.size { tokens.push(@final_token(caller, holdings)) }
  tokens
}

// A withdrawn token may have leaked, so a list that lacks one never gets it back.
fn check_list(receiver: Size, final_tokens: [Token], holdings: Holdings) {
  for caller, token in final_tokens {
    if not holdings.receivers[receiver].listed.has(token) {
      fail Obstacle.old_token_missing(receiver, caller)
    }
  }
}

// Returns what the files should hold after the step. As in a rotation, it doesn't rely on the
// earlier steps' work still being there, and a step is safe to repeat.
pub fn Reversal.after(self, step: Step, was: Holdings) -> Holdings {
  require @own_tokens.size == was.callers.size and has_file_for(step, was)

  new_token = @rotation.new_token
  var now = copy was
  match step {
    :confirm(receiver) => check_list(receiver, @final_tokens(was), was)
    :switch_back(caller) => {
      // Services may share a file, and an earlier one could be left running with the new token.
      if was.callers[..caller].find(new_token) is some(at) { fail Obstacle.switched_again(at) }
      if was.callers[caller] == new_token and not @confirms_receivers {
        fail Obstacle.switched_again(caller)
      }

      token = @final_token(caller, was)
      for at, receiver in was.receivers {
        if not receiver.listed.has(token) { fail Obstacle.old_token_missing(at, caller) }
      }

      now.callers[caller] = token
    }
    :withdraw(receiver) => {
      if was.callers.find(new_token) is some(at) { fail Obstacle.switched_again(at) }
      for at in 0..receiver {
        if was.receivers[at].listed.has(new_token) { fail Obstacle.new_token_back(at) }
      }

      check_list(receiver, @final_tokens(was), was)
      edit list = now.receivers[receiver]
      if list.listed.has(new_token) {
        if list.needed_by_others.has(new_token) { fail Obstacle.still_needed(receiver) }

        // That caller may have been ours when it was switched back, and not have reloaded since.
        if @has_lost_caller and list.needs_any(@rotation.old_tokens) {
          fail Obstacle.caller_moved(receiver)
        }
      }

      list.listed.retain(token => token != new_token)
    }
  }

  now
}

pub fn has_file_for(step: Step, holdings: Holdings) -> Bool {
  match step {
    :confirm(receiver) | :withdraw(receiver) => receiver < holdings.receivers.size
    :switch_back(caller) => caller < holdings.callers.size
  }
}

// The tokens in the step's file.
pub fn tokens_for(step: Step, holdings: Holdings) -> List<Token> {
  match step {
    :confirm(receiver) | :withdraw(receiver) => holdings.receivers[receiver].listed
    :switch_back(caller) => [holdings.callers[caller]]
  }
}

// Whether every caller is accepted with an old token, and no list has the new one.
pub fn is_undone(rotation: Rotation, holdings: Holdings) -> Bool {
  holdings.callers.all(token => rotation.old_tokens.has(token))
    and holdings.receivers.all(receiver => not receiver.listed.has(rotation.new_token))
    and holdings.lockouts().is_empty()
}
