// The rules of an undo, on plain values: when it may begin, what each step may change, and when.
import ./obstacle { Obstacle }
import ./phases { Holdings, Rotation, Target }
import ./token { Token }
import ./token_map { Service, Spelling }

pub data Reversal {
  // The rotation as the journal is to keep it during the undo.
  rotation: Rotation,
  // What each caller gets back if it's on the new token, in the map's order.
  own_tokens: List<Token?>,
  // It's false if no caller needs it, since a receiver that rejects the new token can't confirm.
  confirms_receivers: Bool,
  // Whether a caller that an earlier run had to switch back is no longer one of this token's.
  has_lost_caller: Bool,
}

pub type Step = confirm(receiver: Size) | switch_back(caller: Size) | withdraw(receiver: Size)

pub fn Step.target(self) -> Target {
  claim if self is :confirm(at) | :withdraw(at) { result == :receiver(at) }
  claim if self is :switch_back(at) { result == :caller(at) }

  match self {
    :confirm(receiver) | :withdraw(receiver) => :receiver(receiver)
    :switch_back(caller) => :caller(caller)
  }
}

// Fails if the undo has to be refused.
pub fn plan(rotation: Rotation, callers: [Service], holdings: Holdings) -> Reversal {
  require callers.size == holdings.callers.size

  claim succeeds == can_begin(rotation, callers, holdings)
  claim if succeeds { is_plan_for(result, rotation, callers) }
  claim if succeeds {
    result.confirms_receivers == holdings.callers.has(rotation.new_token)
  }

  var returning = rotation.returning
  for at, caller in callers {
    if holdings.callers[at] == rotation.new_token { returning.push_unique(caller.spelling) }
  }

  planned = Reversal {
    rotation: Rotation { ..rotation, is_undoing: true, returning },
    own_tokens: callers.map(caller => own_token(rotation, caller.spelling)),
    confirms_receivers: holdings.callers.has(rotation.new_token),
    has_lost_caller: rotation.returning.any(
      known => callers.all(caller => caller.spelling != known)
    ),
  }

  needed = planned.final_tokens(holdings)
  for receiver in 0..holdings.receivers.size { check_list(receiver, needed, holdings) }
  if rotation.may_have_withdrawn { fail Obstacle.withdrawn }
  planned
}

// Nothing has been withdrawn, each caller has an old token to end with, and every receiver lists
// it.
pub spec fn can_begin(rotation: Rotation, callers: [Service], holdings: Holdings) -> Bool {
  not rotation.may_have_withdrawn
    and callers.size == holdings.callers.size
    and every at, held in holdings.callers {
      if held == rotation.new_token {
        own_token(rotation, callers[at].spelling) is some(own) and is_accepted(own, holdings)
      } else {
        rotation.old_tokens.has(held) and is_accepted(held, holdings)
      }
    }
}

spec fn is_accepted(token: Token, holdings: Holdings) -> Bool {
  every receiver in holdings.receivers { receiver.listed.has(token) }
}

// It has the rotation's tokens, marked as being undone, and each caller's own.
pub spec fn is_plan_for(planned: Reversal, rotation: Rotation, callers: [Service]) -> Bool {
  planned.rotation.is_undoing
    and planned.rotation.new_token == rotation.new_token
    and planned.rotation.old_tokens == rotation.old_tokens
    and planned.rotation.origins == rotation.origins
    and planned.own_tokens.size == callers.size
    and every at, caller in callers {
      planned.own_tokens[at] == own_token(rotation, caller.spelling)
    }
}

fn own_token(rotation: Rotation, caller: Spelling) -> Token? {
  // A caller that was noted gets back what it held. Any other gets the only old token, or none.
  claim if any origin in rotation.origins { origin.caller == caller } {
    any origin in rotation.origins { origin.caller == caller and result == origin.token }
  } else if rotation.old_tokens.size == 1 {
    result == rotation.old_tokens[0]
  } else {
    result is none
  }

  claim if result is some(token) { rotation.old_tokens.has(token) }

  if rotation.origins.first_where(origin => origin.caller == caller) is some(origin) {
    return origin.token
  }

  if rotation.old_tokens is [only] { only } else { none }
}

// The token that the caller would end with.
fn Reversal.final_token(self, caller: Size, holdings: Holdings) -> Token {
  held = holdings.callers[caller]
  if @rotation.old_tokens.has(held) { return held }
  if held != @rotation.new_token { fail Obstacle.unknown_token(caller) }
  @own_tokens[caller] else fail Obstacle.unknown_origin(caller)
}

fn Reversal.final_tokens(self, holdings: Holdings) -> List<Token> {
  require @own_tokens.size == holdings.callers.size
  claim if succeeds {
    result.size == holdings.callers.size and every caller in 0..holdings.callers.size {
      ending(self, caller, holdings) == result[caller]
    }
  }

  var tokens = List<Token>()
  for caller in 0..holdings.callers.size { tokens.push(@final_token(caller, holdings)) }
  tokens
}

// A withdrawn token may have leaked, so a list that lacks one never gets it back.
fn check_list(receiver: Size, final_tokens: [Token], holdings: Holdings) {
  claim succeeds == every at in 0..final_tokens.size {
    holdings.receivers[receiver].listed.has(final_tokens[at])
  }

  for caller, token in final_tokens {
    if not holdings.receivers[receiver].listed.has(token) {
      fail Obstacle.old_token_missing(receiver, caller)
    }
  }
}

// Returns what the files should hold after the step. As in a rotation, it doesn't rely on the
// earlier steps' work still being there, and a step is safe to repeat.
pub fn Reversal.after(self, step: Step, was: Holdings) -> Holdings {
  require @own_tokens.size == was.callers.size and was.has_file_for(step.target())

  claim if succeeds { phases.locks_nobody_out(was, result) }
  claim if succeeds and phases.accepts_everyone(was) { phases.accepts_everyone(result) }
  claim succeeds == is_ready_for(self, step, was)

  // No list gains a token. It only loses the new one, at its own last step, and then always does.
  claim if succeeds {
    every at, receiver in was.receivers {
      every token: Token {
        result.receivers[at].listed.has(token)
          == (receiver.listed.has(token)
            and not (step == :withdraw(at) and token == @rotation.new_token))
      }
    }
  }

  // A caller on the new token gets its own back at its own step. Any other keeps what it has.
  claim if succeeds {
    every at, held in was.callers {
      if step == :switch_back(at) and held == @rotation.new_token {
        @own_tokens[at] == result.callers[at]
      } else {
        result.callers[at] == held
      }
    }
  }

  new_token = @rotation.new_token
  var now = copy was
  match step {
    :confirm(receiver) => check_list(receiver, @final_tokens(was), was)
    :switch_back(caller) => {
      // Services may share a file, and an earlier one could be left running with the new token.
      if was.callers[..caller].find(new_token) is some(at) { fail Obstacle.switched_again(at) }
      if was.callers[caller] == new_token and not @confirms_receivers {
        fail Obstacle.switched_again(caller)
      }

      token = @final_token(caller, was)
      for at, receiver in was.receivers {
        if not receiver.listed.has(token) { fail Obstacle.old_token_missing(at, caller) }
      }

      now.callers[caller] = token
    }
    :withdraw(receiver) => {
      if was.callers.find(new_token) is some(at) { fail Obstacle.switched_again(at) }
      for at in 0..receiver {
        if was.receivers[at].listed.has(new_token) { fail Obstacle.new_token_back(at) }
      }

      check_list(receiver, @final_tokens(was), was)
      edit list = now.receivers[receiver]
      if list.listed.has(new_token) {
        if list.needed_by_others.has(new_token) { fail Obstacle.new_token_shared(receiver) }

        // That caller may have been ours when it was switched back, and not have reloaded since.
        if @has_lost_caller and list.needs_any(@rotation.old_tokens) {
          fail Obstacle.caller_moved(receiver)
        }
      }

      list.listed.retain(token => token != new_token)
    }
  }

  now
}

spec fn is_ready_for(undo: Reversal, step: Step, holdings: Holdings) -> Bool {
  new_token = undo.rotation.new_token
  match step {
    :confirm(at) => every caller in 0..holdings.callers.size {
      ending(undo, caller, holdings) is some(token) and holdings.receivers[at].listed.has(token)
    }
    :switch_back(at) => (every earlier in 0..at { holdings.callers[earlier] != new_token })
      and (undo.confirms_receivers or holdings.callers[at] != new_token)
      and ending(undo, at, holdings) is some(token)
      and is_accepted(token, holdings)
    :withdraw(at) => (every token in holdings.callers {
      undo.rotation.old_tokens.has(token) and holdings.receivers[at].listed.has(token)
    })
      and (every earlier in 0..at { not holdings.receivers[earlier].listed.has(new_token) })
      and (not holdings.receivers[at].listed.has(new_token)
        or every token in holdings.receivers[at].needed_by_others {
          token != new_token and not (undo.has_lost_caller and undo.rotation.old_tokens.has(token))
        })
  }
}

spec fn ending(undo: Reversal, caller: Int, holdings: Holdings) -> Token? {
  held = holdings.callers[caller]
  if held == undo.rotation.new_token {
    undo.own_tokens[caller]
  } else if undo.rotation.old_tokens.has(held) {
    held
  } else {
    none
  }
}

// Whether every caller is accepted with an old token, and no list has the new one.
pub fn is_undone(rotation: Rotation, holdings: Holdings) -> Bool {
  claim result
    == (phases.accepts_everyone(holdings)
      and (every token in holdings.callers { rotation.old_tokens.has(token) })
      and every receiver in holdings.receivers { not receiver.listed.has(rotation.new_token) })

  holdings.callers.all(token => rotation.old_tokens.has(token))
    and holdings.receivers.all(receiver => not receiver.listed.has(rotation.new_token))
    and holdings.lockouts().is_empty()
}
