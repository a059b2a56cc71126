// The rules of a rotation, on plain values: what each step may change, and when.
import ./obstacle { Obstacle }
import ./syntax { Margins }
import ./token { Token }
import ./token_map { Spelling }

// What the files hold for one token of the map. Callers and receivers are in the map's order.
pub data Holdings { callers: List<Token>, receivers: List<Receiver> }

pub data Receiver {
  listed: List<Token>,
  // What the callers of the map's other tokens present to this same list.
  needed_by_others: List<Token> = [],
}

// There are several old tokens if the callers didn't all start with the same one.
pub data Rotation {
  old_tokens: List<Token>,
  new_token: Token,
  // This is empty if an earlier version began the rotation.
  origins: List<Origin> = [],
  // The blanks that each caller's switch drops, for an undo to put back.
  margins: List<CallerMargins> = [],
  // Once this is set, the rotation can only be finished. A receiver may be running without an old
  // token, whatever its file holds.
  may_have_withdrawn: Bool = false,
  // Once this is set, the rotation can only be undone.
  is_undoing: Bool = false,
  // The callers that the undo has found on the new token, and that may still be running with it.
  returning: List<Spelling> = [],
} where not old_tokens.has(new_token) and origins.all(origin => old_tokens.has(origin.token))

// The token that a caller held when the rotation began.
pub data Origin { caller: Spelling, token: Token }

pub data CallerMargins { caller: Spelling, margins: Margins }

pub fn Rotation.margins_of(self, caller: Spelling) -> Margins? {
  @margins.first_where(noted => noted.caller == caller)?.margins
}

// A change to one file.
pub type Step = add(receiver: Size) | switch(caller: Size) | withdraw(receiver: Size)

// The service that a step of a rotation or an undo is for, by its position in the map.
pub type Target = caller(Size) | receiver(Size)

pub fn Step.target(self) -> Target {
  claim if self is :add(at) | :withdraw(at) { result == :receiver(at) }
  claim if self is :switch(at) { result == :caller(at) }

  match self {
    :add(receiver) | :withdraw(receiver) => :receiver(receiver)
    :switch(caller) => :caller(caller)
  }
}

pub table Phase | title: Str {
  adding        | "phase 1 of 3, adding the new token to the receivers"
  switching     | "phase 2 of 3, switching the callers"
  withdrawing   | "phase 3 of 3, withdrawing the old token"
  all_saved     | "the end, with every file saved"
}

pub fn Holdings.has_file_for(self, target: Target) -> Bool {
  match target {
    :caller(at) => at < @callers.size
    :receiver(at) => at < @receivers.size
  }
}

pub fn Holdings.tokens_for(self, target: Target) -> List<Token> {
  claim if target is :caller(at) { result == [@callers[at]] }
  claim if target is :receiver(at) { result == @receivers[at].listed }

  match target {
    :caller(at) => [@callers[at]]
    :receiver(at) => @receivers[at].listed
  }
}

// Each caller and receiver where the receiver doesn't list the caller's token.
pub fn Holdings.lockouts(self) -> List<(Size, Size)> {
  claim result.is_empty() == accepts_everyone(self)

  var pairs = List<(Size, Size)>()
  for caller, token in @callers {
    for at, receiver in @receivers {
      if not receiver.listed.has(token) { pairs.push((caller, at)) }
    }
  }

  pairs
}

pub spec fn accepts_everyone(holdings: Holdings) -> Bool {
  every token in holdings.callers {
    every receiver in holdings.receivers { receiver.listed.has(token) }
  }
}

// No receiver that accepted a caller before turns it away afterward. That includes the callers of
// the map's other tokens.
pub spec fn locks_nobody_out(was: Holdings, now: Holdings) -> Bool {
  now.callers.size == was.callers.size
    and now.receivers.size == was.receivers.size
    and every at, receiver in was.receivers {
      (every caller, token in was.callers {
        if receiver.listed.has(token) { now.receivers[at].listed.has(now.callers[caller]) }
      })
        and every token in receiver.needed_by_others {
          if receiver.listed.has(token) { now.receivers[at].listed.has(token) }
        }
    }
}

// The first phase that the files show to be incomplete. They can't show whether anything reloaded.
pub fn Rotation.phase(self, holdings: Holdings) -> Phase {
  claim (result is :all_saved) == is_finished(self, holdings)

  if holdings.receivers.any(receiver => not receiver.listed.has(@new_token)) {
    :adding
  } else if holdings.callers.any(token => token != @new_token) {
    :switching
  } else if holdings.receivers.any(
    receiver => receiver.listed.any(token => @old_tokens.has(token))
  ) {
    :withdrawing
  } else {
    :all_saved
  }
}

pub spec fn is_finished(rotation: Rotation, holdings: Holdings) -> Bool {
  (every token in holdings.callers { token == rotation.new_token })
    and every receiver in holdings.receivers {
      receiver.listed.has(rotation.new_token)
        and every token in rotation.old_tokens { not receiver.listed.has(token) }
    }
}

pub spec fn knows_every_caller(rotation: Rotation, holdings: Holdings) -> Bool {
  every token in holdings.callers {
    token == rotation.new_token or rotation.old_tokens.has(token)
  }
}

// Returns what the files should hold after the step. It doesn't rely on the earlier steps having
// been taken, since anyone may have edited the files since. A step is safe to repeat.
pub fn Rotation.after(self, step: Step, was: Holdings) -> Holdings {
  require was.has_file_for(step.target())

  claim if succeeds { locks_nobody_out(was, result) }
  claim if succeeds and accepts_everyone(was) { accepts_everyone(result) }
  claim succeeds == (is_in_turn(self, step, was) and is_ready_for(self, step, was))

  // The step does its job, and every other token stays where it is.
  claim if succeeds and step is :add(at) { result.receivers[at].listed.has(@new_token) }
  claim if succeeds and step is :switch(at) { result.callers[at] == @new_token }
  claim if succeeds and step is :withdraw(at) {
    every token in @old_tokens { not result.receivers[at].listed.has(token) }
  }

  claim if succeeds {
    every at, receiver in was.receivers {
      every token in receiver.listed {
        result.receivers[at].listed.has(token) or (step == :withdraw(at) and @old_tokens.has(token))
      }
    }
  }

  // Nobody else is let in: a list gains only the new token, and only at its own add step.
  claim if succeeds {
    every at, receiver in result.receivers {
      every token in receiver.listed {
        was.receivers[at].listed.has(token) or (step == :add(at) and token == @new_token)
      }
    }
  }

  // A caller keeps its token until its own switch.
  claim if succeeds {
    every at, token in was.callers { result.callers[at] == token or step == :switch(at) }
  }

  @check_turn(step, was)
  var now = copy was
  match step {
    :add(receiver) => now.receivers[receiver].listed.push_unique(@new_token)
    :switch(caller) => {
      if not @involves(was.callers[caller]) { fail Obstacle.unknown_token(caller) }
      for at, receiver in was.receivers {
        if not receiver.listed.has(@new_token) { fail Obstacle.new_token_missing(at) }
      }

      now.callers[caller] = @new_token
    }
    :withdraw(receiver) => {
      for caller, token in was.callers {
        if token != @new_token { fail Obstacle.not_switched(caller) }
      }

      edit list = now.receivers[receiver]
      if not list.listed.has(@new_token) { fail Obstacle.new_token_missing(receiver) }
      if list.needs_any(@old_tokens) { fail Obstacle.old_token_shared(receiver) }

      // That caller may have been ours when it was switched, and still be running with an old
      // token.
      if list.needed_by_others.has(@new_token) { fail Obstacle.new_token_shared(receiver) }
      list.listed.retain(token => not @old_tokens.has(token))
    }
  }

  now
}

// Services may share a file. If this step redid an earlier one's save, that earlier service could
// be left running with the undone version.
fn Rotation.check_turn(self, step: Step, holdings: Holdings) {
  require holdings.has_file_for(step.target())
  claim succeeds == is_in_turn(self, step, holdings)

  match step {
    :add(receiver) => for at in 0..receiver {
      if not holdings.receivers[at].listed.has(@new_token) { fail Obstacle.new_token_missing(at) }
    }
    :switch(caller) => for at in 0..caller {
      if holdings.callers[at] != @new_token { fail Obstacle.not_switched(at) }
    }
    :withdraw(receiver) => for at in 0..receiver {
      if holdings.receivers[at].listed.any(token => @old_tokens.has(token)) {
        fail Obstacle.old_token_back(at)
      }
    }
  }
}

// The files still show the work of each earlier step in this phase.
spec fn is_in_turn(rotation: Rotation, step: Step, holdings: Holdings) -> Bool {
  match step {
    :add(receiver) => every at in 0..receiver {
      holdings.receivers[at].listed.has(rotation.new_token)
    }
    :switch(caller) => every at in 0..caller { holdings.callers[at] == rotation.new_token }
    :withdraw(receiver) => every at in 0..receiver {
      every token in holdings.receivers[at].listed { not rotation.old_tokens.has(token) }
    }
  }
}

spec fn is_ready_for(rotation: Rotation, step: Step, holdings: Holdings) -> Bool {
  match step {
    :add(_) => true
    :switch(at) => (holdings.callers[at] == rotation.new_token
        or rotation.old_tokens.has(holdings.callers[at]))
      and every receiver in holdings.receivers { receiver.listed.has(rotation.new_token) }
    :withdraw(at) => (every token in holdings.callers { token == rotation.new_token })
      and holdings.receivers[at].listed.has(rotation.new_token)
      and every token in holdings.receivers[at].needed_by_others {
        token != rotation.new_token and not rotation.old_tokens.has(token)
      }
  }
}

// Whether this rotation has begun on one of these lists, and has one of these callers' tokens.
pub fn Rotation.overlaps(self, holdings: Holdings) -> Bool {
  holdings.receivers.any(receiver => receiver.listed.has(@new_token))
    and holdings.callers.any(token => @involves(token))
}

pub fn Rotation.involves(self, token: Token) -> Bool {
  token == @new_token or @old_tokens.has(token)
}

pub fn Receiver.needs_any(self, tokens: [Token]) -> Bool {
  @needed_by_others.any(token => tokens.has(token))
}
