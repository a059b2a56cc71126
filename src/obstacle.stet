// Why a step of a rotation or of an undo would be unsafe, and how that's put to the operator.
import ./problem { Problem }
import ./token_map { Group }

// A caller or a receiver is given by its position in the map.
pub type Obstacle =
  // Either can meet these.
  | unknown_token(caller: Size)
  | new_token_shared(receiver: Size)
  // Only a rotation meets these.
  | new_token_missing(receiver: Size)
  | not_switched(caller: Size)
  | old_token_shared(receiver: Size)
  | old_token_back(receiver: Size)
  // Only an undo meets these.
  | withdrawn
  | unknown_origin(caller: Size)
  | old_token_missing(receiver: Size, caller: Size)
  | switched_again(caller: Size)
  | new_token_back(receiver: Size)
  | caller_moved(receiver: Size)

pub fn Obstacle.explain(self, group: Group) -> Problem {
  message = match self {
    :unknown_token(at) => "{group.callers[at].label} has neither the old token nor the new one"
    :new_token_shared(at) =>
      "another token's caller presents the new token to {group.receivers[at].label}"
    :new_token_missing(at) => "{group.receivers[at].label} no longer lists the new token"
    :not_switched(at) => "{group.callers[at].label} no longer has the new token"
    :old_token_shared(at) =>
      "another token's caller presents the same old token to {group.receivers[at].label}"
    :old_token_back(at) => "{group.receivers[at].label} lists the old token again"
    :withdrawn => "the rotation has begun to withdraw the old token, so run rotate to finish it"
    :unknown_origin(at) =>
      "it isn't known which old token {group.callers[at].label} should get back"
    :old_token_missing(at, caller) => "{group.receivers[at].label} doesn't list the old token "
      + "for {group.callers[caller].label}, and an undo never adds one"
    :switched_again(at) => "{group.callers[at].label} has the new token again"
    :new_token_back(at) => "{group.receivers[at].label} lists the new token again"
    :caller_moved(at) => "a caller may have moved to another token before it reloaded, "
      + "and still present the new one to {group.receivers[at].label}"
  }

  Problem { message }
}
