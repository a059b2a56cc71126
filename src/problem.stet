import io

// Why a command can't go on, in words for the operator. `details` are lines to follow the message.
pub data Problem { message: Text, details: List<Text> = [] }

pub fn Problem.of(error: io.Error) -> Problem { Problem { message: error.unquoted() } }
