import io

// Why a command can't go on, in words for the operator.
pub data Problem { message: Text }

pub fn Problem.of(error: io.Error) -> Problem { Problem { message: error.unquoted() } }
