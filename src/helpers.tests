import ./token { Token }

// The tokens that these words spell.
pub fn tokens(words: Str) -> List<Token> { words.words().map(word => one_token(word)) }

pub fn one_token(word: Str) -> Token { Token.parse(word) else panic("not a token") }
