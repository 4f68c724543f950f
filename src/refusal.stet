// Why something that the tailor asked for wasn't done, in words for the screen.
pub data Refusal { message: Text }

pub fn refusal(message: Str) -> Refusal { Refusal { message } }
