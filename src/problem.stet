// Something that's wrong with the plan, the facts, the closed runs or the request, in words for
// the clerk.
pub data Problem { message: Text }

pub fn Problem.new(take message: Text) -> Problem { Problem { message } }

// Says where the problem was found.
pub fn Problem.at(self, place: Str) -> Problem { Problem("{place}: {@message}") }
