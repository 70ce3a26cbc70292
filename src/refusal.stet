// How a mistake in a study or a command line is reported.

// Says what's wrong with a study, and where.
pub data Invalid { message: Text }

pub fn refuse(place: Str, problem: Str) -> never { fail Invalid { message: "{place}: {problem}" } }
