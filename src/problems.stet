// Something that's wrong or doubtful in a log or an order. Lines are numbered from 1.
pub data Problem { line: Int, message: Text }

pub fn at(line: Int, message: Str) -> Problem { Problem { line, message } }
