// Collects problems. Only the first few are kept, so that one bad file can't bury the rest, or use
// up memory.

const max_per_file = 100

pub type Problems {
  pub readonly limit: Size,
  pub readonly first: List<Text> = [],
  pub readonly count: Size = 0,
}
  claim @first.size == min(@count, @limit)

pub fn Problems.new(limit: Size = max_per_file) -> Problems { Problems { limit } }

pub fn Problems.add(edit self, take problem: Text) {
  // Every problem is counted, and none takes an earlier one's place.
  claim @count == old @count + 1 and @limit == old @limit
  claim @first == if @count <= @limit { old @first + [problem] } else { old @first }

  if @count < @limit { @first.push(problem) }
  @count += 1
}

// Returns the problems that were kept, and then a line that counts any others.
pub fn Problems.lines(self) -> List<Text> {
  match @count - @first.size {
    0 => @first
    1 => @first + ["and 1 more problem"]
    more => @first + ["and {more} more problems"]
  }
}

// A refusal that's caused by the files. Each problem is a line that starts with its file's name.
pub data Broken { problems: List<Text> }

pub fn broken(file: Str, message: Str) -> Broken { Broken { problems: ["{file}: {message}"] } }

pub fn broken_by(file: Str, found: Problems) -> Broken {
  Broken { problems: found.lines().map(line => "{file}: {line}") }
}
