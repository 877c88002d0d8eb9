// What it means for a pattern to match, and what follows from that. None of this is compiled.
part of pattern

pub spec fn Pattern.accepts(self, path: [u8]) -> Bool {
  fits(@steps, @reach, path.parts('/'), 0, 0)
}

pub spec fn Step.accepts(self, name: [u8]) -> Bool {
  match self {
    :literal(literal) => literal == name
    :wildcard(wildcard) => wildcard.accepts(name)
    :any_depth => false
  }
}

// Whether the steps from `step_at` on match the names from `at` on.
pub spec fn fits(steps: [Step], reach: Reach, names: [[u8]], step_at: Int, at: Int) -> Bool {
  decreases steps.size - step_at + names.size - at

  if not (0 <= step_at <= steps.size and 0 <= at <= names.size) { return false }
  if step_at == steps.size {
    return if at == names.size { reach is not :beneath } else { reach is not :file }
  }

  if steps[step_at] is :any_depth {
    return fits(steps, reach, names, step_at + 1, at)
      or (at < names.size and fits(steps, reach, names, step_at, at + 1))
  }

  at < names.size
    and steps[step_at].accepts(names[at])
    and fits(steps, reach, names, step_at + 1, at + 1)
}

spec fn has_no_any_depth(steps: [Step], start: Int, end: Int) -> Bool {
  0 <= start <= end <= steps.size and every at in start..end { steps[at] is not :any_depth }
}

// Steps that aren't `**` take one name each, in order.
proof fn one_name_each(steps: [Step], reach: Reach, names: [[u8]], start: Int, end: Int, at: Int) {
  require has_no_any_depth(steps, start, end), fits(steps, reach, names, start, at)
  decreases end - start

  claim fits(steps, reach, names, end, at + end - start)
  claim 0 <= at and at + end - start <= names.size
  claim every step_at in start..end { steps[step_at].accepts(names[at + step_at - start]) }

  if start < end { one_name_each(steps, reach, names, start + 1, end, at + 1) }
}

// A `**` that fits from one name fits from any earlier one.
proof fn starts_earlier(
  steps: [Step],
  reach: Reach,
  names: [[u8]],
  star: Int,
  early: Int,
  late: Int,
) {
  require 0 <= star < steps.size, steps[star] is :any_depth, 0 <= early <= late
  require fits(steps, reach, names, star, late)
  decreases late - early

  claim fits(steps, reach, names, star, early)

  if early < late { starts_earlier(steps, reach, names, star, early + 1, late) }
}

// Why only the latest `**` has to be retried: it fits whenever a retry of the one before it would.
proof fn latest_is_enough(
  steps: [Step],
  reach: Reach,
  names: [[u8]],
  earlier: Int,
  retry_at: Int,
  latest: Int,
  at: Int,
) {
  require 0 <= earlier < latest < steps.size, has_no_any_depth(steps, earlier + 1, latest)
  require steps[earlier] is :any_depth, steps[latest] is :any_depth
  require 0 <= at <= retry_at + latest - earlier - 1, fits(steps, reach, names, earlier, retry_at)
  decreases names.size - retry_at

  claim fits(steps, reach, names, latest, at)

  if fits(steps, reach, names, earlier + 1, retry_at) {
    // The retry reaches the latest `**` at `at` or later, so that one can take the names between.
    one_name_each(steps, reach, names, earlier + 1, latest, retry_at)
    starts_earlier(steps, reach, names, latest, at, retry_at + latest - earlier - 1)
  } else {
    latest_is_enough(steps, reach, names, earlier, retry_at + 1, latest, at)
  }
}

// An anchored pattern never matches a deeper copy of its name: up to its first `**`, its segments
// match the path's own first names.
pub proof fn anchored_starts_at_root(pattern: Pattern, path: [u8], count: Int) {
  require has_no_any_depth(pattern.steps, 0, count), pattern.accepts(path)

  spec names = path.parts('/')
  claim count <= names.size and every at in 0..count { pattern.steps[at].accepts(names[at]) }

  one_name_each(pattern.steps, pattern.reach, names, 0, count, 0)
}

// A directory-only pattern matches just when its steps spell out a directory that the file is in.
// So it matches everything beneath one, and the file's own name never counts.
pub proof fn directory_only_matches_beneath(pattern: Pattern, path: [u8]) {
  require pattern.reach is :beneath

  spec names = path.parts('/')
  claim pattern.accepts(path)
    == any end in 0..names.size { fits(pattern.steps, :file, names[..end], 0, 0) }

  beneath_some_directory(pattern.steps, names, 0, 0)
}

proof fn beneath_some_directory(steps: [Step], names: [[u8]], step_at: Int, at: Int) {
  require 0 <= step_at <= steps.size, 0 <= at <= names.size
  decreases steps.size - step_at + names.size - at

  claim fits(steps, :beneath, names, step_at, at)
    == any end in 0..names.size { fits(steps, :file, names[..end], step_at, at) }

  if step_at == steps.size {
    // The directory is the names that the steps have taken.
    prove fits(steps, :file, names[..at], step_at, at)
  } else {
    beneath_some_directory(steps, names, step_at + 1, at)
    if at < names.size {
      beneath_some_directory(steps, names, step_at, at + 1)
      beneath_some_directory(steps, names, step_at + 1, at + 1)
    }
  }
}
