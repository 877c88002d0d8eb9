// Finds every rule that matches a path, with matchers that only find the last. The rules are cut in
// half, again and again, and a path only goes into the halves that have a rule for it. So a match
// costs a few lookups, however many rules there are.
import ./batch { Batch, Span }
import ./matcher { Matcher }
import ./ownership { Rule }
import ./usage { Matches, Usage }

pub type Halving { whole: Matcher, run: Run }

// Some rules in a row. The second half needs no matcher, since it has a rule for a path just when
// it has the run's last one.
type Run = empty | one_rule | halves(Halves)

type Halves { first: Run, second: Run, first_size: Int, first_matcher: Matcher }

pub fn compile(rules: [Rule]) -> Halving {
  Halving { whole: matcher.compile(rules), run: Run.of(rules) }
}

fn Run.of(rules: [Rule]) -> Run {
  if rules.is_empty() { return :empty }
  if rules.size == 1 { return :one_rule }

  middle = rules.size / 2
  :halves(Halves {
    first: Run.of(rules[..middle]),
    second: Run.of(rules[middle..]),
    first_size: middle,
    first_matcher: matcher.compile(rules[..middle]),
  })
}

// A path that a rule of some run matches.
type Hit {
  path: Span,
  winner: Int,  // Its position in the file.
  last: Int,    // The position, in the run, of the last rule there that matches.
}

// The same as `usage.scan` finds.
pub fn Halving.matches(self, paths: Batch) -> Matches {
  ranks = @whole.winners(paths)
  var hits = List<Hit>(), usages = List<Usage>()
  for at, path in paths.spans {
    winner = ownership.position_of(ranks[at]) else continue
    hits.push(Hit { path, winner, last: winner })
  }

  @run.add_usages(paths.bytes, hits, edit usages)
  Matches { usages, is_covered: ranks.map(rank => rank != 0) }
}

// Adds a usage for each of the run's rules.
fn Run.add_usages(self, bytes: [u8], hits: [Hit], edit usages: List<Usage>) {
  match self {
    :empty => {}
    :one_rule => usages.push(usage_of(hits))
    :halves(halves) => {
      (first_hits, second_hits) = halves.split(bytes, hits)
      halves.first.add_usages(bytes, first_hits, edit usages)
      halves.second.add_usages(bytes, second_hits, edit usages)
    }
  }
}

fn usage_of(hits: [Hit]) -> Usage {
  var found = Usage {}
  for hit in hits { found.add_path(hit.winner) }

  found
}

// Returns the hits of each half. A path may be in both.
fn Halves.split(self, bytes: [u8], hits: [Hit]) -> (List<Hit>, List<Hit>) {
  var first = List<Hit>(), second = List<Hit>()
  for hit in hits {
    if hit.last < @first_size {
      first.push(hit)
    } else {
      second.push(Hit { ..hit, last: hit.last - @first_size })
    }
  }

  ranks = @first_matcher.winners_among(bytes, second.map(hit => hit.path))
  for at, hit in second {
    first.push(Hit { ..hit, last: ownership.position_of(ranks[at]) else continue })
  }

  (first, second)
}
