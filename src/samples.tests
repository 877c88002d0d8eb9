// Generated patterns and paths.
import sim
import ./model

// There are few letters, so that rules overlap and paths share directories.
fn any_name() -> Text {
  sim.one_of(["a", "b", "ab", "ba", "aa", "a.b", "é", "aéb", "a_longer_name", "a_longer_name.b"])
}

fn any_segment() -> Text {
  match Sim.below(8) {
    0 => "**"
    1 => "*"
    2 | 3 => sim.one_of(["", "a", "b", "ab", "?", "*a", "a_longer_"])
      + sim.one_of(["*", "*", "?"])
      + sim.one_of(["", "a", "b", ".b", "é", "b*", "longer_name"])
    else => any_name()
  }
}

pub fn any_pattern() -> Text {
  if Sim.below(4) == 0 {
    return "/{any_name()}/**/{sim.one_of(["", "*"])}{any_name()}"
  }

  body = List.filled_by(1 + Sim.below(4), _ => any_segment()).join("/")
  sim.one_of(model.with_slashes(body))
}

pub fn any_path() -> Text { List.filled_by(1 + Sim.below(5), _ => any_name()).join("/") }
