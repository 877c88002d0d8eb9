// The line of counts that ends the reports of `compare` and `audit`.
pub fn line(rule_count: Int, path_count: Int, verdict: Str) -> Text {
  "{rule_count.with_noun("rule", "rules")}, {path_count.with_noun("path", "paths")}, {verdict}\n"
}
