# Makes up a large monorepo: writes its ownership file to `rules`, and its paths to `grouped`.
# Set rule_count and path_count with -v. A smaller word_count makes the unanchored rules match more.

function pick(n) { return int(rand() * n) }
function one_of(words,    list) { return list[1 + pick(split(words, list))] }

function new_word(    word, syllables) {
  for (syllables = 2 + pick(2); syllables > 0; syllables--) {
    word = word one_of("b c d f g h k l m n p r s t v w ch st tr pl") one_of("a e i o u a e er in on")
  }
  return word
}

function any_word() { return words[pick(word_count)] }
function popular_word() { return words[int(rand() ^ 2 * word_count)] }
function extension() { return one_of("go go ts ts tsx java py js json md yaml proto css") }

function directory_name(    kind) {
  kind = pick(10)
  if (kind < 3) return one_of("src src test lib internal api docs components utils main")
  return kind < 7 ? popular_word() : popular_word() one_of("- _") popular_word()
}

function file_name(    stem) {
  if (pick(100) == 0) return one_of(".gitignore .eslintrc.json README.md BUILD Makefile")
  stem = pick(4) == 0 ? popular_word() : popular_word() "_" popular_word()
  return stem (pick(8) == 0 ? "_test" : "") "." extension()
}

function directory_at(depth) { return directories[depth, pick(directory_count[depth])] }

function add_directories(depth, count,    path) {
  while (directory_count[depth] < count) {
    path = (depth == 1 ? "" : directory_at(depth - 1)) directory_name() "/"
    if (path in is_known) continue
    is_known[path]
    directories[depth, directory_count[depth]++] = path
    all_directories[all_count++] = path
  }
}

function pattern(kind) {
  if (kind < 60) return "/" directory_at(2 + pick(4))
  if (kind < 75) return "/" files[pick(path_count)]
  if (kind < 81) return "/" directory_at(2 + pick(2)) "*"
  if (kind < 88) return "/" directory_at(2 + pick(2)) "**/*." extension()
  if (kind < 91) return any_word() "/"
  if (kind < 94) return "**/src/" any_word() "*"
  if (kind < 97) return "*_" any_word() "." extension()
  return "*" any_word() "*"
}

function owners(    count, text) {
  for (count = 1 + pick(3); count > 0; count--) text = text " @org/" words[pick(300) % word_count]
  return text
}

BEGIN {
  srand(1)
  if (!word_count) word_count = 5000
  for (i = 0; i < word_count; i++) words[i] = new_word()

  # There's a directory for every nine paths. These are the shares of each depth, in thousandths.
  split("0.3 6 40 130 250 260 175 95 44", shares)
  for (depth = 1; depth <= 9; depth++) add_directories(depth, shares[depth] * path_count / 9000)

  for (i = 0; i < path_count; i++) {
    files[i] = all_directories[int(i * all_count / path_count)] file_name()
    print files[i] > "grouped"
  }

  print "*" owners() > "rules"
  for (i = 1; i < rule_count; i++) print pattern(pick(100)) owners() > "rules"
}
