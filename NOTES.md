# Notes

## Open questions
SPEC.md doesn't give the ownership file's format, so it follows GitHub's CODEOWNERS. These choices
change who owns a path:
- Should `docs/*` reach `docs/api/index.md`? It doesn't here, as on GitHub. In a .gitignore it does.
- Is `docs/api`, with a slash only in the middle, anchored at the root? It is here, as in git.
- Are brackets special? Here they're ordinary characters, so `/app/[id]/` names that directory.
  There are no character classes, and none of GitLab's `[Section]` headings.

## Rules that must always hold
1. The compiled matcher and the sequential scan give every path the same owners.
2. The last rule that matches a path wins, however specific the earlier ones are.
3. A pattern that's anchored at the root never matches a deeper copy of its name.
4. A directory-only pattern never matches a plain file of that name, and matches everything beneath
   the directory.
5. A path that no rule matches has no owners.
6. If the two ever differ, I'm told of every path where they do, and the run fails.
