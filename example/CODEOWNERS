# The last rule that matches a path wins.
*.js      @web
/docs/    @writers @ann
build/    @release
/docs/old
