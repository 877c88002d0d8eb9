docs/app.js
src/docs/app.js
src/build
src/build/out/app.js
docs/old/a.md
