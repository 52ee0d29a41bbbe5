@import "stet/look";

@palette { color: #0e6b70; gray: warm }

:root {
  --font-size: 14px;
  --font-heading: Charter, "Iowan Old Style", "Bitstream Charter", Georgia, serif;
  --radius: 8px;
}

body { background: light-dark(#f6f2ea, #161412) }

h1 { font-size: 1.6rem }
h2 { font-size: 1.15rem }
h3 { font: 600 1em var(--font-sans) }
h1, h2, h3, p, ul, dl, dd, figure { margin: 0 }

.hint { color: var(--muted-foreground); font-size: 0.8rem; line-height: 1.4 }

.page { max-width: 1760px; margin-inline: auto; padding: 14px 20px 24px }

.masthead { display: flex; flex-wrap: wrap; align-items: center; gap: 10px 16px; margin-bottom: 14px }
.masthead hgroup { display: flex; flex-wrap: wrap; align-items: baseline; gap: 0 14px; margin: 0 auto 0 0 }
.masthead p { color: var(--muted-foreground) }

main { display: grid; grid-template-columns: 300px minmax(0, 1fr); gap: 14px; align-items: start }
.inputs, .results { display: grid; grid-template-columns: minmax(0, 1fr); gap: 14px }

main section {
  --gap: 10px;
  padding: 14px;
  border: 1px solid var(--border);
  border-radius: 12px;
  background: var(--card);
}

.editor { --code-min-height: 20rem; --code-max-height: 20rem }

.problems { padding: 10px 12px; border-radius: var(--radius); background: var(--destructive-soft) }
.problems h3 { color: var(--destructive) }
.problems ul { max-height: 12rem; overflow: auto; padding: 0; list-style: none }
.problems li { padding-top: 4px }

#station-rows { max-height: 24rem }
