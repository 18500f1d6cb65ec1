@import "stet/look";

@palette { color: #0b6b8f; gray: cool }

:root { --radius: 8px }

.shell > header {
  --sidebar: #0b2233;
  --accent: #1b4057;
  --secondary: #15354a;
  background: #0b2233;
}

.brand svg { background: #e2691f; color: white }

main.flow { max-width: 84rem }

.tools { display: grid; gap: 0.5rem }

.row-link small { color: var(--muted-foreground); font-weight: normal }
