@import "stet/look";

@palette { color: #ff9a3c; gray: cool }

:root {
  --radius: 8px;
  --soda: #ff9a3c;

  /* The page is always dark, except on paper. */
  --background: light-dark(#fff, #0c141b);
  --muted-foreground: light-dark(#4d5d6b, #a3b4c2);
  --secondary: light-dark(#eef2f5, #20303d);
  --accent: light-dark(#e3e9ee, #22323f);
  --muted: light-dark(#f4f6f8, #1b2935);
  --card: light-dark(#fff, #141f29);
  --popover: light-dark(#fff, #182530);
  --border: light-dark(#d5dde4, #263644);

  /* A color means the same thing wherever it's used. */
  --running: #45d190;
  --starved: #f5d547;
  --blocked: #58b1ff;
  --broken: #ff6b6b;
  --jams: var(--broken);
  --pace: #c39bff;
  --rejects: #9db0c0;
}

body {
  font-variant-numeric: tabular-nums;
}

.tone-running { --tone: var(--running) }
.tone-starved { --tone: var(--starved) }
.tone-blocked { --tone: var(--blocked) }
.tone-broken { --tone: var(--broken) }
.tone-jams { --tone: var(--jams) }
.tone-pace { --tone: var(--pace) }
.tone-rejects { --tone: var(--rejects) }
