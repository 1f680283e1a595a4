@import "stet/look";

@palette { color: #ff9a3c; gray: cool }

:root {
  --radius: 8px;
  --background: #0c141b;
  --muted-foreground: #a3b4c2;
  --secondary: #243442;
  --accent: #2b3e4e;
  --muted: #1b2935;
  --card: #141f29;
  --popover: #182530;
  --border: #263644;
  --soda: #ff9a3c;

  /* A color means the same thing wherever it's used. */
  --running: #45d190;
  --starved: #f5d547;
  --blocked: #58b1ff;
  --broken: #ff6b6b;
  --jams: var(--broken);
  --pace: #c39bff;
  --rejects: #9db0c0;
}

body {
  font-variant-numeric: tabular-nums;
}

.tone-running { --tone: var(--running) }
.tone-starved { --tone: var(--starved) }
.tone-blocked { --tone: var(--blocked) }
.tone-broken { --tone: var(--broken) }
.tone-jams { --tone: var(--jams) }
.tone-pace { --tone: var(--pace) }
.tone-rejects { --tone: var(--rejects) }
