@import "stet/look";

@palette { color: #f5b82e; gray: cool }

/* An evening under floodlights. Gold is kept for an athlete's peak, and red for closed ground. */
:root {
  --night: #0d1526;
  --panel: #17223a;
  --panel-edge: #283655;
  --chalk: #f4f1e8;
  --dim: #a3b0ca;
  --gold: #ffcb3d;
  --alarm: #ff6257;
  --ice: #8fd0ff;
  --radius: 10px;
  --font-heading: "Avenir Next Condensed", "Bahnschrift", "Roboto Condensed", "Arial Narrow", var(--font-sans);
}

body {
  margin: 0;
  background: var(--night);
}

/* Each event has a color, which its vests, its danger area and its card all share. */
.at-hammer { --event: #c3a2ff }
.at-javelin { --event: #62c6ff }
.at-high_jump { --event: #ff8fc2 }
.at-long_jump { --event: #58e6c4 }
.at-track { --event: #f4f1e8 }
