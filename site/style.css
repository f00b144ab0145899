@import "stet/look";

@palette { color: #f5b82e; gray: cool }

/* An evening under floodlights. Gold is kept for an athlete's peak, and red for closed ground. */
:root {
  --night: #0d1526;
  --panel: #17223a;
  --panel-edge: #283655;
  --chalk: #f4f1e8;
  --dim: #a3b0ca;
  --gold: #ffcb3d;
  --alarm: #ff6257;
  --ice: #8fd0ff;
  --gust: #cfc6ff;
  --storm: #6d3fd1;
  --radius: 10px;
  --font-heading: "Avenir Next Condensed", "Bahnschrift", "Roboto Condensed", "Arial Narrow", var(--font-sans);
}

body {
  margin: 0;
  background: var(--night);
}

/* Each event has a color, which its vests, its danger area and its card all share. */
.at-hammer { --event: #c3a2ff }
.at-javelin { --event: #62c6ff }
.at-high_jump { --event: #ff8fc2 }
.at-long_jump { --event: #58e6c4 }
.at-track { --event: #f4f1e8 }
.at-weather { --event: var(--gust) }

/* A station's mood colors both its button and its sign on the field. */
.is-go { --mood-fill: var(--gold); --mood-edge: var(--gold); --mood-text: var(--night) }
.is-measure, .is-fetch { --mood-fill: var(--chalk); --mood-edge: var(--chalk); --mood-text: var(--night) }
.is-ready, .is-warming { --mood-fill: #243252; --mood-edge: #566890; --mood-text: var(--chalk) }
.is-cooling { --mood-fill: #1c4569; --mood-edge: var(--ice); --mood-text: #e0f2ff }
.is-gusty { --mood-fill: #3b3566; --mood-edge: var(--gust); --mood-text: #ece8ff }
.is-held { --mood-fill: #4a1c24; --mood-edge: var(--alarm); --mood-text: #ffd9d5 }
.is-busy, .is-done { --mood-fill: var(--night); --mood-edge: var(--panel-edge); --mood-text: var(--dim) }
