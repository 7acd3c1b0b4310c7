@import "stet/look";

@palette { color: #1fa7b8 }

:root { --font-heading: "Iowan Old Style", Palatino, Georgia, serif; }
html, body { margin: 0; height: 100%; overflow: hidden; background: #06304f; }

/* Each panel has its own part of the window, so none can run into another. These rules are for a
   roomy window, and the layouts for small ones are at the end.

   The camera has to know how much of the reef is covered. So if a panel, the toolbar or the clear
   patch in the middle changes size, see to the constants in src/page/camera.stet. */
main {
  /* The gap between the panels and the window's edges. */
  --edge: 0.75rem;

  /* The party's panel is this wide if there's room, and the logbook is at least this wide. */
  --panel-width: 20.5rem;

  /* Anything at one side that's no wider than this leaves 30 pixels clear round the middle. */
  --beside-middle: calc(50vw - 32px - var(--edge));

  /* From the bottom of the window to just above the toolbar and its hint. */
  --toolbar-room: 7.5rem;

  position: fixed;
  inset: 0;
  display: grid;
  grid-template:
    "masthead party" auto
    "logbook party" minmax(0, 1fr)
    "toolbar toolbar" auto
    / minmax(0, 1fr) auto;
  place-items: start;
  gap: 0.25rem;
  padding: var(--edge);
  background: none;
  color: #e9f6f7;
}

canvas {
  position: fixed;
  inset: 0;
  width: 100%;
  height: 100%;
  touch-action: none;
  cursor: crosshair;
}

.panel {
  position: relative;
  padding: 0.75rem 1rem;
  border: 1px solid rgb(255 255 255 / 0.12);
  border-radius: 14px;
  background: rgb(5 26 40 / 0.86);
  box-shadow: 0 6px 24px rgb(0 12 24 / 0.35);
  pointer-events: auto;
}

.no-gpu { position: fixed; top: 45%; left: 50%; translate: -50% -50%; }

/* These match the colors in the picture. */
.ink-goatfish { --ink: #ffd426; }
.ink-wrasse { --ink: #dc78ff; }
.ink-grouper { --ink: #55a8ff; }
.ink-sergeant { --ink: #edf5f3; }
.ink-shrimp { --ink: #ffa3a8; }
.ink-octopus { --ink: #ff6b5e; }
.ink-net { --ink: #b3ff95; }
.ink-scoop { --ink: #ff9530; }
.ink-watch { --ink: #8fe6ee; }

/* The toolbar */
.toolbar {
  position: relative;
  display: grid;
  grid-area: toolbar;
  justify-items: center;
  gap: 0.25rem;
  width: 100vw;
  margin-left: calc(-1 * var(--edge));
  pointer-events: none;
}

.toolbar .panel { display: flex; gap: 0.5rem; max-width: calc(100vw - 0.75rem); padding: 0.35rem; }

.hint {
  margin: 0 0.5rem;
  padding: 0.15rem 0.8rem;
  border-radius: 1rem;
  background: rgb(5 26 40 / 0.7);
  font-size: 0.85rem;
  text-align: center;
}

.tools { display: flex; gap: 2px; min-width: 0; }

/* The buttons shrink alike to fit the window, but none gets narrower than its label. */
.tools button {
  flex: 0 1 auto;
  flex-direction: column;
  gap: 0.15rem;
  width: 4.4rem;
  min-width: max-content;
  height: auto;
  padding: 0.45rem 1px 0.3rem;
  border-radius: 10px;
  font-size: 0.75rem;
}

.tools + .tools { padding-left: 0.5rem; border-left: 1px solid rgb(255 255 255 / 0.12); }
.tools svg { width: 1.5rem; height: 1.5rem; color: var(--ink); }

.tools [aria-pressed="true"] {
  background: color-mix(in srgb, var(--ink) 20%, transparent);
  box-shadow: inset 0 0 0 1.5px var(--ink);
}

/* The names under the animals. They're in pixels, since tags.stet works out their sizes. */
.tags { position: fixed; inset: 0; contain: strict; pointer-events: none; }

.tags span {
  position: absolute;
  top: 0;
  left: 0;
  transform: translateX(-50%);
  will-change: translate;
  border-radius: 9px;
  background: #051a28;
  color: var(--ink);
  font: 600 12px/17px var(--font-sans);
  text-align: center;
  white-space: nowrap;
}

.tags .ink-octopus { color: #ffe2d2; font-size: 13px; }

/* The party's panel */
.party {
  grid-area: party;
  width: min(var(--panel-width), var(--beside-middle));
  max-height: 100%;
  padding-top: 0;
  overflow-y: auto;
  font-size: 0.85rem;
}

.particulars { container-type: inline-size; }
.party header { display: flex; align-items: center; padding-top: 0.75rem; }
.party hgroup { flex: 1; }
.party h2 { margin: 0; font: italic 600 1.2rem/1.3 var(--font-heading); }

.party h3, .masthead h2 {
  margin: 0.8rem 0 0.35rem;
  color: #8fb6bf;
  font: 600 0.68rem var(--font-sans);
  letter-spacing: 0.08em;
  text-transform: uppercase;
}

.doing { margin: 0; color: #bfdde2; }
.bar { display: flex; gap: 2px; height: 0.5rem; overflow: hidden; border-radius: 0.25rem; }
.bar span { background: var(--ink); transition: width 0.2s linear; }

.shares {
  display: flex;
  flex-wrap: wrap;
  gap: 0 0.75rem;
  margin: 0.3rem 0 0;
  padding: 0;
  list-style: none;
  font-size: 0.78rem;
}

.shares li { margin: 0; color: var(--ink); font-variant-numeric: tabular-nums; }

.party .memory, .party .memory :is(table, thead, tr, th, td) {
  border: 0;
  background: none;
  box-shadow: none;
}

/* The figures take the room that they need, and the names have the rest. */
.party .memory { margin: 0; padding: 0; overflow: visible; }
.party .memory table { width: 100%; min-width: 0; table-layout: auto; }
.party .memory :is(th, td) { width: auto; height: auto; padding: 0.18rem 0; font-size: 0.8rem; }
.party .memory :is(th, td):first-child { width: 100%; }
.party .memory :is(th, td):nth-child(n + 3) { padding-left: 0.45rem; }

/* The headings stay in sight, and the rows scroll under them. */
.party .memory thead th { background: #051a28; }
.party .memory thead th:first-child { box-shadow: -1rem 0 #051a28; }
.party .memory thead th:last-child { box-shadow: 1rem 0 #051a28; }
.alone { margin: 0.18rem 0; color: #bfdde2; font-size: 0.8rem; }
.fish { display: flex; align-items: center; gap: 0.35rem; white-space: nowrap; }
.fish svg, .fish b, .fish.leader small { color: var(--ink); }
.owing { padding: 0 0.35rem; border-radius: 0.5rem; background: #c22a45; color: white; }

.fish small {
  flex: 1;
  contain: inline-size;
  overflow: hidden;
  color: #8fb6bf;
  font-size: 0.75rem;
  text-overflow: ellipsis;
}

/* In a narrow panel, what a fish is doing goes under its name. */
@container (max-width: 17.25rem) {
  .fish { display: grid; gap: 0; line-height: 1.15; }
  .fish svg { display: none; }
  .fish small { font-size: 0.65rem; }
}

.diary {
  margin: 0.6rem 0 0;
  padding: 0.5rem 0 0;
  border-top: 1px solid rgb(255 255 255 / 0.12);
  list-style: none;
  font-size: 0.8rem;
}

.diary:empty { display: none; }
.diary li { margin: 0; }
.diary li + li { color: #8fb6bf; }

/* The title, and the figures for the whole reef */
.masthead { grid-area: masthead; font-size: 0.85rem; font-variant-numeric: tabular-nums; }
.masthead h1 { margin: 0; font: italic 600 1.2rem/1.3 var(--font-heading); }
.masthead h2 { margin: 0.6rem 0 0.1rem; }
.population { margin: 0; color: #bfdde2; }
.fates { display: grid; grid-template-columns: repeat(4, 3.8rem); gap: 0; margin: 0; }
.fates div { display: flex; flex-direction: column-reverse; }
.fates dt { color: #8fb6bf; font-size: 0.72rem; font-weight: 400; }
.fates dd { margin: 0; color: #ffc4c7; font-weight: 600; }
.masthead .row { flex-wrap: nowrap; gap: 0.3rem; }
.masthead button { margin: -0.7rem -0.5rem -0.7rem 0; }

/* The logbook, which keeps clear of the middle of the window */
.logbook {
  --paper: #061d2c;
  --ink-mark: #8fe6ee;
  display: flex;
  flex-direction: column;
  grid-area: logbook;
  width: clamp(var(--panel-width), 50vw - 3rem, 26rem);
  max-height: 100%;
  padding: 0.15rem 0 0.25rem;
  background: var(--paper);
  font-size: 0.78rem;
  font-variant-numeric: tabular-nums;
  line-height: 1.3;
}

.logbook header { display: flex; align-items: center; padding: 0 0.3rem 0 0.6rem; }
.logbook header button { width: 1.9rem; height: 1.7rem; min-height: 0; }
.logbook h2 { flex: 1; margin: 0; font: italic 600 1.1rem/1.3 var(--font-heading); }
.logbook p { margin: 0; }
.logbook b { color: var(--ink); }

/* A glow along the bottom shows while there's more to scroll to. */
.pages {
  container-type: inline-size;
  overflow-y: auto;
  padding: 0 0.6rem;
  background:
    linear-gradient(var(--paper), var(--paper)) bottom / 100% 1rem no-repeat local,
    linear-gradient(transparent, #1f5f78) bottom / 100% 1rem no-repeat;
  scrollbar-width: thin;
}

.chart { display: block; width: 100%; height: auto; overflow: visible; }
.chart:has(.flag) { cursor: pointer; }
.chart text { fill: #bfdde2; font-size: 10px; text-anchor: middle; }
.chart .counts text { text-anchor: end; }
.chart .axis { fill: #8fb6bf; }
.chart line { stroke: rgb(255 255 255 / 0.2); }

.chart polyline {
  fill: none;
  stroke: var(--ink);
  stroke-width: 1.6;
  stroke-linecap: round;
  stroke-linejoin: round;
}

.chart .ink-octopus { stroke-width: 2.4; }
.chart .ink-shrimp { stroke-dasharray: 2 4; }
.flag { fill: none; stroke: #587c87; }
.flag.compared { fill: var(--ink-mark); stroke: var(--ink-mark); }

.key {
  display: grid;
  grid-template-columns: repeat(3, auto);
  margin: 0;
  padding: 0;
  list-style: none;
  font-size: 0.7rem;
}

.key li { display: flex; align-items: center; gap: 0.3rem; margin: 0; color: var(--ink); }
.key li::before { content: ""; width: 0.8rem; border-top: 2px solid; }
.key .ink-shrimp::before { border-top-style: dotted; }

/* The marks, the rows and the footnote have fixed heights, so that a new mark moves no button. */
.marks {
  /* The height that the title, the rest of the logbook and the toolbar need in a roomy window. The
     list grows only into what's left, from about one and a half marks to two and a half. */
  --rest-of-page: 47rem;
  height: clamp(2.55rem, 100dvh - var(--rest-of-page), 3.9rem);
  margin: 0.15rem 0;
  overflow-y: auto;
  color: #8fb6bf;
  scrollbar-width: thin;
}

.marks button {
  display: flex;
  gap: 0.4rem;
  align-items: center;
  justify-content: start;
  width: 100%;
  padding: 0.25rem 0.4rem;
  border-radius: 6px;
  outline-offset: -2px;
  text-align: left;
}

.marks svg { flex: none; width: 0.8rem; height: 0.8rem; }
.marks [aria-pressed="true"] { background: rgb(143 230 238 / 0.16); color: var(--ink-mark); }
.period { color: #bfdde2; }
.footnote { height: 2.6em; }
.now { font-weight: 600; }
.before { color: var(--ink-mark); }

/* The measures of the logbook's table. Its columns and its type both scale with its width, so what
   fits at one width fits at all. A cqw is a hundredth of that width. If you change one, run the
   scripts in test/, which read the table at every width. */
.figures {
  /* Each column's share of the width. The last is for each of Ate, Led, Helped and Punched. */
  --animal-column: 58fr;
  --on-reef-column: 32fr;
  --in-bucket-column: 36fr;
  --figure-column: 46.5fr;

  /* Type that's no larger than this fits "12,345" in a figure's column. */
  --figure-type: 3.8cqw;

  /* This fits "Punched" there. */
  --heading-type: 3.2cqw;

  /* This fits "was 1,234" there on one line, and a longer one on two. */
  --was-type: 3.05cqw;

  /* These fit both of a species' buttons under the first three columns. */
  --button-type: 3.4cqw;
  --button-padding: 1.4cqw;
  --button-height: 1.5rem;
}

.logbook .figures, .logbook .figures :is(table, thead, tbody, tr, th, td) {
  display: block;
  width: auto;
  min-width: 0;
  height: auto;
  margin: 0;
  padding: 0;
  overflow: visible;
  border: 0;
  background: none;
  box-shadow: none;
  font-size: inherit;
  line-height: inherit;
  white-space: normal;
}

/* A species' buttons go under its name and numbers, so that a row fits a phone. */
.logbook .figures tr {
  display: grid;
  grid-template-columns:
    var(--animal-column) var(--on-reef-column) var(--in-bucket-column)
    repeat(4, var(--figure-column));
  padding: 0.15rem 0;
  border-bottom: 1px solid rgb(255 255 255 / 0.12);
  font-size: min(1em, var(--figure-type));
}

.logbook .figures tbody tr { grid-template-rows: 1.3em var(--button-height); }
.logbook .figures thead { position: sticky; top: 0; z-index: 1; background: var(--paper); }

.logbook .figures th {
  align-self: end;
  color: #8fb6bf;
  font-size: min(0.68rem, var(--heading-type));
}

.logbook .figures th:is(:nth-child(2), :nth-child(3)) { justify-self: end; width: min-content; }
.logbook .figures td:nth-child(n + 4) { grid-row: span 2; padding-left: 2px; }
.logbook .figures td:last-child { display: flex; grid-area: 2 / 1 / 3 / 4; gap: 3px; padding: 0; }
.logbook .figures th:last-child { position: absolute; }

/* A long "was" wraps, and its two lines are just as high as the buttons. */
.figures .before {
  display: block;
  font-size: min(0.7rem, var(--was-type));
  line-height: calc(var(--button-height) / 2);
}

/* A wide table can be shorter, which keeps all its buttons in sight in a laptop's window. Its first
   row has room for only one line of "was", so that's made to fit. */
@container (min-width: 23rem) {
  .figures {
    /* "On reef" and "In bucket" each take one line. */
    --animal-column: 52fr;
    --on-reef-column: 31fr;
    --in-bucket-column: 43fr;

    /* This fits "was 12,345" on one line. */
    --was-type: 2.6cqw;
  }

  .logbook .figures tr { padding: 0.05rem 0; }
  .logbook .figures tbody tr:first-child { grid-template-rows: 1.3em 0.9rem; }
  .logbook .figures th:is(:nth-child(2), :nth-child(3)) { width: max-content; }
  .figures .before { white-space: nowrap; }
}

.figures button {
  height: var(--button-height);
  min-height: 0;
  padding: 0 var(--button-padding);
  background: #17465c;
  font-size: min(0.72rem, var(--button-type));

  /* A button that's scrolled to stops clear of the headings. */
  scroll-margin-top: 3.5rem;
}

.figures .idle { opacity: 0.5; }
.logbook .got-away { display: flex; align-items: baseline; gap: 0.5rem; padding-top: 0.25rem; }

/* The field guide */
.guide {
  width: min(36rem, 100vw - 1.5rem);
  max-width: none;
  background: #082333;
  font-size: 0.9rem;
}

.guide header { display: flex; align-items: center; justify-content: space-between; }
.guide h2 { font-style: italic; }
.guide h3 { font-size: 1rem; }
.guide b, .species-list svg { color: var(--ink); }
.guide .shortcuts { display: block; columns: 9rem; }
.guide footer { flex-wrap: wrap; }
.species-list { padding: 0; list-style: none; }
.species-list li { display: flex; align-items: center; gap: 0.6rem; }
.species-list svg { flex: none; }

/* The messages. Only the rule for .toasts places them, and a layout changes just these measures. */
main {
  --messages-left: auto;
  --messages-right: var(--edge);
  --messages-width: min(var(--beside-middle), 100vw - var(--logbook-room, 0px));
}

/* In a narrow window the logbook reaches past the middle, and a message keeps clear of it. */
main:has(.logbook) { --logbook-room: calc(var(--panel-width) + 1.5rem); }

.toasts {
  --toasts-inset: auto var(--messages-right) var(--toolbar-room) var(--messages-left);
  max-width: var(--messages-width);
}

/* A tap goes through them to the reef. */
.toasts, .toast { pointer-events: none; }
.toast button { pointer-events: auto; }

/* The layouts for small windows. Each is written inside the one that it refines, and no window is
   both upright and sideways. These are their sizes in pixels, for the usual size of type.

     small           up to 704 wide, or up to 480 high
       upright       no wider than it's high
       sideways      wider than it's high, and up to 704 wide or up to 368 high
         low         up to 368 high

   The tests try both sides of each size, so if one changes, change src/window_sizes.txt too. */

/* Small. It keeps only what matters most, so that the reef still shows. */
@media (max-width: 44rem), (max-height: 30rem) {
  main {
    --edge: 0.5rem;

    /* From the top of the window to just under the title. */
    --title-room: 3.2rem;

    /* The party's panel is no higher than this, and scrolls. */
    --party-height: 12.4rem;
  }

  .masthead { padding: 0.45rem 0.75rem; }
  .masthead h1, .party h2 { font-size: 1rem; }
  .masthead :is(h2, .population, .fates), .party :is(h3, .diary) { display: none; }
  .party { max-height: min(var(--party-height), 100%); padding: 0 0.75rem 0.45rem; }
  .party header { padding-top: 0.45rem; }
  .bar { margin-top: 0.3rem; }
  .hint { font-size: 0.75rem; }

  /* The newest message comes first. */
  .toast ~ .toast { display: none; }

  /* Upright or sideways, this width has room for the logbook or the party's panel, but not both. */
  @media (max-width: 44rem) {
    .logbook ~ .party { display: none; }
  }

  /* Upright. The panels go above the middle, and the toolbar has two rows. */
  @media (orientation: portrait) {
    main {
      /* A panel under the title that's no higher than this stops 2rem short of the middle. */
      --above-middle: calc(50dvh - var(--title-room) - 2rem);
      --toolbar-room: 9.8rem;
      --messages-right: 1rem;
      --messages-width: none;
      column-gap: 0;
    }

    .party {
      grid-area: logbook;
      width: 100%;
      max-height: min(var(--party-height), var(--above-middle));
    }

    .logbook { width: 100%; max-height: var(--above-middle); }
    .toolbar .panel { flex-direction: column; gap: 0.2rem; }
    .tools button { width: 3.5rem; font-size: min(0.7rem, 2.8vw); }
    .tools + .tools { padding: 0; border: 0; }
    .tools + .tools button { flex: auto; flex-direction: row; gap: 0.3rem; width: auto; }
    .tools + .tools svg { width: 1rem; height: 1rem; }
  }

  /* Sideways. The toolbar is one low row. */
  @media (orientation: landscape) and ((max-width: 44rem) or (max-height: 23rem)) {
    .toolbar .panel { gap: 0.25rem; padding: 0.2rem; }
    .tools button { gap: 0.1rem; padding: 0.3rem 1px 0.2rem; font-size: min(0.7rem, 1.85vw); }
    .tools + .tools { padding-left: 0.25rem; }
    .tools svg { width: 1.15rem; height: 1.15rem; }

    /* Low. With no room under the octopus or the party's panel, the hint and the messages go on the
       left. They give way there to the logbook. */
    @media (max-height: 23rem) {
      main { --toolbar-room: 4.25rem; }
      main:not(:has(.logbook)) { --messages-left: var(--edge); --messages-right: auto; }

      .hint {
        position: fixed;
        inset: var(--title-room) auto auto var(--edge);
        max-width: var(--beside-middle);
        margin: 0;
      }

      .logbook ~ .toolbar .hint { display: none; }
    }
  }
}
