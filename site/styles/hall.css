/* The hall is redecorated every twenty years. */
.era-0 { --hall: #efe2c2; --crowd: #e0cfa6; --floor: #b98f5c; --carpet: #b4553f; --flag-0: #c98b72; --flag-1: #fffaec; --flag-2: #92a889; --trousers: #6c6660; }
.era-1 { --hall: #e3e6d4; --crowd: #d0d6bb; --floor: #a88e68; --carpet: #5d7a58; --flag-0: #cf8078; --flag-1: #fffdf4; --flag-2: #8099b5; --trousers: #6f6448; }
.era-2 { --hall: #d5ebe6; --crowd: #bcddd6; --floor: #d9c49a; --carpet: #dd7d3c; --flag-0: #efa56c; --flag-1: #f6dc78; --flag-2: #6fb5ae; --trousers: #46586b; }
.era-3 { --hall: #f4dfe4; --crowd: #e9c9d4; --floor: #a9a3b8; --carpet: #3f9c9c; --flag-0: #ec8fb4; --flag-1: #fbf0a0; --flag-2: #78cfcf; --trousers: #8c86a3; }
.era-4 { --hall: #dde6f2; --crowd: #c7d5e8; --floor: #a7b0ba; --carpet: #3f66ad; --flag-0: #8ea9dc; --flag-1: #fff; --flag-2: #b6d47a; --trousers: #454a55; }
.era-5 { --hall: #ebe7f3; --crowd: #d9d2e8; --floor: #8fb586; --carpet: #6b4a94; --flag-0: #b299d4; --flag-1: #fff; --flag-2: #e5c468; --trousers: #38405c; }

.hall {
  .wall { fill: var(--hall); }
  .window { fill: #fff7; stroke: var(--crowd); stroke-width: 26; }
  .spectator { fill: var(--crowd); }
  .floor { fill: var(--floor); }
  .carpet { fill: var(--carpet); }
  .rope { fill: none; stroke: #a89a7c; stroke-width: 7; }
  .post { fill: #c9b079; }
  .flag { opacity: 0.75; }
  .flag-0 { fill: var(--flag-0); }
  .flag-1 { fill: var(--flag-1); }
  .flag-2 { fill: var(--flag-2); }
}

.judge {
  stroke: #33211a;
  stroke-width: 6;
  stroke-linejoin: round;

  .shadow { stroke: none; opacity: 0.16; }
  .trousers { fill: var(--trousers); }
  .pinstripes { stroke: #fff5; stroke-width: 4; }
  .suit { fill: #37312f; }
  .skin { fill: #dfae8c; }
  .clipboard { fill: #fffaec; }
  .sleeve { fill: none; stroke: #262120; stroke-width: 84; stroke-linecap: round; }
}

.course-stairs .dog .shadow { display: none; }

.stairs {
  .wood { fill: #b78d5d; }
  .runner { fill: none; stroke: var(--carpet); stroke-width: 22; }
  .biscuits { fill: #d9a15a; }
  .bowl { fill: #b3312c; stroke: #33211a; stroke-width: 7; }
}
