/* Each material has a ground, and some have stones, grains or fibers on it. */
[data-material="sandstone"] { --ground: #e9e0cb; --grain: #d3b07c }
[data-material="limestone"] { --ground: #efe9da; --grain: #d9d0b2 }
[data-material="granite"] { --ground: #dcd8cf; --grain: #a3a5a6 }
[data-material="rubble"] { --ground: #d8ccb2; --grain: #b29c7a }
[data-material="brick"] { --ground: #e9e0cb; --grain: #b9664a }
[data-material="cob"] { --ground: #c08a5c; --grain: #e9cb86 }
[data-material="lime_render"] { --ground: #f3ecd9 }
[data-material="cement_render"] { --ground: #a9aaa6 }
[data-material="lime_plaster"] { --ground: #fbf6e9 }
[data-material="gypsum_plaster"] { --ground: #e8c4b4 }
[data-material="plasterboard"] { --ground: #d9dbd8 }
[data-material="boards"] { --ground: #b98852; --grain: #7d552b }
[data-material="air_gap"] { --ground: #dfecf2 }
[data-material="paint"] { --ground: #6f8fa8 }
[data-material="vinyl"] { --ground: #a56a92 }
[data-material="tiles"] { --ground: #79b0b0 }
[data-material="lime_coat"] { --ground: #e6ddc4 }
[data-material="adhesive"] { --ground: #b8b5ad }
[data-material="wood_fiber"] { --ground: #dcae6a; --grain: #a5722f }
[data-material="cork"] { --ground: #96643f; --grain: #583520 }
[data-material="hemp_lime"] { --ground: #d6cf9f; --grain: #8f8a52 }
[data-material="calcium_silicate"] { --ground: #eef0ee; --grain: #bcc4c4 }
[data-material="mineral_wool"] { --ground: #efd976; --grain: #b39a2e }
[data-material="foam"] { --ground: #f3e3a6; --grain: #d6bf6e }
[data-material="polystyrene"] { --ground: #cfd4d9; --grain: #f6f8fa }
[data-material="membrane"] { --ground: #2f7d5b }
[data-material="foil"] { --ground: #6b7785 }
[data-material="acrylic_render"] { --ground: #e3d6c8 }

.band rect { fill: var(--ground); stroke: #4a403366; stroke-width: 0.75 }
.band path { fill: var(--grain); stroke: #4a403340; stroke-width: 0.75 }

.band:is([data-material="cob"], [data-material="boards"], [data-material="wood_fiber"], [data-material="hemp_lime"], [data-material="mineral_wool"]) path {
  fill: none;
  stroke: var(--grain);
  stroke-width: 1.2;
  stroke-linecap: round;
}

/* A film is too thin to see at scale, so it's outlined in its own color. */
.band:is([data-material="paint"], [data-material="vinyl"], [data-material="membrane"], [data-material="foil"]) rect {
  stroke: var(--ground);
  stroke-width: 3;
}

.swatch {
  display: inline-block;
  flex: none;
  width: 1.1em;
  height: 1.1em;
  border: 1px solid #4a403366;
  border-radius: 4px;
  background: radial-gradient(circle, var(--grain, var(--ground)) 55%, var(--ground) 58%);
  print-color-adjust: exact;
}

.ruler path { stroke: var(--ink); stroke-width: 1 }
.ruler text { font-size: 0.9em; text-anchor: middle }
.ruler .total { font-size: 1em; font-weight: 600 }
