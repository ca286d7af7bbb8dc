.ripple, .shallows, .paving { fill: none; stroke-linecap: round; stroke-linejoin: round }
.ripple { stroke: #fff; }
.ripple.far { stroke-width: 50; opacity: .05 }
.ripple.near { stroke-width: 30; opacity: .07 }
.shallows { stroke: #fff; stroke-width: 13; opacity: .12 }
.embankment { fill: #14132b; translate: 0 7px; opacity: .85 }
.land { fill: var(--land); stroke: var(--paving); stroke-width: 2.5 }
.paving { stroke: var(--paving); stroke-width: 9 }
.square { fill: var(--paving) }

.tone-0 { --wall: #9a7f92; --roof: #55304a; --leaves: #35505a }
.tone-1 { --wall: #7f7699; --roof: #2d2a4b; --leaves: #2e4555 }
.tone-2 { --wall: #a88688; --roof: #6a3a48; --leaves: #3d595c }
.tone-3 { --wall: #6f7194; --roof: #41304f; --leaves: #2b3f50 }

.wall { fill: color-mix(in oklab, var(--wall), #1a2040 calc(18% + var(--night) * 48%)) }
.roof { fill: color-mix(in oklab, var(--roof), #0c0f24 calc(10% + var(--night) * 55%)) }
.leaves { fill: color-mix(in oklab, var(--leaves), #10202f calc(var(--night) * 60%)) }
.windows {
  fill: color-mix(in oklab, #262343, #ffd487 clamp(0%, (var(--night) - var(--lights-at)) * 2000%, 100%));
}
