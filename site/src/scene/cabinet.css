.back-wall { fill: #0a1218 }
.window { fill: #9fd8ff0d; stroke: #56738a; stroke-width: 4 }
.glint { stroke: #ffffff12; stroke-width: 5 }
.steel { fill: #3a5164; stroke: #62819a; stroke-width: 1.5 }
.green .steel { fill: #14695f; stroke: #36a697 }
.green .window { stroke: #2b8f82 }
.name { fill: #f1f6fa; font-size: 16px; font-weight: 700; letter-spacing: .12em; text-anchor: middle; text-transform: uppercase }
.vents { stroke: #0005; stroke-width: 3; stroke-linecap: round }
.feet { stroke: #33485a; stroke-width: 7 }
.rejects { fill: #dbe6ee; font-size: 14px; text-anchor: middle }

.beacon { fill: var(--tone) }
.glow { fill: var(--tone); opacity: .2 }
.cabinet.tone-broken .window { fill: #ff6b6b30; stroke: var(--broken) }
.smoke { fill: #9db0c0; opacity: 0; transform-box: fill-box; transform-origin: center }

@media (prefers-reduced-motion: no-preference) {
  .smoke { animation: rise 1.8s linear infinite }
  .tone-broken .glow { animation: throb .6s alternate infinite }
}

@keyframes rise { from { opacity: .55 } to { transform: translate(12px, -42px) scale(1.9) } }
@keyframes throb { to { opacity: .5 } }

.rod { stroke: #8199ab; stroke-width: 4 }
.head { fill: #c9d6e0 }
.claw { fill: none; stroke: #c9d6e0; stroke-width: 3.5; stroke-linejoin: round }
.spray { stroke: #8fdcff; stroke-width: 2; stroke-dasharray: 3 5; stroke-linecap: round }
.soda { fill: var(--soda) }
.stream { stroke: var(--soda); stroke-width: 2 }
.chute { fill: none; stroke: #f3f6f8; stroke-width: 5; stroke-dasharray: 5 3 }
.tape { fill: none; stroke: #fff6e3; stroke-width: 2 }
.reel { fill: #16897b; stroke: #fff6e3; stroke-width: 7 }
