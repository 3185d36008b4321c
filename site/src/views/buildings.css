svg { display: block; width: 100%; height: auto; overflow: visible }
text { text-anchor: middle; font: 700 12px var(--font-sans) }

.wall-0 { --wall: light-dark(#e4c8a0, #6b5a44) }
.wall-1 { --wall: light-dark(#c98a6b, #6a4334) }
.wall-2 { --wall: light-dark(#f2e6cf, #716a5c) }
.wall-3 { --wall: light-dark(#c2b4a1, #575046) }
.wall-4 { --wall: light-dark(#dfad98, #6e5145) }
.paint-0 { --paint: #26574b }
.paint-1 { --paint: #8c2f33 }
.paint-2 { --paint: #2b4469 }
.paint-3 { --paint: #8c5e14 }
.paint-4 { --paint: #5b3a5e }
.paint-5 { --paint: #1f6573 }
.paint-6 { --paint: #3b3835 }

.wall { fill: var(--wall) }
.paint { fill: var(--paint) }
.roof { fill: light-dark(#5f5a5e, #3d3b44) }
.ridge { fill: none; stroke: light-dark(#5f5a5e, #4b4953); stroke-width: 4; stroke-linejoin: round }
.glass { fill: light-dark(#fff6dc, #ffdf8e); stroke: #0003 }
.sign { fill: #fff6dc; font-family: var(--font-heading) }
.count { font-size: 19px }
.note { fill: #2a231b }
.spines { stroke: var(--paint); stroke-width: 3; opacity: 0.6 }
.awning { stroke: #d9573a; stroke-width: 7; stroke-dasharray: 6.36 }
.brick { fill: light-dark(#9c4f38, #6f3827) }
.timber { fill: light-dark(#4d5f6e, #3d4c59) }
.doorway { fill: #211f22 }
.box { fill: #c99a62 }

.unfilled { fill: #f7bc5c }
.filled, .whole { fill: #fff }
.slip { filter: drop-shadow(0 1px 1px #0005) }
.slip text { fill: #2a231b; font-size: 13px }
.crate rect { fill: #bf2f38; stroke: #fff6dc }
.crate text, .van text { fill: #fff; font-size: 11px }

.van { --paint: #3d5476 }
.van.back { --paint: #bf2f38 }
.van text { font-size: 12px }
.wheel { fill: #ddd; stroke: #222; stroke-width: 3 }
.smoke { fill: #9a948e; animation: drift 3s linear infinite }

@keyframes drift {
  to { translate: 22px -20px; opacity: 0 }
}
