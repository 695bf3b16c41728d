<style>
text { font-family: "Liberation Sans", Helvetica, Arial, sans-serif; font-size: 13px; fill: #e9e6f2 }
.backdrop { fill: #161522 }
.panel { fill: #282a3e }
.title { font-size: 26px; font-weight: bold }
.faint { fill: #a9abc4 }
.on-time { fill: #22774a }
.late { fill: #cf2f3f }
.readout text { font-weight: bold; text-anchor: middle }
.clock text { font-size: 32px }

.walkway { fill: none; stroke: #3a3e5a; stroke-width: 22; stroke-linecap: round; stroke-linejoin: round }
.passage, .passage-end { fill: none; stroke: #45c4a0; stroke-width: 3; stroke-linejoin: round }
.passage { stroke-dasharray: 9 6 }
.stage { fill: #d9b27c }
.stage-name { font-size: 20px; letter-spacing: 8px; text-anchor: middle; fill: #b58c55 }
.scenery { fill: none; stroke: #9c2c45; stroke-width: 8; stroke-linecap: round; stroke-linejoin: round }
.door { fill: #fff3cf; stroke: #5b3d1a; stroke-width: 2 }
.door-name { font-weight: bold; fill: #5b3d1a; stroke: #d9b27c; stroke-width: 3; paint-order: stroke }
.booth { fill: #444a6e }
.lit { fill: #6a6f9c; stroke: #ffd866; stroke-width: 2 }
.station-name { font-weight: bold; text-anchor: middle; fill: #ffd866 }
.person-name { font-size: 12px; text-anchor: middle; stroke: #161522; stroke-width: 3; stroke-linejoin: round; paint-order: stroke }
.more text { font-size: 12px; fill: #ffd866; stroke: #161522; stroke-width: 2; stroke-linejoin: round; paint-order: stroke }
.bubble text { font-size: 11px; fill: #fff }

.heading { font-size: 15px; font-weight: bold }
.busy { fill: #ffd866 }
.verdict { text-anchor: end }
.countdown text { font-size: 15px; fill: #fff }
.tick { font-size: 11px; text-anchor: middle; fill: #a9abc4 }
.scene { fill: #d9b27c }
.fitting { fill: #7f86d8 }
.bar-label { font-size: 11px; fill: #3d2810 }
.playhead { stroke: #fff; stroke-width: 2 }

.skin { fill: #e3b491; stroke: #161522; stroke-width: 0.6 }
.rehearsal { fill: #9298ad; stroke: #161522; stroke-width: 0.6 }
.crew .rehearsal { fill: #6fdcf0 }
.garment { stroke: #0d0c14; stroke-width: 0.7; stroke-linejoin: round }
.dark { stroke: #b9bcd6 }
</style>
