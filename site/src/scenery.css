.sky { fill: var(--sky) }
.ray { fill: #fff; opacity: 0.07 }
.silhouette { fill: #140b24; opacity: 0.34 }
.moon { fill: #fdf1c7 }
.window { fill: #ffd978; opacity: 0.4 }
.string { fill: none; stroke: #fff6e3; opacity: 0.6 }
.flag { opacity: 0.6 }
.tint-0 { fill: var(--gold) }
.tint-1 { fill: #ff7d85 }
.tint-2 { fill: #fff6e3 }
.tint-3 { fill: #79d2e6 }
.pool { fill: #ffe9b0; opacity: 0.42 }
.apron { fill: #4a2220; stroke: #d9a441; stroke-width: 2 }
.footlight { fill: #ffeeb0; stroke: #ffd56655; stroke-width: 7 }

.crowd { fill: #170c1c }
.raised-arms { display: none; stroke: #170c1c; stroke-width: 7; stroke-linecap: round }
.cheering .raised-arms { display: inline }
.cheering .spectator { animation: cheer 0.3s ease-in-out 20 alternate }

@keyframes cheer {
  to { translate: 0 -7px }
}

.confetti { opacity: 0; transform-box: fill-box; transform-origin: center; animation: flutter 3s linear }

@keyframes flutter {
  0%, 90% { opacity: 1 }
  100% { translate: 30px 340px; rotate: 900deg }
}

.drape, .valance { position: absolute; top: 0; pointer-events: none }

.drape {
  width: max(22px, 15% - 34px);
  height: 88%;
  background: repeating-linear-gradient(90deg, #6e1220 0, #b8283a 14px, #8c1a2a 24px, #6e1220 28px);
  clip-path: polygon(0 0, 100% 0, 96% 18%, 85% 36%, 67% 53%, 42% 68%, 50% 82%, 54% 100%, 0 100%);
}

.left { left: 0 }
.right { right: 0; scale: -1 1 }

.valance {
  width: 100%;
  height: 18px;
  background: radial-gradient(50% 100% at 50% 0, #8c1a2a 40%, #b8283a 84%, var(--gold) 86% 97%, transparent)
    50% 0 / 64px 100%;
  filter: drop-shadow(0 2px 2px #0008);
}
