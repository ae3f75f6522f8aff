@import "stet/look";

body { margin: 0; background: #0c0f17; }

.lab { display: grid; height: 100dvh; }

.stage { position: relative; min-height: 0; overflow: hidden; }
.stage canvas { position: absolute; inset: 0; width: 100%; height: 100%; touch-action: none; }
.stage .alert { position: absolute; inset: 40% 1rem auto; }
