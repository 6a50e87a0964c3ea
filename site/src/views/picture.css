.mobile {
  position: absolute;
  inset: 0;
  width: 100%;
  height: 100%;
  overflow: visible;
  user-select: none;
  touch-action: pinch-zoom;

  /* On a layer of its own, the mobile can move without the landscape being painted again. */
  will-change: transform;
}

.hook { fill: #ffffff50; stroke: #fff; stroke-width: 2.5; pointer-events: none; transition: r 0.15s }
.hook.target { r: 22px; fill: #ffe27acc }
