.mobile {
  position: absolute;
  inset: 0;
  width: 100%;
  height: 100%;
  overflow: visible;
  user-select: none;
  touch-action: pinch-zoom;

  /* On a layer of its own, the mobile can move without the landscape being painted again. */
  will-change: transform;
}
