#field {
  overflow: hidden;
  border-radius: 14px 14px 0 0;
  user-select: none;
  -webkit-tap-highlight-color: transparent;
}

svg { display: block; width: 100%; touch-action: pinch-zoom }
