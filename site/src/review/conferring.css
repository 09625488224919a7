.conferring { display: grid; justify-items: center; gap: 1rem; padding: 25vh 0 }
.conferring progress { width: min(20rem, 80%) }

@media (forced-colors: active) {
  .conferring progress { appearance: none; box-sizing: content-box; border: 1px solid CanvasText }
  progress::-webkit-progress-value { background: CanvasText }
  progress::-moz-progress-bar { background: CanvasText }
}
