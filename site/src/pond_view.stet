// The canvas.
import browser
import ./picture

pub view PondView() {
  <div class="basin">
    <canvas
      id="pond"
      role="img"
      aria-label="The pond"
      on.mount={picture.watch_size(element)}
    ></canvas>
  </div>
}
