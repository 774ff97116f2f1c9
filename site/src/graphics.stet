// A browser that resets its graphics takes each canvas away, and later gives it back blank.
import browser

var lost_canvases = Set<Text>()
pub live is_lost = not @lost_canvases.is_empty()

pub var times_restored = 0

// This is on the same clock as an event's time stamp.
pub var restored_at_ms = 0.0

pub fn watch(canvas: HTMLCanvasElement) {
  canvas.on_contextlost(_ => @lost_canvases.add(canvas.id))
  canvas.on_contextrestored(_ => {
    @lost_canvases.swap_remove(canvas.id)
    @times_restored += 1
    @restored_at_ms = window.performance.now()
  })
}
