// Keeps a canvas sharp, and paints it on every frame.
import browser
import ./paint/brush { Pen }
import ./paint/layout { picture_width }

// `paint` is given the time in seconds. Everything that only decorates moves by that clock, so it
// stands still for someone who has asked for less motion.
pub fn keep_painted(canvas: HTMLCanvasElement, paint: fn(Pen, F64)) {
  pen = canvas.get_context("2d") else return
  loop {
    now = await Window.next_frame()
    fit_to_screen(canvas)
    zoom = F64(canvas.width) / picture_width
    pen.set_transform(zoom, 0, 0, zoom, 0, 0)
    pen.line_cap = :round
    pen.line_join = :round
    is_still = Window.matches_media("(prefers-reduced-motion: reduce)")
    paint(pen, if is_still { 0.0 } else { now / 1000.0 })
  }
}

fn fit_to_screen(canvas: HTMLCanvasElement) {
  width = screen_pixels(canvas.client_width)
  height = screen_pixels(canvas.client_height)
  if canvas.width == width and canvas.height == height { return }
  canvas.width = width
  canvas.height = height
}

fn screen_pixels(length: Int) -> Int {
  (F64(length) * window.device_pixel_ratio).to_int_clamped(1, 8000)
}
