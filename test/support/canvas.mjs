// This runs in the page. After each call of that method on the stage's canvas, `note` is given the
// pen and the call's arguments. Each frame begins with a call of setTransform.
export function afterPainting(method, note) {
  const pen = CanvasRenderingContext2D.prototype;
  const paint = pen[method];
  pen[method] = function (...args) {
    paint.apply(this, args);
    if (this.canvas.matches(".stage canvas")) note(this, ...args);
  };
}
