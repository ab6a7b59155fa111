// Reads the page as a person sees it, which a page test can't do: the words on the canvas, and
// whether words stand out from what's behind them.

// This runs in the page, before the page does. It notes the words and dotted lines of each frame.
function watchCanvas() {
  const pen = CanvasRenderingContext2D.prototype;
  const after = (name, note) => {
    const paint = pen[name];
    pen[name] = function (...args) {
      paint.apply(this, args);
      if (this.canvas.matches(".stage canvas")) note(this, ...args);
    };
  };

  let path = [];
  after("setTransform", () => (window.frame = { words: [], dotted: [] }));
  after("beginPath", () => (path = []));
  after("lineTo", (_, x, y) => path.push({ x, y }));
  after("stroke", it => it.getLineDash()[0] === 1 && frame.dotted.push(path));
  after("fillText", ({ font }, text, x, y) => frame.words.push({ text, x, y, font }));

  // These two are as the Web Content Accessibility Guidelines define them.
  const linear = byte => (byte <= 10 ? byte / 3294.6 : ((byte / 255 + 0.055) / 1.055) ** 2.4);
  window.contrast = (one, other) => (Math.max(one, other) + 0.05) / (Math.min(one, other) + 0.05);
  window.luminances = ({ data }) =>
    Array.from({ length: data.length / 4 }, (_, i) => {
      const [red, green, blue] = data.subarray(4 * i, 4 * i + 3);
      return 0.2126 * linear(red) + 0.7152 * linear(green) + 0.0722 * linear(blue);
    });
}

export async function openEyes(tab) {
  await tab.send("Page.enable");
  await tab.send("Page.addScriptToEvaluateOnNewDocument", { source: `(${watchCanvas})()` });
  const features = [{ name: "prefers-reduced-motion", value: "reduce" }];
  await tab.send("Emulation.setEmulatedMedia", { features });
}

// The next frame's words and dotted lines, and the squares' buttons, in the picture's own units.
async function lookAtStage() {
  for (const _ of [1, 2]) await new Promise(requestAnimationFrame);

  const stage = document.querySelector(".stage canvas").getBoundingClientRect();
  const squares = [...document.querySelectorAll("[data-mark]")].map(button => {
    const { left, right, top, bottom } = button.getBoundingClientRect();
    const [x, y] = [(left + right) / 2 - stage.left, (top + bottom) / 2 - stage.top];
    return { name: button.dataset.mark, x: (x * 1000) / stage.width, y: (y * 1000) / stage.width };
  });

  return { ...frame, squares };
}

const distance = (one, other) => Math.hypot(one.x - other.x, one.y - other.y);
const least = (items, key) => items.reduce((best, it) => (key(it) < key(best) ? it : best));

// Returns lists such as ["e3 Aurora 1"], ["c3"] and ["f4 to e3 in 1"]. A word goes with the square or
// the arrow that it's nearest to, as it would for a player.
export async function readStage(tab) {
  const { words, dotted, squares } = await tab.run(lookAtStage);
  const squareAt = point => least(squares, it => distance(it, point)).name;
  const arrowAt = point => least(dotted, dots => Math.min(...dots.map(it => distance(it, point))));
  const matching = pattern => words.filter(word => pattern.test(word.text));

  // The rows' numbers are to the left of the floor.
  const isOnFloor = word => squares.some(it => distance(it, word) < 60);
  const digits = matching(/^\d+$/).filter(isOnFloor);
  const tags = matching(/^[A-Z]/).map(name => {
    const delays = digits.filter(it => squareAt(it) === squareAt(name)).map(it => it.text);
    return [squareAt(name), name.text, ...delays].join(" ");
  });

  // A warning is about 60 units above its dancer's feet.
  const warnings = matching(/^!$/).map(({ x, y }) => squareAt({ x, y: y + 60 }));
  const arrows = dotted.map(dots => {
    const labels = matching(/^in /).filter(it => arrowAt(it) === dots).map(it => it.text);
    return [squareAt(dots[0]), "to", squareAt(dots.at(-1)), ...labels].join(" ");
  });

  return { tags: tags.sort(), warnings: warnings.sort(), arrows: arrows.sort() };
}

// Every word and icon on the cue sheets, with the number of its pixels that stand out clearly from
// the same picture without it.
async function compareSheets(pictures) {
  const [inked, bare] = await Promise.all(pictures.map(async base64 => {
    const bytes = Uint8Array.from(atob(base64), it => it.charCodeAt(0));
    const bitmap = await createImageBitmap(new Blob([bytes]));
    const pen = new OffscreenCanvas(bitmap.width, bitmap.height).getContext("2d");
    pen.drawImage(bitmap, 0, 0);
    return pen;
  }));

  const marks = [...document.querySelectorAll(".sheet :not(.sr-only, svg *)")].flatMap(element => {
    if (element.matches("svg")) return [["an icon", element.getBoundingClientRect()]];
    return [...element.childNodes].filter(node => node.data?.trim()).map(node => {
      const range = new Range();
      range.selectNode(node);
      return [node.data.trim(), range.getBoundingClientRect()];
    });
  });

  return marks.map(([text, { x, y, width, height }]) => {
    const area = [x, y, width, height].map(it => it * devicePixelRatio);
    const [ink, paper] = [inked, bare].map(pen => luminances(pen.getImageData(...area)));
    return { text, clearPixels: ink.filter((it, i) => contrast(it, paper[i]) >= 4.5).length };
  });
}

function showInk(isShown) {
  for (const sheet of document.querySelectorAll(".sheet")) {
    sheet.style.webkitTextFillColor = isShown ? "" : "transparent";
    for (const icon of sheet.querySelectorAll("svg")) icon.style.opacity = isShown ? "" : "0";
  }
}

// Returns the words on the cue sheets that can be read, and those that can't.
export async function readSheets(tab) {
  const pictures = [];
  for (const isShown of [false, true]) {
    await tab.run(showInk, isShown);
    pictures.unshift((await tab.send("Page.captureScreenshot")).data);
  }

  const marks = await tab.run(compareSheets, pictures);
  const textsOf = isClear => marks.filter(it => it.clearPixels >= 20 === isClear).map(it => it.text);
  return { clear: textsOf(true), faint: textsOf(false) };
}
