// Reads the page as a person sees it, which a page test can't do: the words on the canvas, and
// whether words stand out from what's behind them.
import { afterPainting } from "./canvas.mjs";

// This runs in the page, before the page does. It notes the words and dotted lines of each frame.
function watchCanvas(afterPainting) {
  let path = [];
  afterPainting("setTransform", () => (window.frame = { words: [], dotted: {} }));
  afterPainting("beginPath", () => (path = []));
  afterPainting("lineTo", (_, x, y) => path.push({ x, y }));

  // A line that's stroked twice, for its edge and its color, counts once.
  afterPainting("stroke", it => {
    if (it.getLineDash()[0] === 1) frame.dotted[JSON.stringify(path)] = path;
  });
  afterPainting("fillText", (it, text, x, y) => {
    const { font, textAlign, textBaseline } = it;
    frame.words.push({ text, x, y, style: { font, textAlign, textBaseline } });
  });

  // These two are as the Web Content Accessibility Guidelines define them.
  const linear = byte => (byte <= 10 ? byte / 3294.6 : ((byte / 255 + 0.055) / 1.055) ** 2.4);
  window.contrast = (one, other) => (Math.max(one, other) + 0.05) / (Math.min(one, other) + 0.05);
  window.luminances = ({ data }) =>
    Array.from({ length: data.length / 4 }, (_, i) => {
      const [red, green, blue] = data.subarray(4 * i, 4 * i + 3);
      return 0.2126 * linear(red) + 0.7152 * linear(green) + 0.0722 * linear(blue);
    });
}

// These are found once, since a ballet has no buttons on its squares.
let squares;

export async function openEyes(tab) {
  await tab.runInEveryPage(watchCanvas, afterPainting);
  const features = [{ name: "prefers-reduced-motion", value: "reduce" }];
  await tab.send("Emulation.setEmulatedMedia", { features });
  await tab.visit("/");
  squares = await tab.run(findSquares);
}

// The next frame's words and dotted lines, in the picture's own units.
async function lookAtStage() {
  for (const _ of [1, 2]) await new Promise(requestAnimationFrame);

  const canvas = document.querySelector(".stage canvas");
  const zoom = canvas.width / 1000;
  const [picture, stencil] = [1, 2]
    .map(_ => new OffscreenCanvas(canvas.width, canvas.height))
    .map(it => it.getContext("2d", { willReadFrequently: true }));
  picture.drawImage(canvas, 0, 0);
  stencil.scale(zoom, zoom);

  // A word is written again by itself, to find which pixels should be its ink. Its contrast is the
  // least between any of those and any other in its box, so whatever crosses it brings that down.
  const contrastOf = ({ text, x, y, style }) => {
    const size = Object.assign(stencil, style).measureText(text);
    const [left, top] = [x - size.actualBoundingBoxLeft, y - size.actualBoundingBoxAscent];
    const [right, bottom] = [x + size.actualBoundingBoxRight, y + size.actualBoundingBoxDescent];
    const area = [left, top, right - left, bottom - top].map(it => Math.round(it * zoom));
    stencil.clearRect(left - 2, top - 2, right - left + 4, bottom - top + 4);
    stencil.fillText(text, x, y);
    const cover = stencil.getImageData(...area).data;
    const seen = luminances(picture.getImageData(...area));
    const [ink, paper] = [255, 0].map(alpha => seen.filter((_, i) => cover[4 * i + 3] === alpha));
    if (ink.length === 0) return 1;
    const [dark, light] = ink[0] < paper[0] ? [ink, paper] : [paper, ink];
    const [lightestDark, darkestLight] = [Math.max(...dark), Math.min(...light)];
    return lightestDark < darkestLight ? contrast(lightestDark, darkestLight) : 1;
  };

  const pixelsOf = ({ style }) =>
    (style.font.match(/([\d.]+)px/)[1] * canvas.getBoundingClientRect().width) / 1000;
  const words = frame.words.map(it => ({ ...it, contrast: contrastOf(it), pixels: pixelsOf(it) }));
  return { words, dotted: Object.values(frame.dotted) };
}

// The middle of each square's button, in the picture's own units.
function findSquares() {
  const stage = document.querySelector(".stage canvas").getBoundingClientRect();
  return [...document.querySelectorAll("[data-mark]")].map(button => {
    const { left, right, top, bottom } = button.getBoundingClientRect();
    const [x, y] = [(left + right) / 2 - stage.left, (top + bottom) / 2 - stage.top];
    return { name: button.dataset.mark, x: (x * 1000) / stage.width, y: (y * 1000) / stage.width };
  });
}

const distance = (one, other) => Math.hypot(one.x - other.x, one.y - other.y);
const least = (items, key) => items.reduce((best, it) => (key(it) < key(best) ? it : best));

// The floor's letters and numbers are round its edge.
const isOnFloor = word => squares.some(it => distance(it, word) < 60);

const leastPixelsIn = async tab => ((await tab.run(() => innerWidth)) >= 360 ? 9 : 0);

// Returns lists such as ["e3 Aurora 1"], ["f4 A"], ["c3"] and ["f4 to e3 in 1"]. A word goes with
// the square or the arrow that it's nearest to, as it would for a player. `hidden` has the words
// that can't be read whole, or that are under 9 pixels in a window of 360 or more.
export async function readStage(tab) {
  const { words, dotted } = await tab.run(lookAtStage);
  const squareAt = point => least(squares, it => distance(it, point)).name;
  const arrowAt = point => least(dotted, dots => Math.min(...dots.map(it => distance(it, point))));
  const matching = pattern => words.filter(word => pattern.test(word.text));
  const digits = matching(/^\d+$/).filter(isOnFloor);

  // A name is just before a delay, and any other capital is a shadow's initial.
  const capitals = matching(/^[A-Z]/);
  const isBefore = (name, digit) => Math.abs(name.y - digit.y) < 1 && name.x < digit.x;
  const names = digits.map(digit =>
    least(capitals.filter(it => isBefore(it, digit)), it => distance(it, digit)));
  const tags = names.map(name => {
    const delays = digits.filter(it => squareAt(it) === squareAt(name)).map(it => it.text);
    return [squareAt(name), name.text, ...delays].join(" ");
  });
  const initials = capitals
    .filter(it => !names.includes(it))
    .map(it => `${squareAt(it)} ${it.text}`);

  // A warning is about 60 units above its dancer's feet.
  const warnings = matching(/^!$/).map(({ x, y }) => squareAt({ x, y: y + 60 }));
  const arrows = dotted.map(dots => {
    const labels = matching(/^in /).filter(it => arrowAt(it) === dots).map(it => it.text);
    return [squareAt(dots[0]), "to", squareAt(dots.at(-1)), ...labels].join(" ");
  });

  const leastPixels = await leastPixelsIn(tab);
  const hidden = [...matching(/^([A-Z]|!|in )/), ...digits]
    .filter(word => word.contrast < 3 || word.pixels < leastPixels)
    .map(word => `${word.text} near ${squareAt(word)}`);

  for (const list of [tags, initials, warnings, arrows]) list.sort();
  return { tags, initials, warnings, arrows, hidden };
}

// The letters and numbers round the floor that can be read, as one string.
export async function readCoordinates(tab) {
  const { words } = await tab.run(lookAtStage);
  const leastPixels = await leastPixelsIn(tab);
  return words
    .filter(word => /^[a-z\d]$/.test(word.text) && !isOnFloor(word))
    .filter(word => word.contrast >= 3 && word.pixels >= leastPixels)
    .map(word => word.text)
    .join("");
}

// Every word and icon on the cue sheets, with the number of its pixels that stand out clearly from
// the same picture without it.
async function compareSheets(pictures) {
  const [inked, bare] = await Promise.all(pictures.map(async base64 => {
    const bytes = Uint8Array.from(atob(base64), it => it.charCodeAt(0));
    const bitmap = await createImageBitmap(new Blob([bytes]));
    const pen = new OffscreenCanvas(bitmap.width, bitmap.height).getContext("2d");
    pen.drawImage(bitmap, 0, 0);
    return pen;
  }));

  const marks = [...document.querySelectorAll(".sheet :not(.sr-only, svg *)")].flatMap(element => {
    if (element.matches("svg")) return [["an icon", element.getBoundingClientRect()]];
    return [...element.childNodes].filter(node => node.data?.trim()).map(node => {
      const range = new Range();
      range.selectNode(node);
      return [node.data.trim(), range.getBoundingClientRect()];
    });
  });

  return marks.map(([text, { x, y, width, height }]) => {
    const area = [x, y, width, height].map(it => it * devicePixelRatio);
    const [ink, paper] = [inked, bare].map(pen => luminances(pen.getImageData(...area)));
    return { text, clearPixels: ink.filter((it, i) => contrast(it, paper[i]) >= 4.5).length };
  });
}

function showInk(isShown) {
  for (const sheet of document.querySelectorAll(".sheet")) {
    sheet.style.webkitTextFillColor = isShown ? "" : "transparent";
    for (const icon of sheet.querySelectorAll("svg")) icon.style.opacity = isShown ? "" : "0";
  }
}

// Returns the words on the cue sheets that can be read, and those that can't.
export async function readSheets(tab) {
  const pictures = [];
  for (const isShown of [false, true]) {
    await tab.run(showInk, isShown);
    pictures.unshift((await tab.send("Page.captureScreenshot")).data);
  }

  const marks = await tab.run(compareSheets, pictures);
  const textsOf = isClear =>
    marks.filter(it => (it.clearPixels >= 20) === isClear).map(it => it.text);
  return { clear: textsOf(true), faint: textsOf(false) };
}
