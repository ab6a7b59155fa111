// Stops the clock that the page's frames go by, so that a dance moves only when a test lets it.

export function holdClock(tab) {
  return tab.runInEveryPage(() => {
    const request = requestAnimationFrame;
    window.now = 0;
    window.requestAnimationFrame = callback => request(() => callback(now));
  });
}

export function letPass(tab, milliseconds) {
  return tab.run(async milliseconds => {
    await new Promise(requestAnimationFrame);
    now += milliseconds;
    await new Promise(requestAnimationFrame);
  }, milliseconds);
}
