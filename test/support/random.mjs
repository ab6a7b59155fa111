// Draws the same choices on every run, so that a failure can be repeated. It can run in the page.
export function repeatableRandom() {
  let seed = 1;
  const below = limit => (seed = (seed * 48271) % 2147483647) % limit;
  return { below, pick: items => items[below(items.length)] };
}
