// Watches a light on the page, by the clock of the device that ear.mjs taps.

export function watch(page, selector) {
  return page.run((it) => {
    const light = document.querySelector(it);
    window.sights = [];
    window.watcher?.disconnect();
    window.watcher = new MutationObserver(() => sights.push([tapped.currentTime, Number(light.style.opacity)]));
    watcher.observe(light, { attributeFilter: ["style"] });
  }, selector);
}

// The times at which it has been dimmest since `watch`. A light falls and rises at one slope about
// a dip, so that's found even when a busy machine draws no frame there.
export async function dimmest(page) {
  const sights = await page.run(() => sights);
  return sights.slice(1, -1).flatMap(([, middle], i) => {
    const [[from, before], [to, after]] = [sights[i], sights[i + 2]];
    return before > middle && middle < after ? [from + ((to - from) * before) / (before + after)] : [];
  });
}
