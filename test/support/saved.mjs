// Scripts for `visit`, which put work and tunings in the browser's storage before the page opens.

const outermostSpots = {
  dusk: { bearing: 305, reach: 86 },
  tide: { bearing: 342, reach: 86 },
};

const lilt = { dusk: 2, tide: 3, frost: 4, tempo: 24 };

// That many dabs on a bowl's outermost spot, and no other gold.
export function heap(bowl, count) {
  return { pot: 108 - count, dabs: Array(count).fill({ bowl, spot: outermostSpots[bowl] }) };
}

// What the page saves there later outlasts a reload.
function stored(key, value) {
  return `localStorage[${JSON.stringify(key)}] ??= ${JSON.stringify(JSON.stringify(value))};`;
}

// This is the old saved form, which has Lilt if it names no rhythm.
export const oldWork = (gold) => stored("work", { gold });

// The tuning with the highest number is the newest.
export function shelved(name, gold, number = 0) {
  return stored(`shelf/${name}`, { name, tuning: { gold, rhythm: lilt }, number });
}
