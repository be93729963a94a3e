// Random choices that are the same on every run. Set SEED to try others.
let state = Number(process.env.SEED ?? 1);

export function between(low, high) {
  state = (state * 48271) % 2147483647;
  return low + ((high - low) * state) / 2147483647;
}

export const oneOf = choices => choices[Math.floor(between(0, choices.length))];
