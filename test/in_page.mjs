// Functions that run in the page. A script can pass one to `tab.run`, or call it from a function of its
// own that it passes. Only their text is sent, so each is a plain function that uses only the others.

export function find(selector) {
  return document.querySelector(selector);
}

export function findAll(selector) {
  return [...document.querySelectorAll(selector)];
}

// Boxes and spots are in the window's pixels.
export function boxOf(selector) {
  return find(selector).getBoundingClientRect().toJSON();
}

export function middleOf(selector) {
  const box = boxOf(selector);
  return { x: box.x + box.width / 2, y: box.y + box.height / 2 };
}

// Clicks each selector's element, or each element, with no pointer, and lets the page draw the result.
export async function press(...targets) {
  for (const target of targets) {
    (target instanceof Element ? target : find(target)).click();
    await new Promise(resolve => setTimeout(resolve));
  }
}

export async function setPencil(isOn) {
  if (find('[role="switch"]').checked !== isOn) await press('[role="switch"]');
}

// The throws and strikes on the chart, each with its hand, as in ["0: 2p", "3: not 1"].
export function marks() {
  return findAll(".hand, .strikes s")
    .filter(mark => mark.textContent)
    .map(mark => `${mark.closest(".cell").dataset.hand}: ${mark.matches("s") ? "not " : ""}${mark.textContent}`);
}

export function isSolved() {
  return !!find(".triumph-remark");
}

export function hintNeedsList() {
  return find(".remark").textContent.startsWith("Try each route");
}

// Whether the open list of routes shows "above", "below" or "beside" the chart. It's null unless all of
// the list is in the window, and clear of the chart.
export function whereListShows() {
  const [list, desk] = [boxOf("#routes"), boxOf(".desk")];
  if (list.top < 0 || list.bottom > innerHeight) return null;
  if (list.left >= desk.right) return "beside";
  if (list.bottom <= desk.top) return "above";
  return list.top >= desk.bottom ? "below" : null;
}
