// Reads the colors on the screen.

// This runs in the page, which can decode a PNG. It gives each dot's red, green, blue and opacity in turn,
// as text, which is much quicker to send than a list.
async function decode(png) {
  const image = await createImageBitmap(new Blob([Uint8Array.from(atob(png), letter => letter.charCodeAt(0))]));
  const pen = new OffscreenCanvas(image.width, image.height).getContext("2d");
  pen.drawImage(image, 0, 0);
  return pen.getImageData(0, 0, image.width, image.height).data.join();
}

// Takes a picture of an area of the window, which is given in whole pixels, with `scale` dots each way to a
// pixel. Its `colorAt` takes a spot in the window too.
export async function takePicture(tab, area, scale = 1) {
  const levels = (await tab.run(decode, await tab.screenshot(area, scale))).split(",").map(Number);
  return {
    colorAt({ x, y }) {
      const at = 4 * (Math.floor((y - area.y) * scale) * area.width * scale + Math.floor((x - area.x) * scale));
      const [red, green, blue] = levels.slice(at, at + 3);
      return { red, green, blue };
    },
  };
}
