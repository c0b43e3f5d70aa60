// Reads the charts back from the screen, with whatever is behind and over their canvases.

export const themes = {
  "no theme": {},
  "a white ground": { "forced-colors": "active", "prefers-color-scheme": "light" },
  "a black ground": { "forced-colors": "active", "prefers-color-scheme": "dark" },
};

// Each pixel's relative luminance, row by row. This runs in the browser.
async function luminances(png) {
  const picture = await createImageBitmap(new Blob([Uint8Array.from(atob(png), letter => letter.charCodeAt(0))]));
  const pen = new OffscreenCanvas(picture.width, picture.height).getContext("2d");
  pen.drawImage(picture, 0, 0);
  const linear = byte => byte <= 10 ? byte / 3294.6 : ((byte / 255 + 0.055) / 1.055) ** 2.4;
  return Array.from({ length: picture.height }, (_, y) => {
    const row = pen.getImageData(0, y, picture.width, 1).data;
    return Array.from({ length: picture.width }, (_, x) =>
      0.2126 * linear(row[4 * x]) + 0.7152 * linear(row[4 * x + 1]) + 0.0722 * linear(row[4 * x + 2]));
  });
}

// A chart's size, and WCAG's contrast ratio between any of its pixels and the one 4 below that.
export async function photograph(tab, good) {
  await tab.frame();
  await tab.frame();
  const clip = await tab.run(good => {
    const [plot, lane] = [`.${good} .plot`, `.lane.${good}`].map(it => document.querySelector(it).getBoundingClientRect());

    // Dates may hang below the canvas.
    return { x: plot.x, y: plot.y, width: plot.width, height: lane.bottom - 1 - plot.y, scale: 1 };
  }, good);

  const { data } = await tab.send("Page.captureScreenshot", { clip });
  const rows = await tab.run(luminances, data);
  function contrast(across, down) {
    const pair = [rows[down][across], rows[down + 4][across]];
    return (Math.max(...pair) + 0.05) / (Math.min(...pair) + 0.05);
  }

  return { left: clip.x, width: rows[0].length, height: rows.length, contrast };
}
