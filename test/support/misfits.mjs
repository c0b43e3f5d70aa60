// Measures whatever doesn't fit on the page. These functions run in the browser.

// Has each chart keep what it lettered in its latest frame, as boxes from its top left corner.
export function overhearCharts() {
  const { clearRect, fillText } = CanvasRenderingContext2D.prototype;
  Object.assign(CanvasRenderingContext2D.prototype, {
    clearRect(...area) {
      this.canvas.lettered = [];
      clearRect.apply(this, area);
    },
    fillText(text, x, y) {
      const ink = this.measureText(text);
      const height = ink.actualBoundingBoxAscent + ink.actualBoundingBoxDescent;
      this.canvas.lettered.push({ text, x: x - ink.width / 2, y: y - ink.actualBoundingBoxAscent, width: ink.width, height });
      fillText.call(this, text, x, y);
    },
  });
}

// Looks at the open dialog, or else at the whole page.
export async function misfits() {
  await new Promise(requestAnimationFrame);
  await new Promise(requestAnimationFrame);
  for (const animation of document.getAnimations()) animation.finish();
  const root = document.querySelector("dialog[open]") ?? document.body;
  const all = selector => [...root.querySelectorAll(selector)].filter(it => it.checkVisibility());
  const faults = new Set();

  const width = document.documentElement.scrollWidth;
  if (width > innerWidth) faults.add(`the page is ${width} wide`);
  if (root.scrollWidth > root.clientWidth && root !== document.body) faults.add("the dialog scrolls sideways");

  // Words have to be inside their button or panel, and everything inside whatever would clip it.
  function checkWhole(name, box, parent) {
    for (let outer = parent; outer !== root.parentElement; outer = outer.parentElement) {
      const { overflowX, overflowY } = getComputedStyle(outer);
      if (overflowX === "visible" && !outer.matches("button:not(.day), .panel, .choice, .alert, body")) continue;

      // The ledger's table is meant to scroll in its own box.
      if (overflowX === "auto" && outer.contains(parent.closest("table"))) return;
      const edge = outer.getBoundingClientRect();
      const isTooWide = box.left < edge.left - 0.5 || box.right > edge.right + 0.5;
      const isTooTall = box.top < edge.top - 0.5 || box.bottom > edge.bottom + 0.5;
      if (isTooWide || (isTooTall && overflowY !== "auto")) faults.add(`"${name}" is cut off`);
      if (overflowY === "auto") return;
    }
  }

  const pen = document.createElement("canvas").getContext("2d");
  for (const control of all("button, input, select")) {
    checkWhole(control.ariaLabel ?? control.textContent, control.getBoundingClientRect(), control.parentElement);
    const { fontSize, fontFamily, paddingLeft, paddingRight } = getComputedStyle(control);
    pen.font = `${fontSize} ${fontFamily}`;
    const room = control.clientWidth - parseFloat(paddingLeft) - parseFloat(paddingRight);
    for (const { text } of control.options ?? []) {
      if (pen.measureText(text).width > room) faults.add(`"${text}" is cut off`);
    }
  }

  const words = [];
  for (const element of all(":not(.sr-only, .sr-only *)")) {
    for (const node of [...element.childNodes].filter(node => node instanceof Text)) {
      for (const { 0: text, index } of node.data.matchAll(/[\p{L}\d,’'+−]+|\S/gu)) {
        const range = new Range();
        range.setStart(node, index);
        range.setEnd(node, index + text.length);
        if (range.getClientRects().length > 1) faults.add(`"${text}" is split between lines`);

        // A line's box is taller than its letters.
        const { x, y, width, height } = range.getBoundingClientRect();
        const box = new DOMRect(x, y + height * 0.2, width, height * 0.6);
        checkWhole(text, box, element);
        if (element.checkVisibility({ opacityProperty: true })) words.push({ text, box, element });
      }
    }
  }

  const meet = (a, b, gap) => a.left < b.right + gap && b.left < a.right + gap && a.top < b.bottom && b.top < a.bottom;

  // These float over the page or scroll by themselves, so their words can meet only each other.
  const layer = word => word.element.closest(".controls, #unsaved, #store, #promises, thead");
  for (const [place, one] of words.entries()) {
    for (const other of words.slice(0, place)) {
      // Two dates that touch read as one.
      const [first, second] = [one, other].map(word => word.element.closest(".when"));
      const gap = first && second && first !== second ? 2 : -0.5;
      if (meet(one.box, other.box, gap) && layer(one) === layer(other)) faults.add(`"${other.text}" runs into "${one.text}"`);
    }
  }

  for (const chart of all(".plot canvas")) {
    const corner = chart.getBoundingClientRect();
    for (const { text, x, y, width, height } of chart.lettered) {
      const box = new DOMRect(corner.x + x, corner.y + y, width, height);
      checkWhole(text, box, chart.parentElement);
      for (const date of words.filter(word => word.element.closest(".when") && meet(word.box, box, 2))) {
        faults.add(`"${date.text}" runs into the chart's "${text}"`);
      }
    }
  }

  return [...faults];
}
