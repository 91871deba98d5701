// Runs in the page. Reads a screenshot, and measures contrast as WCAG does.
async function readPicture(base64, left, top) {
  const bytes = Uint8Array.from(atob(base64), (letter) => letter.charCodeAt(0));
  const picture = await createImageBitmap(new Blob([bytes]));
  const pen = new OffscreenCanvas(picture.width, picture.height).getContext("2d");
  pen.drawImage(picture, 0, 0);
  const { data } = pen.getImageData(0, 0, picture.width, picture.height);

  // Gives the color at a place in the window, as 0xRRGGBB.
  return (x, y) => {
    const [column, row] = [x - left, y - top].map((it) => Math.floor(it * devicePixelRatio));
    const at = 4 * (row * picture.width + column);
    return (data[at] << 16) | (data[at + 1] << 8) | data[at + 2];
  };
}

function contrast(...colors) {
  const linear = (part) => (part <= 0.04045 ? part / 12.92 : ((part + 0.055) / 1.055) ** 2.4);
  const lights = colors.map((color) => {
    const [red, green, blue] = [16, 8, 0].map((bits) => linear(((color >> bits) & 255) / 255));
    return 0.2126 * red + 0.7152 * green + 0.0722 * blue + 0.05;
  });
  return Math.max(...lights) / Math.min(...lights);
}

// The commonest color in a word's box is what's behind it, and the next is its letters'.
function contrastOfWords(colorAt) {
  return drawnWords().map(({ text, element, boxes: [box] }) => {
    const counts = new Map();
    for (let y = box.top; y < box.bottom; y += 1 / devicePixelRatio) {
      for (let x = box.left; x < box.right; x += 1 / devicePixelRatio) {
        counts.set(colorAt(x, y), (counts.get(colorAt(x, y)) ?? 0) + 1);
      }
    }
    const [behind, ink = behind] = [...counts].sort((a, b) => b[1] - a[1]).map(([color]) => color);
    return { text, element, contrast: contrast(behind, ink) };
  });
}

// The contrast at 200 places along a line, least first, between pictures with it and without.
function contrastAlong(line, colorAt, colorBehind) {
  return Array.from({ length: 200 }, (_, i) => {
    const point = line.getPointAtLength((line.getTotalLength() * i) / 200);
    const { x, y } = point.matrixTransform(line.getScreenCTM());
    return contrast(colorAt(x, y), colorBehind(x, y));
  }).sort((a, b) => a - b);
}
