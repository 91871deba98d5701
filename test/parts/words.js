// Runs in the page. Gives each word that's drawn, with its element and a box for each of its lines.
function drawnWords() {
  const words = [];
  const walker = document.createTreeWalker(document.body, NodeFilter.SHOW_TEXT);
  for (let node; (node = walker.nextNode()); ) {
    const element = node.parentElement;
    if (element.closest(".sr-only, title") || !element.checkVisibility()) {
      if (getComputedStyle(element).display !== "contents") continue;
    }
    for (const { 0: text, index } of node.data.matchAll(/\S+/g)) {
      const range = new Range();
      range.setStart(node, index);
      range.setEnd(node, index + text.length);

      // A font's box has spare room above and below its letters.
      const isUpright = !element.matches("[transform*=rotate]");
      const boxes = [...range.getClientRects()].map(({ x, y, width, height }) =>
        isUpright
          ? new DOMRect(x, y + 0.2 * height, width, 0.7 * height)
          : new DOMRect(x + 0.2 * width, y, 0.7 * width, height),
      );
      words.push({ text, element, boxes });
    }
  }
  return words;
}
