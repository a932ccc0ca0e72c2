// Lists whatever can't be read or pressed on the page as it's now laid out. It looks at each word
// and each control, and knows nothing of the screens.
function layoutFaults() {
  const words = /\S*[@/]\S*|[\p{L}\d]+(?:(?:'|[.,](?=\d))[\p{L}\d]+)*/gu;
  const longestOrdinaryWord = 30; // An email or web address counts as one word.
  const slack = 1; // pixel
  const page = [...document.querySelectorAll(":modal")].at(-1) ?? document.body;
  const faults = new Set();

  function* ancestors(element) {
    for (let it = element; it && it !== page.parentElement; it = it.parentElement) yield it;
  }

  const isShown = (element) =>
    element.checkVisibility({ visibilityProperty: true, opacityProperty: true }) &&
    ![...ancestors(element)].some((it) => getComputedStyle(it).clipPath === "inset(50%)");

  // The page scrolls under a bar, so only things on the same bar, or on none, can collide.
  const barOf = (element) =>
    [...ancestors(element)].find((it) => /fixed|sticky/.test(getComputedStyle(it).position));

  // The part of a box that shows. Only a name that ends in "…" is meant to lose any.
  function visiblePart({ left, right, top, bottom }, element, name) {
    for (const it of ancestors(element)) {
      const style = getComputedStyle(it);
      if (style.overflowX === "visible") continue;
      const edges = it.getBoundingClientRect();
      const spills = left < edges.left - slack || right > edges.right + slack;
      const canScroll = it !== page && /auto|scroll/.test(style.overflowX);
      const mayLoseSome = canScroll || style.textOverflow === "ellipsis";
      if (spills && !mayLoseSome) faults.add(`${name} is cut off`);
      [left, right] = [Math.max(left, edges.left), Math.min(right, edges.right)];
    }

    if (left < right && (left < -slack || right > innerWidth + slack)) {
      faults.add(`${name} is off the screen`);
    }

    return { left, right, top, bottom };
  }

  const pieces = [];
  function add(node, element, name, box) {
    pieces.push({ node, name, bar: barOf(element), ...visiblePart(box, element, name) });
  }

  const texts = document.createTreeWalker(page, NodeFilter.SHOW_TEXT);
  for (let node; (node = texts.nextNode()); ) {
    if (node.parentElement.closest("select, textarea") || !isShown(node.parentElement)) continue;
    for (const { 0: word, index } of node.data.matchAll(words)) {
      const range = new Range();
      range.setStart(node, index);
      range.setEnd(node, index + word.length);
      const lines = [...range.getClientRects()].filter((box) => box.width > 0);
      const isSplit = lines.some((box) => box.top > lines[0].top + slack);
      if (isSplit && word.length <= longestOrdinaryWord) faults.add(`"${word}" is split`);
      for (const { left, right, top, bottom, height } of lines) {
        // A font's box has room above and below its letters, which tight lines may share.
        const ink = { left, right, top: top + height / 6, bottom: bottom - height / 6 };
        add(node, node.parentElement, `"${word.slice(0, 24)}"`, ink);
      }
    }
  }

  const controls = [...page.querySelectorAll("button, .button, input, select, textarea, nav a")]
    .filter(isShown);
  const nameOf = (it) => `[${it.textContent.trim() || it.ariaLabel || it.type}]`;
  for (const it of controls) add(it, it, nameOf(it), it.getBoundingClientRect());

  pieces.forEach((a, i) => {
    for (const b of pieces.slice(i + 1)) {
      const across = Math.min(a.right, b.right) - Math.max(a.left, b.left);
      const down = Math.min(a.bottom, b.bottom) - Math.max(a.top, b.top);
      if (across > slack && down > slack && a.bar === b.bar && !b.node.contains(a.node)) {
        faults.add(`${a.name} and ${b.name} overlap`);
      }
    }
  });

  for (const button of controls.filter((it) => it.matches("button:enabled, a"))) {
    button.scrollIntoView({ block: "center", behavior: "instant" });
    const { x, y, width, height } = button.getBoundingClientRect();
    const pressed = document.elementFromPoint(x + width / 2, y + height / 2);
    if (!button.contains(pressed)) faults.add(`${nameOf(button)} can't be pressed`);
  }

  for (const scrolled of [page, document.documentElement]) scrolled.scrollLeft = 0;
  if (pieces.length === 0) faults.add("nothing is shown");
  if (document.documentElement.scrollWidth > innerWidth) faults.add("the page scrolls sideways");
  return [...faults];
}
