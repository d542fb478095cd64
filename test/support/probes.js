// What phone.py asks of the page. This runs in the browser, before the page's own script.
window.probes = (() => {
  const all = (selector, within = document) =>
    [...within.querySelectorAll(selector)].filter(element => element.checkVisibility());
  const boxOf = element => element.getBoundingClientRect();
  const nextFrame = () => new Promise(requestAnimationFrame);

  const overlap = (a, b) =>
    a.left < b.right && b.left < a.right && a.top < b.bottom && b.top < a.bottom;

  // While a dialog is open, only its own controls can be used.
  const controls = () => all("button, .hand", all("dialog")[0]);

  // It's found by its label, or by a part of that, such as a line of the Log without its time.
  function control(label, among = controls()) {
    const says = part => (part.ariaLabel ?? part.textContent.trim()) == label;
    const found = among.find(element => [element, ...all("*", element)].some(says));
    if (!found) throw Error(`there's no "${label}"`);
    return found;
  }

  // A browser rounds its measurements, so this allows a pixel.
  const spans = (outer, inner) => inner.left >= outer.left - 1 && inner.right <= outer.right + 1;
  const holds = (outer, inner) =>
    spans(outer, inner) && inner.top >= outer.top - 1 && inner.bottom <= outer.bottom + 1;

  function* textsIn(element) {
    const walker = document.createTreeWalker(element, NodeFilter.SHOW_TEXT);
    while (walker.nextNode()) yield walker.currentNode;
  }

  function isInSight(element) {
    const box = boxOf(element);
    for (let outer = element; !outer.matches("dialog, body"); ) {
      outer = outer.parentElement;
      if (getComputedStyle(outer).overflow != "visible" && !holds(boxOf(outer), box)) return false;
    }
    return holds(new DOMRect(0, 0, screen.width, screen.height), box);
  }

  // All of its lettering is inside it, and no word of a usual length is split between two lines.
  function isLegible(element) {
    const box = boxOf(element);
    for (const text of textsIn(element)) {
      for (const word of text.data.matchAll(/\S+/g)) {
        const range = new Range();
        range.setStart(text, word.index);
        range.setEnd(text, word.index + word[0].length);
        const pieces = [...range.getClientRects()];
        if (pieces.length > 1 && word[0].length <= 10) return false;
        if (!pieces.every(piece => spans(box, piece))) return false;
      }
    }
    return all(":not(svg, svg *)", element).every(part => holds(box, boxOf(part)));
  }

  // A finger can't scroll a box that hides its overflow, and to scroll the page would lose the scores.
  function isReachable(element) {
    element.scrollIntoView({ block: "nearest", inline: "nearest" });
    for (let outer = element.parentElement; outer; outer = outer.parentElement) {
      const scrolls = getComputedStyle(outer).overflowY == "auto";
      if (!scrolls && (outer.scrollTop || outer.scrollLeft)) return false;
    }
    const { x, y, width, height } = boxOf(element);
    const isOnTop = down => element.contains(document.elementFromPoint(x + width / 2, y + down));
    return isInSight(element) && [3, height / 2, height - 3].every(isOnTop);
  }

  const isClearOf = (element, selector) =>
    !all(selector).some(other => overlap(boxOf(other), boxOf(element)));

  function* scoreFaults() {
    for (const score of all(".score")) {
      if (!isInSight(score) || !isLegible(score)) yield "a score is cut";
      if (!isClearOf(score, ".controls, .thumb-sheet")) yield "a list is over a score";
    }
  }

  function* diagramFaults() {
    const [pane, circuit] = all(".pane, .circuit");
    pane.scrollTo(0, 0);
    const shows = box => boxOf(box).height >= 20 && isInSight(box);
    if (!all(".part rect").some(box => shows(box) && isClearOf(box, ".controls, .notice"))) {
      yield "the diagram shows no whole box";
    }
    if (getComputedStyle(pane).overflow != "auto" && !holds(boxOf(pane), boxOf(circuit))) {
      yield "the diagram doesn't scroll to the rest";
    }
  }

  function* editorFaults() {
    if (all(".text-box").some(box => boxOf(box).height < 40)) yield "the editor has no two lines";
  }

  function* doubleTapFaults() {
    // The second half of a double tap mustn't cancel or replace her text.
    for (const button of all(".editor button")) {
      if (!isClearOf(button, ".leaf-buttons > :first-child")) yield "a button is over Edit systems";
    }

    // Nor may it undo a tap. Only the picker opens that low, and it pauses.
    for (const part of all(".corrector, :is(.editor, .confirm, .by-hand) button")) {
      if (!isClearOf(part, ".undo")) yield "an answer is over Undo";
    }
  }

  function* buttonFaults() {
    for (const element of controls()) {
      const label = element.ariaLabel ?? element.textContent;
      if (!isReachable(element)) yield `"${label}" is out of reach`;
      if (!isLegible(element)) yield `"${label}" is cut`;
    }
  }

  // The last of these scrolls to each button in turn.
  const layoutChecks = [scoreFaults, diagramFaults, editorFaults, doubleTapFaults, buttonFaults];

  return {
    async settle() {
      await nextFrame();
      // A busy button's spinner never ends.
      const ends = animation => Number.isFinite(animation.effect.getComputedTiming().endTime);
      await Promise.allSettled(document.getAnimations().filter(ends).map(it => it.finished));
    },

    texts: selector => all(selector).map(element => element.textContent),
    boxes: selector => all(selector).map(element => boxOf(element).toJSON()),

    async reach(label) {
      control(label).scrollIntoView({ block: "nearest" });
      await nextFrame();
      return boxOf(control(label)).toJSON();
    },

    overlaps: (...labels) => overlap(...labels.map(label => boxOf(control(label, all("button"))))),

    layoutFaults: () => [...new Set(layoutChecks.flatMap(check => [...check()]))],

    // The size that each piece of text is drawn at.
    lettering() {
      const sizes = {};
      for (const { data, parentElement: element } of textsIn(document.body)) {
        const scale = element.getScreenCTM?.().a ?? 1;
        const size = parseFloat(getComputedStyle(element).fontSize) * scale;
        if (data.trim()) sizes[`"${data.trim()}" in ${element.localName}`] = size;
      }
      return sizes;
    },

    lockClipboard() {
      navigator.clipboard.writeText = navigator.clipboard.write = () =>
        Promise.reject(new DOMException("It's locked.", "NotAllowedError"));
      document.execCommand = () => false;
    },

    fillStorage() {
      Storage.prototype.setItem = () => {
        throw new DOMException("It's full.", "QuotaExceededError");
      };
    },
  };
})();
