// What phone.py asks of the page. This runs in the browser, before the page's own script.
window.probes = (() => {
  const all = (selector, within = document) =>
    [...within.querySelectorAll(selector)].filter(element => element.checkVisibility());
  const boxOf = element => element.getBoundingClientRect();
  const nextFrame = () => new Promise(requestAnimationFrame);

  const overlap = (a, b) =>
    a.left < b.right && b.left < a.right && a.top < b.bottom && b.top < a.bottom;

  // While a dialog is open, only its own controls can be used.
  const controls = () => all("button, .hand", all("dialog")[0]);

  // It's found by its label, or by a part of that, such as a line of the Log without its time.
  function control(label, among = controls()) {
    const says = part => (part.ariaLabel ?? part.textContent.trim()) == label;
    const found = among.find(element => [element, ...all("*", element)].some(says));
    if (!found) throw Error(`there's no "${label}"`);
    return found;
  }

  return {
    async settle() {
      await nextFrame();
      // A busy button's spinner never ends.
      const ends = animation => Number.isFinite(animation.effect.getComputedTiming().endTime);
      await Promise.allSettled(document.getAnimations().filter(ends).map(it => it.finished));
    },

    texts: selector => all(selector).map(element => element.textContent),

    async reach(label) {
      control(label).scrollIntoView({ block: "nearest" });
      await nextFrame();
      return boxOf(control(label)).toJSON();
    },

    overlaps: (...labels) => overlap(...labels.map(label => boxOf(control(label, all("button"))))),

    fillStorage() {
      Storage.prototype.setItem = () => {
        throw new DOMException("It's full.", "QuotaExceededError");
      };
    },
  };
})();
