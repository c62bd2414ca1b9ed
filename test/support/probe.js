// This runs in the page. It gets frames only when a test asks for them, so a slow machine plays
// the same game as a fast one.
{
  const waiting = new Map(), pens = new Set(), lost = new Set();
  let clock = 0, lastId = 0;
  window.requestAnimationFrame = (callback) => waiting.set(++lastId, callback) && lastId;
  window.cancelAnimationFrame = (id) => waiting.delete(id);

  const { getContext } = HTMLCanvasElement.prototype;
  HTMLCanvasElement.prototype.getContext = function (...options) {
    const pen = getContext.apply(this, options);
    pens.add(pen);
    return pen;
  };

  const { isContextLost } = CanvasRenderingContext2D.prototype;
  CanvasRenderingContext2D.prototype.isContextLost = function () {
    return lost.has(this) || isContextLost.call(this);
  };

  // `which` is "shown" for the canvas on the page, and "kept" for those that are off it.
  const chosen = (which) => [...pens].filter((it) => it.canvas.isConnected === (which === "shown"));

  window.probe = {
    async frame(milliseconds) {
      clock += milliseconds;
      const due = [...waiting.values()];
      waiting.clear();
      for (const callback of due) callback(clock);
      await scheduler.postTask(() => {});
    },

    pixels(x = 0, y = 0, width = 1600, height = 1280) {
      return chosen("shown")[0].getImageData(x, y, width, height).data;
    },

    // A number that's the same for the same picture, and 0 for an empty one.
    picture() {
      const pixels = new Uint32Array(this.pixels().buffer);
      let hash = 0;
      for (let n = 0; n < pixels.length; n += 7) hash = (Math.imul(hash, 31) + pixels[n]) | 0;
      return hash;
    },

    countLost: () => [...pens].filter((pen) => pen.isContextLost()).length,

    // These two do what the HTML standard says of a reset, but at moments that a test chooses.
    lose(which) {
      for (const pen of chosen(which)) {
        lost.add(pen);
        pen.reset();
        // With an empty path to clip to, nothing can be drawn.
        pen.clip();
        pen.canvas.dispatchEvent(new Event("contextlost"));
      }
    },

    restore(which) {
      for (const pen of chosen(which).filter((it) => lost.delete(it))) {
        pen.reset();
        pen.canvas.dispatchEvent(new Event("contextrestored"));
      }
    },
  };
}
