// This runs in the page, and notes the words, rings and bursts that are painted on its canvas.
{
  const pens = CanvasRenderingContext2D.prototype;
  const orange = "#ff8c1a", red = "#e03127";
  let seen = null, path = [];

  function after(method, note) {
    const paint = pens[method];
    pens[method] = function (...values) {
      paint.apply(this, values);
      if (seen && this.canvas.isConnected) note(this, ...values);
    };
  }

  after("beginPath", () => { path = []; });
  for (const method of ["lineTo", "arc"]) after(method, (pen, x, y) => path.push({ x, y }));
  after("stroke", (pen) => {
    if (pen.strokeStyle === orange && path.length === 1) seen.rings.push(path[0]);
  });
  after("fill", (pen) => {
    const middle = (axis) => Math.round((path[0][axis] + path[8][axis]) / 2);
    if (pen.fillStyle === red && path.length === 16) seen.bursts.push({ x: middle("x"), y: middle("y") });
  });
  after("fillText", (pen, text, x, y) => {
    const { width, actualBoundingBoxAscent: up, actualBoundingBoxDescent: down } = pen.measureText(text);
    const box = [x - width / 2, y - up, width, up + down].map(Math.round);

    // Words are written a twentieth of their size below their middle.
    const middle = [x, Math.round(y - parseFloat(pen.font.match(/[\d.]+px/)) / 20)];
    seen.words.push({ text, middle, ink: pen.fillStyle, box, pixels: probe.pixels(...box).join() });
  });

  // How many pixels of a color there are within a square.
  window.countPixels = (color, { x, y }, reach) => {
    const [r, g, b] = color.match(/\w\w/g).map((it) => parseInt(it, 16));
    const pixels = probe.pixels(x - reach, y - reach, 2 * reach, 2 * reach);
    return new Uint32Array(pixels.buffer).filter((it) => it === (255 << 24 | b << 16 | g << 8 | r) >>> 0).length;
  };

  // Returns what the next frame paints, and how much of it is left to see when that's over.
  window.readNextFrame = async () => {
    const { words, rings, bursts } = seen = { words: [], rings: [], bursts: [] };
    await probe.frame(100);
    seen = null;
    return {
      words: words.map(({ text, middle, ink, box, pixels }) => {
        const [x, y, width, height] = box;
        const isOnMap = x >= 0 && y >= 0 && x + width <= 1600 && y + height <= 1280;
        return { text, middle, ink, isClear: isOnMap && probe.pixels(...box).join() === pixels };
      }),
      rings: rings.map((center) => ({ ...center, pixels: countPixels(orange, center, 36) })),
      bursts: bursts.map((center) => ({ ...center, pixels: countPixels(red, center, 28) })),
    };
  };
}
