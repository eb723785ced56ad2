// A picture of the board, whose pixels are looked up by the board's own units.
import { inflateSync } from "node:zlib";

const extent = 1180;

export async function pictureOfBoard(tab) {
  const { x, y, width } = await tab.run(() => {
    scrollTo(0, 0);
    return document.querySelector("#board").getBoundingClientRect().toJSON();
  });
  const { data } = await tab.send("Page.captureScreenshot", { optimizeForSpeed: true });
  const pixel = decodePng(Buffer.from(data, "base64"));
  const scale = width / (2 * extent);

  function colorAt([across, down]) {
    return pixel(Math.floor(x + (across + extent) * scale), Math.floor(y + (down + extent) * scale));
  }

  // The middle of each of the board's pixels whose color passes the test.
  function find(test) {
    const found = [];
    for (let row = Math.ceil(y); row + 1 < y + width; row++) {
      for (let column = Math.ceil(x); column + 1 < x + width; column++) {
        if (!test(pixel(column, row))) continue;
        found.push([(column + 0.5 - x) / scale - extent, (row + 0.5 - y) / scale - extent]);
      }
    }
    return found;
  }

  return { scale, colorAt, find };
}

export function distanceToEdge([x, y], [x1, y1], [x2, y2]) {
  const [dx, dy] = [x2 - x1, y2 - y1];
  const along = Math.min(Math.max(((x - x1) * dx + (y - y1) * dy) / (dx * dx + dy * dy || 1), 0), 1);
  return Math.hypot(x1 + dx * along - x, y1 + dy * along - y);
}

// Just enough for Chromium's screenshots, which have a byte for each channel.
function decodePng(png) {
  const [width, height, channels] = [png.readUInt32BE(16), png.readUInt32BE(20), png[25] === 6 ? 4 : 3];
  const chunks = [];
  for (let at = 8; at < png.length; at += 12 + png.readUInt32BE(at)) {
    if (png.toString("latin1", at + 4, at + 8) !== "IDAT") continue;
    chunks.push(png.subarray(at + 8, at + 8 + png.readUInt32BE(at)));
  }

  // Each row begins with the number of a filter, which guesses a byte from those before it.
  const [bytes, stride] = [inflateSync(Buffer.concat(chunks)), 1 + width * channels];
  for (let row = 0; row < height; row++) {
    for (let i = 1, at = row * stride + 1; i < stride; i++, at++) {
      const left = i > channels ? bytes[at - channels] : 0;
      const above = row > 0 ? bytes[at - stride] : 0;
      const diagonal = row > 0 && i > channels ? bytes[at - stride - channels] : 0;
      bytes[at] += guess(bytes[row * stride], left, above, diagonal);
    }
  }

  return (column, row) => {
    const at = row * stride + 1 + column * channels;
    return [bytes[at], bytes[at + 1], bytes[at + 2]];
  };
}

function guess(filter, left, above, diagonal) {
  if (filter === 0) return 0;
  if (filter === 1) return left;
  if (filter === 2) return above;
  if (filter === 3) return (left + above) >> 1;
  const off = (value) => Math.abs(left + above - diagonal - value);
  if (off(left) <= off(above) && off(left) <= off(diagonal)) return left;
  return off(above) <= off(diagonal) ? above : diagonal;
}
