// Takes pictures of the page, and measures their contrast as WCAG defines it.

// These are WCAG's least contrasts.
export const forWriting = 4.5
export const forMarks = 3

// Returns a PNG in base64, of the window or of just the `clip`.
export async function photograph(tab, clip) {
  return (await tab.send("Page.captureScreenshot", { clip, optimizeForSpeed: true })).data
}

// This runs in the page, since the browser can decode a PNG and node can't.
export function preparePictures() {
  window.decodePicture = async png => {
    const bitmap = await createImageBitmap(new Blob([Uint8Array.from(atob(png), c => c.charCodeAt(0))]))
    const pen = new OffscreenCanvas(bitmap.width, bitmap.height).getContext("2d")
    pen.drawImage(bitmap, 0, 0)
    return pen
  }

  // How much light each value of a channel gives, from 0 to 1. This is sRGB's curve, which is
  // straight near black.
  const light = Array.from({ length: 256 }, (_, value) => {
    const share = value / 255
    return share <= 0.04045 ? share / 12.92 : ((share + 0.055) / 1.055) ** 2.4
  })

  // Gives the luminance of each pixel in a box, or in the whole picture, row by row. Red, green and
  // blue are weighted by how bright they look.
  window.luminances = (picture, { x = 0, y = 0, width, height } = picture.canvas) => {
    const { data } = picture.getImageData(x, y, Math.ceil(width), Math.ceil(height))
    return Array.from({ length: data.length / 4 }, (_, i) =>
      0.2126 * light[data[4 * i]] + 0.7152 * light[data[4 * i + 1]] + 0.0722 * light[data[4 * i + 2]])
  }

  // This goes from 1 to 21. The 0.05 allows for the room's light on the screen.
  window.contrast = (a, b) => (Math.max(a, b) + 0.05) / (Math.min(a, b) + 0.05)
}
