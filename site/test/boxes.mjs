// Where things are in the window. A box is an element's bounding rectangle.
export const boxesOf = (page, selector) =>
  page.run(it => [...document.querySelectorAll(it)].map(each => each.getBoundingClientRect().toJSON()), selector)

export const overlaps = (a, b) => a.left < b.right && b.left < a.right && a.top < b.bottom && b.top < a.bottom
export const isInside = (a, b) => b.left <= a.left && a.right <= b.right && b.top <= a.top && a.bottom <= b.bottom
