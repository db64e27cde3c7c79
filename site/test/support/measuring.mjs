// Questions that run in the page. Each returns a list of what's wrong.

export function faultsOfPage() {
  const all = (selector) => [...document.querySelectorAll(selector)];
  const box = (element) => element.getBoundingClientRect();
  const html = document.documentElement;
  const faults = [];
  if (html.scrollWidth > html.clientWidth) faults.push("the page scrolls sideways");

  // Nothing may need scrolling while the map still has room to give.
  const hasRoom = box(document.querySelector("#map")).height > 192.5;
  if (hasRoom && html.scrollHeight > html.clientHeight) faults.push("the page scrolls");

  for (const bar of all("header, footer")) {
    const parts = [...bar.querySelectorAll("button, h1, .river, .note")];
    for (const [i, part] of parts.entries()) {
      const [name, own, bounds] = [`"${part.textContent || part.ariaLabel}"`, box(part), box(bar)];
      const isInside = own.left >= 0 && own.right <= html.clientWidth && own.top >= bounds.top && own.bottom <= bounds.bottom;
      if (!isInside || own.width === 0) faults.push(`${name} is out of sight`);
      if (part.scrollWidth > part.clientWidth) faults.push(`${name} is cut off`);
      const overlaps = (other) => other.left < own.right && own.left < other.right && other.top < own.bottom && own.top < other.bottom;
      if (parts.slice(0, i).map(box).some(overlaps)) faults.push(`${name} overlaps something`);
    }
  }

  const note = document.querySelector(".note");
  const [heading, detail] = all(".note p");
  if (box(heading).top < box(note).top - 0.5) faults.push("the note's first line is hidden");
  if (box(detail).bottom > box(note).bottom + 0.5) {
    if (hasRoom) faults.push("the note isn't whole");
    if (note.clientHeight < 2 * parseFloat(getComputedStyle(heading).lineHeight)) faults.push("under two lines of the note show");
    note.scrollTop = note.scrollHeight;
    if (box(detail).bottom > box(note).bottom + 1) faults.push("the note's last line can't be reached");
    note.scrollTop = 0;
  }

  return faults;
}

export function faultsOfDialog() {
  const dialog = document.querySelector("dialog");
  const frame = dialog.getBoundingClientRect();
  const faults = [];
  if (frame.left < 0 || frame.right > innerWidth || frame.top < 0 || frame.bottom > innerHeight) faults.push("it leaves the window");
  if (dialog.scrollWidth > dialog.clientWidth) faults.push("it scrolls sideways");
  const buttons = [...dialog.querySelectorAll("button")];
  for (const button of buttons) {
    const isCut = button.scrollWidth > button.clientWidth || button.scrollHeight > button.clientHeight;
    if (isCut) faults.push(`"${button.textContent}" is cut off`);
  }

  const closer = buttons.find((button) => ["Close", "Cancel", "Keep mine"].includes(button.ariaLabel ?? button.textContent));
  for (const top of [dialog.scrollHeight, 0]) {
    dialog.scrollTop = top;
    const own = closer.getBoundingClientRect();
    if (own.top < frame.top || own.bottom > frame.bottom) faults.push("its way out is hidden");
  }

  return faults;
}
