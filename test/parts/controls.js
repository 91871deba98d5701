// Runs in the page, and works its controls. Waiting for what they change is left to the caller.
window.controls = {
  async untilDrawn(pause) {
    while (!document.querySelector("#chart")) await pause();
  },

  press(label) {
    const buttons = [...document.querySelectorAll("button")];
    buttons.find((button) => button.textContent.trim().startsWith(label)).click();
  },

  slide(label, value) {
    const slider = document.querySelector(`input[aria-label=${label}]`);
    slider.value = value;
    slider.dispatchEvent(new Event("input", { bubbles: true }));
  },
};
