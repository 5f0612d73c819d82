#!/usr/bin/env node
// In a high-contrast theme the browser replaces the page's colors and drops its shadows. This takes
// pictures in a light theme and a dark one, and checks that each state can still be told.
import assert from "node:assert/strict";
import { withTab } from "./lib/chromium.mjs";

await withTab(process.env.SITE, async tab => {
  const press = label =>
    tab.run(label => {
      const controls = [...document.querySelectorAll("input, button")];
      controls.find(control => (control.ariaLabel ?? control.textContent) === label).click();
      document.activeElement.blur();
    }, label);

  // Gives the brightness of each pixel in an element and a margin around it, from 0 to 255.
  async function picture(selector, margin = 0) {
    const clip = await tab.run((selector, margin) => {
      const { x, y, width, height } = document.querySelector(selector).getBoundingClientRect();
      return { x: x + scrollX - margin, y: y + scrollY - margin, width: width + 2 * margin, height: height + 2 * margin, scale: 1 };
    }, selector, margin);
    const { data } = await tab.send("Page.captureScreenshot", { clip });
    return tab.run(async data => {
      const image = await createImageBitmap(new Blob([Uint8Array.from(atob(data), c => c.charCodeAt(0))]));
      const canvas = new OffscreenCanvas(image.width, image.height).getContext("2d");
      canvas.filter = "grayscale(1)";
      canvas.drawImage(image, 0, 0);
      const pixels = [...canvas.getImageData(0, 0, image.width, image.height).data.filter((_, at) => at % 4 === 0)];
      return { width: image.width, height: image.height, pixels };
    }, data);
  }

  // Only a strong difference in brightness counts, and it has to be more than a speck.
  const isContrast = (a, b) => Math.abs(a - b) > 80;
  const looksDifferent = (a, b) => a.pixels.filter((value, at) => isContrast(value, b.pixels[at])).length >= 12;

  // A gauge's sign is full if its middle stands out from its corner.
  async function fullSigns(gauge) {
    const signs = [];
    for (let at = 1; at <= (await tab.run(gauge => document.querySelectorAll(`${gauge} i`).length, gauge)); at++) {
      const { width, height, pixels } = await picture(`${gauge} i:nth-child(${at})`);
      assert(pixels.some(value => isContrast(value, pixels[0])), `sign ${at} of ${gauge} can't be seen`);
      signs.push(isContrast(pixels[Math.floor(height * 0.56) * width + Math.floor(width / 2)], pixels[0]));
    }

    return signs;
  }

  const choice = label => `label:has([aria-label="${label}"])`;

  async function afterOneCompliment() {
    for (const label of ["glossy", "peacock", "Sun on her wing", "Say it"]) await press(label);
    assert.deepEqual(await fullSigns(".pleasure"), [true, true, true, false, false]);
    assert.deepEqual(await fullSigns(".suspicion"), [false, false, false]);

    for (const label of ["dainty", "hen", "Sun on her wing"]) {
      const unpicked = await picture(choice(label), 6);
      await press(label);
      assert(looksDifferent(unpicked, await picture(choice(label), 6)), `${label} doesn't look picked`);
    }
  }

  // Puts one element into each state in turn, so that its words can't be what tells them apart.
  async function expectAllDifferent(selector, states) {
    const seen = [];
    for (const state of states) {
      await tab.run((selector, state, states) => {
        const element = document.querySelector(selector), input = element.querySelector("input");
        element.classList.remove(...states.flat());
        element.classList.add(...state);
        if (input) input.checked = state.includes("picked");
        if (state.includes("focused")) input.focus({ focusVisible: true });
        else document.activeElement.blur();
      }, selector, state, states);
      const look = await picture(selector, 9);
      for (const earlier of seen) {
        assert(looksDifferent(earlier.look, look), `${selector} looks the same as [${earlier.state}] and as [${state}]`);
      }

      seen.push({ state, look });
    }
  }

  async function everyState() {
    const marks = await tab.run(() => [...document.querySelectorAll(".key li")].map(item => item.className.match(/is-\w+/)[0]));
    assert.equal(marks.length, 5);
    await expectAllDifferent(choice("clever"), marks.flatMap(mark => [[mark], [mark, "picked"], [mark, "focused"]]));
    for (const chip of ["owl", "Last winter", "I adore cheese"]) {
      await expectAllDifferent(choice(chip), [[], ["picked"], ["focused"], ["picked", "focused"]]);
    }

    for (const mark of marks) {
      const [plaque, swatch] = await tab.run(mark => {
        const look = (box, sign) => [box.backgroundColor, box.borderTopColor, box.borderTopStyle, sign.content.match(/[✓✕]/)?.[0]];
        const plaque = document.querySelector(".plaque"), swatch = getComputedStyle(document.querySelector(`.key .${mark}`), "::before");
        plaque.className = plaque.className.replace(/is-\w+/, mark);
        return [look(getComputedStyle(plaque), getComputedStyle(plaque, "::after")), look(swatch, swatch)];
      }, mark);
      assert.deepEqual(swatch, plaque, `the key doesn't match the ladder for ${mark}`);
    }

    await expectAllDifferent(".key li", marks.map(mark => [mark]));

    // Today's name is bold, but it's the ring that has to show.
    await tab.run(() => (document.querySelector(".cheeseboard span").style.visibility = "hidden"));
    await expectAllDifferent(".cheeseboard li", [[], ["today"], ["yours"]]);
  }

  await tab.send("Emulation.setDeviceMetricsOverride", { width: 1366, height: 900, deviceScaleFactor: 1, mobile: false });
  for (const theme of ["light", "dark"]) {
    const features = { "forced-colors": "active", "prefers-color-scheme": theme, "prefers-reduced-motion": "reduce" };
    await tab.send("Emulation.setEmulatedMedia", { features: Object.entries(features).map(([name, value]) => ({ name, value })) });
    await tab.visit();
    await everyState();
    await tab.visit();
    await afterOneCompliment();
    await tab.run(() => localStorage.clear());
  }
});
