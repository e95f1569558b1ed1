#!/usr/bin/env node
// Whatever size the page has had, it shows no error, and draws the room once there's space. On
// any screen that's supported, the field's prompt is whole.
import { runTests } from "./chromium.mjs";

// These three run in the page, or in the page that frames it.
async function someFrames() {
  for (let i = 0; i < 3; i++) await new Promise(requestAnimationFrame);
}

function lettersLeft() {
  return document.querySelector(".letters-left").textContent;
}

// The errors that show, and which guests' colors are in the room and on the ribbon. A guest is
// known by their clothes and their bubble, and the ribbon is the last fifth of the canvas.
function picture() {
  const page = document.querySelector("iframe")?.contentDocument ?? document;
  const canvas = page.querySelector("canvas");
  const voicesBetween = (top, bottom) => {
    const { width, height } = canvas;
    const rows = canvas.getContext("2d").getImageData(0, height * top, width, height * (bottom - top));
    const colors = new Set(new Uint32Array(rows.data.buffer));
    const voices = { gold: 0xff47cbff, coral: 0xff7e8fff, teal: 0xffc1d65f, violet: 0xffffa0b9 };
    return Object.keys(voices).filter((voice) => colors.has(voices[voice])).join(" ");
  };

  return {
    errors: [...page.querySelectorAll("[role=alert]")].map((alert) => alert.textContent).join(""),
    width: canvas.width,
    room: voicesBetween(0, 0.6),
    ribbon: voicesBetween(0.8, 1),
  };
}

const everyone = "gold coral teal violet";
const inPlay = { errors: "", room: everyone, ribbon: everyone };

// A win dims everyone but the friend, and unrolls a golden ribbon.
const won = { errors: "", room: "gold", ribbon: "gold" };

async function passThroughTinySizes(tab) {
  for (const [width, height] of [[10, 600], [1, 1], [20, 600], [1280, 800]]) {
    await tab.resize(width, height);
    await tab.run(someFrames);
  }
}

function addFrame() {
  const frame = Object.assign(document.createElement("iframe"), { src: "/" });
  frame.style = "border: 0; width: 0; height: 0";
  document.body.append(frame);
}

function styleFrame(style) {
  document.querySelector("iframe").style = `border: 0; ${style}`;
}

async function openInFrame(open) {
  const tab = await open("/empty.html");
  await tab.resize(1000, 800);
  await tab.run(addFrame);
  await tab.expect(true, () => frames[0].document.querySelector("canvas") !== null);
  await tab.run(someFrames);
  return tab;
}

// This runs in the page, and gives how many pixels of the prompt are cut off.
function promptOverflow() {
  const field = document.querySelector("#word");
  const [box, prompt] = [getComputedStyle(field), getComputedStyle(field, "::placeholder")];
  const pen = document.createElement("canvas").getContext("2d");
  pen.font = `${prompt.fontStyle} ${prompt.fontSize} ${prompt.fontFamily}`;
  const room = field.clientWidth - parseFloat(box.paddingLeft) - parseFloat(box.paddingRight);
  return Math.max(Math.ceil(pen.measureText(field.placeholder).width - room), 0);
}

await runTests({
  async "a game is drawn after the page has had almost no width"(open) {
    const tab = await open("/");
    await tab.lift("glad");
    await passThroughTinySizes(tab);
    await tab.expect({ ...inPlay, width: 1280 }, picture);
    await tab.expect("35 letters left", lettersLeft);
  },

  async "a room that has been won is drawn after the page has had almost no width"(open) {
    const tab = await open("/");
    await tab.lift("glad you came nice hat cold night wipe your feet");
    await passThroughTinySizes(tab);
    await tab.expect({ ...won, width: 1280 }, picture);
  },

  async "a page that starts in a frame of no size is drawn once there's space"(open) {
    const tab = await openInFrame(open);
    await tab.run(styleFrame, "width: 900px; height: 700px");
    await tab.expect({ ...inPlay, width: 900 }, picture);
  },

  async "a page is drawn after it has had every small width, and has been hidden"(open) {
    const tab = await openInFrame(open);
    const widths = Array.from({ length: 50 }, (_, width) => `width: ${width}px; height: ${width % 2 * 600}px`);
    for (const style of [...widths, "width: 900px; height: 0", "display: none", "width: 900px; height: 700px"]) {
      await tab.run(styleFrame, style);
      await tab.run(someFrames);
    }

    await tab.expect({ ...inPlay, width: 900 }, picture);
  },

  // These are the narrowest screens of each layout in the style sheet.
  async "the field's prompt is whole on any screen, with or without touch"(open) {
    const tab = await open("/");
    for (const enabled of [false, true]) {
      await tab.send("Emulation.setTouchEmulationEnabled", { enabled });
      for (const [width, height] of [[320, 568], [601, 568], [601, 652], [801, 652], [844, 390]]) {
        await tab.resize(width, height);
        await tab.expect(width, () => innerWidth);
        await tab.expect(0, promptOverflow);
      }
    }
  },
});
