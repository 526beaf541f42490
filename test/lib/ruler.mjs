// Where the scripts expect things to be in the diagram. They can't import site/src/ruler.tests,
// which explains these numbers.
const margin = { left: 56, right: 14, top: 30, bottom: 48 };
const rosasAxes = { firstTime: 1, lastTime: 11, blocks: 3 };
const blocksUp = { D: 1, A: 2 };

// An expression for where a junction's strip is in the window, at that time in Rosa's diagram.
export function place(junction, time) {
  const across = (time - rosasAxes.firstTime) / (rosasAxes.lastTime - rosasAxes.firstTime);
  const down = 1 - blocksUp[junction] / rosasAxes.blocks;
  return `(box => ({
    x: box.left + ${margin.left} + (box.width - ${margin.left + margin.right}) * ${across},
    y: box.top + ${margin.top} + (box.height - ${margin.top + margin.bottom}) * ${down},
  }))(document.querySelector("#diagram").getBoundingClientRect())`;
}
