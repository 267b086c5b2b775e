import browser
import site
import ./session

const config = site.Config { wasm: ["site/src/engine"] }

view Page() {
  <main>
    <canvas role="img" aria-label="The sea" on.mount={await session.run(element)}></canvas>
  </main>
}
