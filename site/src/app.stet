import ./session
import ./views/decision { Decision }
import ./views/stage { Stage }
import ./views/transport { Transport }
import ./words

view Page() {
  <main>
    <header class="masthead row">
      <hgroup>
        <h1>"The Wafer Robot’s Next Move"</h1>
        <p>"Before each transfer, the robot asks: could every wafer inside still finish?"</p>
      </hgroup>
    </header>
    <div class="bench">
      <ToolPanel/>
      <aside class="panel side" aria-label="The look-ahead" tabindex="-1"><Decision/></aside>
    </div>
  </main>
}

view ToolPanel() {
  <section class="console dark" aria-label="The tool">
    <header class="row">
      <h2>{session.tool.name}</h2>
      <p class="readout end">
        "{session.turn} of {session.run.moves.size} moves made · {words.seconds(session.seconds)}"
      </p>
    </header>
    <Stage/>
    <Transport/>
  </section>
}
