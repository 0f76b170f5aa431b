import widgets/tooltips
import ./session
import ./views/decision { Decision }
import ./views/results { Results }
import ./views/timeline { Timeline }
import ./views/tool_menu { ToolMenu }
import ./views/tool_panel { ToolPanel }
import ./views/trial_panel { TrialPanel }

view Page() {
  <main>
    <header class="masthead row">
      <hgroup>
        <h1>"The Wafer Robot’s Next Move"</h1>
        <p>"Before each transfer, the robot asks: could every wafer inside still finish?"</p>
      </hgroup>
      <div class="row end">
        <ToolMenu/>
      </div>
    </header>
    <div class="bench">
      <ToolPanel/>
      <aside id="look-ahead" class="panel" aria-label="The look-ahead" tabindex="-1">
        if session.open_trial is some(open) { <TrialPanel open={open}/> } else { <Decision/> }
      </aside>
    </div>
    <Timeline/>
    <Results/>
    <tooltips.Tooltips/>
  </main>
}
