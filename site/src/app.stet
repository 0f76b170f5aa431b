import icons { Icon }
import widgets/dialog
import widgets/toasts
import widgets/tooltips
import ./session
import ./views/decision { Decision }
import ./views/editor { Editor }
import ./views/results { Results }
import ./views/timeline { Timeline }
import ./views/tool_menu { ToolMenu }
import ./views/tool_panel { ToolPanel }
import ./views/trial_panel { TrialPanel }

view Page() {
  var is_editing = false

  <main>
    <header class="masthead row">
      <hgroup>
        <h1>"The Wafer Robot’s Next Move"</h1>
        <p>"Before each transfer, the robot asks: could every wafer inside still finish?"</p>
      </hgroup>
      <div class="row end">
        <ToolMenu/>
        <button on.click={@is_editing = true}><Icon name={icons.pencil}/>"Edit the tool"</button>
      </div>
    </header>
    <div class="bench">
      <ToolPanel/>
      <aside id="look-ahead" class="panel" aria-label="The look-ahead" tabindex="-1">
        if session.open_trial is some(open) { <TrialPanel open={open}/> } else { <Decision/> }
      </aside>
    </div>
    <Timeline/>
    <Results/>
    if @is_editing { <Editor on.close={@is_editing = false}/> }
    <dialog.ConfirmDialog/>
    <toasts.ToastList/>
    <tooltips.Tooltips/>
  </main>
}
