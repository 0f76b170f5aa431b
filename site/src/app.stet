import icons { Icon }
import widgets/dialog
import widgets/shortcuts
import widgets/toasts
import widgets/tooltips
import ./commands
import ./session
import ./views/decision { Decision }
import ./views/editor { Editor }
import ./views/help { Help }
import ./views/results { Results }
import ./views/timeline { Timeline }
import ./views/tool_menu { ToolMenu }
import ./views/tool_panel { ToolPanel }
import ./views/trial_panel { TrialPanel }

view Page() {
  var listener = shortcuts.Listener()

  <main
    on.keydown={
      if @listener.press(event, commands.all()) is some(command) { commands.perform(command) }
    }
  >
    <Masthead/>
    <div class="bench">
      <ToolPanel/>
      <LookAhead/>
    </div>
    <Timeline/>
    <Results/>
    <dialog.ConfirmDialog/>
    <toasts.ToastList/>
    <tooltips.Tooltips/>
  </main>
}

view Masthead() {
  var is_editing = false
  var shows_help = false

  <header class="masthead row">
    <hgroup>
      <h1>"The Wafer Robot’s Next Move"</h1>
      <p>"Before each transfer, the robot asks: could every wafer inside still finish?"</p>
    </hgroup>
    <div class="row end">
      <ToolMenu/>
      <button on.click={@is_editing = true}><Icon name={icons.pencil}/>"Edit the tool"</button>
      <button on.click={@shows_help = true}>"How it works"</button>
    </div>
  </header>
  if @is_editing { <Editor on.close={@is_editing = false}/> }
  if @shows_help { <Help on.close={@shows_help = false}/> }
}

view LookAhead() {
  // Each turn's news, such as a deadlock, is at the top of the panel.
  task scroll_to_top {
    restart on session.turn

    Window.scroll("look-ahead", 0, 0)
  }

  // Tab stops here, so that the keyboard can scroll the panel even when it has no buttons.
  <aside id="look-ahead" class="panel" aria-label="The look-ahead" tabindex="0">
    if session.open_trial is some(open) { <TrialPanel open={open}/> } else { <Decision/> }
  </aside>
}
