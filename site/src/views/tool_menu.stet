import icons { Icon }
import widgets/menus
import ../examples { Example }
import ../rules/tool { Tool }
import ../session

pub view ToolMenu() {
  <menus.Menu>
    view label() { "Open a tool"<Icon name={icons.chevron_down}/> }
    for example in Example.all {
      <ToolItem tool={example.tool()} detail={example.lesson}/>
    }
  </menus.Menu>
}

view ToolItem(tool: Tool, detail: Str) {
  <menus.RadioItem
    aria-label="Open {tool.name}"
    checked={tool == session.tool}
    on.click={session.open_tool(tool)}
  >
    <span class="lines">{tool.name}<small class="muted">{detail}</small></span>
  </menus.RadioItem>
}
